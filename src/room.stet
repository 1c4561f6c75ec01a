// Finding a plan that makes room for a command, and applying it.
import calls { CallError }
import server/backend { Now, Tx, User }
import ../share/book { Book }
import ../share/command { Command }
import ../share/notice { Change }
import ../share/plan { Move, Plan }
import ../share/planner
import ./access
import ./notices
import ./room_search { Outcome }
import ./state { State }

pub data Finding { outcome: Outcome, may_apply: Bool }

export query find_plan(user: User, db: State, now: Now, id: Int) -> Finding {
  command = access.command_to_change(db, user, id)
  book = db.book(now)
  if not plan.needs_room(book, command) {
    fail calls.invalid("{command.title()} no longer needs room.")
  }

  outcome = room_search.best_plan(book, id)
  may_apply =
    outcome is :found(found) and found.moves().all(it => access.may_move(user, it.command))
  Finding { outcome, may_apply }
}

// `shown` comes from the browser, so nothing rests on its being a plan that was found here. A
// refusal undoes the moves, as any failure in a mutation does.
// allow(mass-assignment): the plan's commands are only compared with the saved ones.
export mutation apply(user: User, edit db: State, edit tx: Tx, shown: Plan) {
  change = notices.new_change(edit tx, room_for: shown.for_room.command.id)
  before = db.book(tx.now)
  var moved = List<Command>()
  for move in shown.moves() {
    saved = command_as_shown(db, user, move.command)
    if moved.any(it => it.id == saved.id) { fail refusal("{saved.title()} is listed twice.") }
    if saved.id != change.room_for { check_may_be_moved(before, saved, move) }
    check_slots(db, before, saved, move)
    moved.push(saved.with_slots(move.to, change))
  }

  for command in moved { db.commands.put(command.id, command) }
  check_reservations(db.book(tx.now), moved)
}

fn command_as_shown(db: State, user: User, shown: Command) -> Command {
  saved = db.commands.get(shown.id) else fail refusal("#{shown.id} has been withdrawn.")
  if not access.may_move(user, saved) {
    fail calls.forbidden("Only a coordinator can apply a plan that has someone else's command.")
  }

  if saved.stage is :sent(_) { fail refusal("{saved.title()} has been sent.") }
  if difference(saved, shown) is some(what) {
    fail refusal("{saved.title()} has {what} since this plan was made.")
  }

  saved
}

fn difference(saved: Command, shown: Command) -> Str? {
  (ticks, shown_ticks) = (saved.request.in_view, shown.request.in_view)
  if saved.stage != shown.stage { return "had its slots changed" }
  if saved.request.deadline != shown.request.deadline { return "had its deadline changed" }
  if ticks.all(id => shown_ticks.has(id)) and shown_ticks.all(id => ticks.has(id)) { return none }
  "had its ticks changed"
}

fn check_may_be_moved(book: Book, saved: Command, move: Move) {
  if not plan.may_be_moved(book, saved) {
    fail refusal(
      "{saved.title()} can only be moved while it has a main slot that's more than 15 minutes away."
    )
  }

  if not plan.leaves_time(book, move.to.main) {
    fail refusal(
      "For {saved.title()}, {book.describe(move.to.main)} is no longer more than 15 minutes away."
    )
  }
}

fn check_slots(db: State, book: Book, saved: Command, move: Move) {
  for slot in [move.to.main, move.to.backup] {
    if db.slots.get(slot.id) != slot {
      fail refusal("{book.describe(slot)} has been removed from the book.")
    }
  }

  if not saved.request.allows(move.to) {
    fail refusal("{saved.title()}'s new slots have to be ticked, and end by its deadline.")
  }
}

// A command whose new main slot is lost seems to be using its backup. So main slots come first, or
// the refusal could blame another command that shares it.
fn check_reservations(book: Book, moved: [Command]) {
  for command in moved {
    main = command.pair()?.main else panic("a plan gives each of its commands a pair")
    if planner.main_obstacle(book, command, main) is some(obstacle) {
      fail refusal("For {command.title()}, {book.describe(main)} {obstacle.phrase()}.")
    }
  }

  for command in moved {
    pair = command.pair() else panic("a plan gives each of its commands a pair")
    if planner.backup_obstacle(book, command, pair) is some(obstacle) {
      fail refusal("For {command.title()}, {book.describe(pair.backup)} {obstacle.phrase()}.")
    }
  }
}

fn refusal(reason: Str) -> CallError { calls.invalid("Nothing was moved. {reason}") }
