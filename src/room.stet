// Finding a plan that makes room for a command, and applying it.
import calls { CallError }
import server/backend { Now, Tx, User }
import ../share/book { Book }
import ../share/command { Command }
import ../share/notice { Change }
import ../share/plan { Move, Plan }
import ../share/planner
import ../share/standing
import ./access
import ./notices
import ./reservations
import ./roles { Role }
import ./room_search { Outcome }
import ./state { State }

pub data Finding { outcome: Outcome, may_apply: Bool }

export query find_plan(user: User, db: State, now: Now, id: Int) -> Finding {
  command = access.command_to_change(db, user, id)
  book = db.book(now)
  if not plan.needs_room(book, command) {
    fail calls.invalid("{command.title()} no longer needs room.")
  }

  outcome = room_search.best_plan(book, id)
  may_apply =
    outcome is :found(found) and found.moves().all(it => access.may_move(user, it.command))
  Finding { outcome, may_apply }
}

// `shown` comes from the browser, so nothing rests on its being a plan that was found here. A
// refusal undoes the moves, as any failure in a mutation does.
// allow(mass-assignment): the plan's commands are only compared with the saved ones.
export mutation apply(
  user: User,
  edit db: State,
  edit tx: Tx,
  shown: Plan,
  asked_about: List<Text> = [],
) {
  claim if succeeds {
    every move in shown.moves() {
      reservations.was_asked(old db, tx.now, move.command.id, asked_about)
    }
  }

  claim if succeeds {
    every move in shown.moves() {
      db.commands.row(move.command.id) is some(now)
        and now.stage == :reserved(move.to)
        and if now.operator_id != tx.user_id and now.stage != move.command.stage {
          now.notice is some(notice) and notice.latest.room_for == shown.for_room.command.id
        }
    }
  }

  save(
    edit db,
    user,
    notices.new_change(edit tx, room_for: shown.for_room.command.id),
    shown,
    asked_about,
  )
}

fn save(edit db: State, user: User, change: Change, shown: Plan, asked_about: [Text]) {
  claim identical(db.stations, (old db).stations) and identical(db.slots, (old db).slots)
  claim if succeeds {
    has_just_these_moves(old db, db, user, change, shown.moves())
  }

  claim if succeeds {
    every move in shown.moves() { change.at < move.to.main.starts }
  }

  claim if succeeds and (old db).is_safe() { db.is_safe() }
  claim if succeeds and (old db).is_safe() and (old db).slots_carry_one_command() {
    db.slots_carry_one_command()
  }

  claim if succeeds and (old db).book(change.at) returns before {
    every move in shown.others {
      (old db).commands.row(move.command.id) is some(was)
        and plan.may_be_moved(before, was)
        and plan.leaves_time(before, move.to.main)
    }
  }

  claim if succeeds {
    every move in shown.moves() {
      reservations.was_asked(old db, change.at, move.command.id, asked_about)
    }
  }

  // Nobody is moved for a command that's Covered already.
  claim if succeeds and (old db).book(change.at) returns before {
    (old db).commands.row(shown.for_room.command.id) is some(was)
      and not (was.stage is :reserved(pair) and standing.is_covered(before, pair))
  }

  // Nobody is worse off.
  claim if succeeds and (old db).is_safe() and db.book(change.at) returns after {
    every move in shown.moves() {
      db.commands.row(move.command.id) is some(now)
        and planner.may_reserve(after, now, move.to)
        and if standing.of(after, now) returns status { status is :covered }
    }
  }

  claim if succeeds
      and (old db).is_safe()
      and (old db).book(change.at) returns before
      and db.book(change.at) returns after {
    every id: Int {
      if (old db).commands.row(id) is some(command) and db.commands.row(id) == command {
        standing.keeps_contact(before, after, command)
      }
    }
  }

  before = db.book(change.at)
  moved = moved_commands(db, before, user, change, shown.moves())
  needy = access.command(db, shown.for_room.command.id)
  check_is_not_covered(before, needy)
  check_may_be_moved(db, before, shown.others)
  put_all(edit db, moved)
  after = db.book(change.at)
  check_reservations(after, moved)

  // The others' slots are all still to come.
  reservations.check_was_asked(before, needy, asked_about)
  prove every move in shown.others {
    reservations.was_asked(old db, change.at, move.command.id, asked_about)
  }

  prove reservations.was_asked(old db, change.at, shown.for_room.command.id, asked_about)

  prove if (old db).is_safe() {
    every command in moved { planner.is_unsent(after, command) }
  }

  prove if (old db).is_safe() { db.only_reserves_since(old db, after) }
  proof state.reserving_together_is_safe(old db, db, after)
  prove after.stations == before.stations
  proof state.reserving_together_takes_no_contact(old db, db, before, after)
  prove if (old db).is_safe() {
    every command in moved {
      command.stage is :reserved(pair) and standing.is_covered(after, pair)
    }
  }
}

fn moved_commands(
  db: State,
  book: Book,
  user: User,
  change: Change,
  moves: [Move],
) -> List<Command> {
  claim if succeeds {
    result.size == moves.size
      and are_distinct(result)
      and every i, move in moves { is_made(db, user, change, move, result[i]) }
  }

  var moved = List<Command>()
  for at, move in moves {
    invariant moved.size == at and are_distinct(moved)
    invariant every i in 0..at { is_made(db, user, change, moves[i], moved[i]) }

    saved = command_as_shown(db, user, move.command)
    if moved.any(it => it.id == saved.id) { fail refusal("{saved.title()} is listed twice.") }
    check_slots(db, book, saved, move)
    moved.push(saved.with_slots(move.to, change))
  }

  moved
}

fn put_all(edit db: State, moved: [Command]) {
  proved require are_distinct(moved)
  claim every command in moved { db.commands.row(command.id) == command }
  claim every id: Int {
    db.commands.row(id) == (old db).commands.row(id) or any command in moved { command.id == id }
  }

  for at, command in moved {
    invariant every i in 0..at { db.commands.row(moved[i].id) == moved[i] }
    invariant every id: Int {
      db.commands.row(id) == (old db).commands.row(id) or any i in 0..at { moved[i].id == id }
    }

    db.commands.put(command.id, command)
  }
}

fn command_as_shown(db: State, user: User, shown: Command) -> Command {
  saved = db.commands.get(shown.id) else fail refusal("#{shown.id} has been withdrawn.")
  if saved.id != shown.id { panic("a command is saved under its number") }
  if not access.may_move(user, saved) {
    fail calls.forbidden("Only a coordinator can apply a plan that has someone else's command.")
  }

  if saved.stage is :sent(_) { fail refusal("{saved.title()} has been sent.") }
  if difference(saved, shown) is some(what) {
    fail refusal("{saved.title()} has {what} since this plan was made.")
  }

  saved
}

fn difference(saved: Command, shown: Command) -> Str? {
  (ticks, shown_ticks) = (saved.request.in_view, shown.request.in_view)
  if saved.stage != shown.stage { return "had its slots changed" }
  if saved.request.deadline != shown.request.deadline { return "had its deadline changed" }
  if ticks.all(id => shown_ticks.has(id)) and shown_ticks.all(id => ticks.has(id)) { return none }
  "had its ticks changed"
}

fn check_is_not_covered(book: Book, saved: Command) {
  if standing.of(book, saved) is :covered {
    fail refusal("{saved.title()} is Covered now, so it no longer needs room.")
  }
}

fn check_may_be_moved(db: State, book: Book, others: [Move]) {
  claim if succeeds {
    every move in others {
      db.commands.row(move.command.id) is some(was)
        and plan.may_be_moved(book, was)
        and plan.leaves_time(book, move.to.main)
    }
  }

  for move in others {
    saved = access.command(db, move.command.id)
    if not plan.may_be_moved(book, saved) {
      fail refusal(
        "{saved.title()} can only be moved while it has a main slot that's more than 15 minutes away."
      )
    }

    if not plan.leaves_time(book, move.to.main) {
      fail refusal(
        "For {saved.title()}, {book.describe(move.to.main)} is no longer more than 15 minutes away."
      )
    }
  }
}

fn check_slots(db: State, book: Book, saved: Command, move: Move) {
  for slot in [move.to.main, move.to.backup] {
    if db.slots.get(slot.id) != slot {
      fail refusal("{book.describe(slot)} has been removed from the book.")
    }
  }

  if not saved.request.allows(move.to) {
    fail refusal("{saved.title()}'s new slots have to be ticked, and end by its deadline.")
  }
}

// A command whose new main slot is lost seems to be using its backup. So main slots come first, or
// the refusal could blame another command that shares it.
fn check_reservations(book: Book, moved: [Command]) {
  claim if succeeds {
    every command in moved {
      command.stage is :reserved(pair)
        and planner.may_be_main(book, command, pair.main)
        and if planner.is_unsent(book, command) { planner.may_be_backup(book, command, pair) }
    }
  }

  for command in moved {
    main = command.pair()?.main else panic("a plan gives each of its commands a pair")
    if planner.main_obstacle(book, command, main) is some(obstacle) {
      fail refusal("For {command.title()}, {book.describe(main)} {obstacle.phrase()}.")
    }
  }

  for command in moved {
    pair = command.pair() else panic("a plan gives each of its commands a pair")
    if planner.backup_obstacle(book, command, pair) is some(obstacle) {
      fail refusal("For {command.title()}, {book.describe(pair.backup)} {obstacle.phrase()}.")
    }
  }
}

fn refusal(reason: Str) -> CallError { calls.invalid("Nothing was moved. {reason}") }

// Each command in the plan has had its move made, and no other has changed.
spec fn has_just_these_moves(
  before: State,
  after: State,
  user: User,
  change: Change,
  moves: [Move],
) -> Bool {
  (every move in moves {
    after.commands.row(move.command.id) is some(now) and is_made(before, user, change, move, now)
  })
    and every id: Int {
      after.commands.row(id) == before.commands.row(id)
        or any move in moves { move.command.id == id }
    }
}

// The command was as the plan showed it, and the user's to move. Now it has the plan's slots.
spec fn is_made(before: State, user: User, change: Change, move: Move, now: Command) -> Bool {
  before.commands.row(move.command.id) is some(was)
    and was.id == move.command.id
    and (was.operator_id == user.id or user.role >= Role.coordinator.rank())
    and was.stage is not :sent(_)
    and was.stage == move.command.stage
    and was.request.deadline == move.command.request.deadline
    and (every id: Text {
      was.request.in_view.has(id) == move.command.request.in_view.has(id)
    })
    and before.slots.row(move.to.main.id) == move.to.main
    and before.slots.row(move.to.backup.id) == move.to.backup
    and now.stage == :reserved(move.to)
    and now.follows(was, change)
}

spec fn are_distinct(commands: [Command]) -> Bool {
  every i, one in commands {
    every j, other in commands { i == j or one.id != other.id }
  }
}
