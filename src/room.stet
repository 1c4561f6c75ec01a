// Finding a plan that makes room for a command, and applying it.
part room_promises  // the spec functions that the claims here name

import calls { CallError }
import server/backend { Now, Tx, User }
import ../share/book { Book }
import ../share/command { Command }
import ../share/notice { Change }
import ../share/plan { Move, Plan }
import ../share/planner
import ../share/standing
import ./access
import ./notices
import ./reservations
import ./roles { Role }
import ./room_search { Outcome }
import ./state { State }

pub data Finding { outcome: Outcome, may_apply: Bool }

export query find_plan(user: User, db: State, now: Now, id: Int) -> Finding {
  command = access.command_to_change(db, user, id)
  book = db.book(now)
  if not plan.needs_room(book, command) {
    fail calls.invalid("{command.title()} no longer needs room.")
  }

  outcome = room_search.best_plan(book, id)
  may_apply =
    outcome is :found(found) and found.moves().all(it => access.may_move(user, it.command))
  Finding { outcome, may_apply }
}

// `shown` comes from the browser, so nothing rests on its being a plan that was found here. A
// refusal undoes the moves, as any failure in a mutation does.
// allow(mass-assignment): the plan's commands are only compared with the saved ones.
export mutation apply(
  user: User,
  edit db: State,
  edit tx: Tx,
  shown: Plan,
  asked_about: List<Text> = [],
) {
  claim identical(db.stations, (old db).stations) and identical(db.slots, (old db).slots)
  claim if succeeds {
    was_saved_as_shown(old db, db, user, tx.user_id, tx.now, shown)
  }

  claim if succeeds { leaves_notices(old db, db, user, tx.user_id, tx.now, shown) }
  claim if succeeds { moves_only_what_it_may(old db, tx.now, shown) }
  claim if succeeds { leaves_nobody_worse_off(old db, db, tx.now, shown) }
  claim if succeeds {
    every move in shown.moves() {
      reservations.was_asked(old db, tx.now, move.command.id, asked_about)
    }
  }

  before = db.book(tx.now)
  change = notices.new_change(edit tx, room_for: shown.for_room.command.id)

  // 1. Judge each command as it stands, before any has moved.
  moved = moved_commands(db, before, user, change, shown.moves())
  needy = access.command(db, shown.for_room.command.id)
  check_is_not_covered(before, needy)
  check_may_be_moved(db, before, shown.others)

  // 2. Move them all, and judge their new slots.
  reserve_together(edit db, tx.now, moved)
  prove every i, move in shown.moves() { db.commands.row(move.command.id) == moved[i] }

  // 3. Check that the page asked about any slot that had begun. This refusal says to try again, so
  // it comes last, when nothing else is wrong. Step 1 showed that the others have no such slot.
  reservations.check_was_asked(before, needy, asked_about)
  prove reservations.was_asked(old db, tx.now, shown.for_room.command.id, asked_about)
  prove every move in shown.others {
    reservations.was_asked(old db, tx.now, move.command.id, asked_about)
  }
}

// The new pairs are judged in the book after all the moves, so that two commands may swap slots.
// That's why this saves first, and checks afterwards.
fn reserve_together(edit db: State, now: Moment, moved: [Command]) {
  proved require are_distinct(moved)
  claim identical(db.stations, (old db).stations) and identical(db.slots, (old db).slots)
  claim has_just_put(old db, db, moved)
  claim if succeeds {
    every command in moved { command.stage is :reserved(pair) and now < pair.main.starts }
  }

  claim if succeeds and (old db).is_safe() { db.is_safe() }
  claim if succeeds and (old db).is_safe() and (old db).slots_carry_one_command() {
    db.slots_carry_one_command()
  }

  claim if succeeds and (old db).is_safe() and db.book(now) returns book {
    (every command in moved { is_well_placed(book, command) })
      and others_keep_contacts(old db, db, now)
  }

  spec before = db.book(now)
  put_all(edit db, moved)
  after = db.book(now)
  check_reservations(after, moved)

  prove if (old db).is_safe() { db.only_reserves_since(old db, after) }
  proof state.reserving_together_is_safe(old db, db, after)
  proof state.reserving_together_takes_no_contact(old db, db, before, after)
}

fn moved_commands(
  db: State,
  book: Book,
  user: User,
  change: Change,
  moves: [Move],
) -> List<Command> {
  claim if succeeds {
    result.size == moves.size
      and are_distinct(result)
      and every i, move in moves { is_made(db, user, change, move, result[i]) }
  }

  var moved = List<Command>()
  for at, move in moves {
    invariant moved.size == at and are_distinct(moved)
    invariant every i in 0..at { is_made(db, user, change, moves[i], moved[i]) }

    saved = command_as_shown(db, user, move.command)
    if moved.any(it => it.id == saved.id) { fail refusal("{saved.title()} is listed twice.") }
    check_slots(db, book, saved, move)
    moved.push(saved.with_slots(move.to, change))
  }

  moved
}

fn put_all(edit db: State, moved: [Command]) {
  proved require are_distinct(moved)
  claim has_just_put(old db, db, moved)

  for command in moved { db.commands.put(command.id, command) }
}

fn command_as_shown(db: State, user: User, shown: Command) -> Command {
  saved = db.commands.get(shown.id) else fail refusal("#{shown.id} has been withdrawn.")
  if saved.id != shown.id { panic("a command is saved under its number") }
  if not access.may_move(user, saved) {
    fail calls.forbidden("Only a coordinator can apply a plan that has someone else's command.")
  }

  if saved.stage is :sent(_) { fail refusal("{saved.title()} has been sent.") }
  if difference(saved, shown) is some(what) {
    fail refusal("{saved.title()} has {what} since this plan was made.")
  }

  saved
}

fn difference(saved: Command, shown: Command) -> Str? {
  (ticks, shown_ticks) = (saved.request.in_view, shown.request.in_view)
  if saved.stage != shown.stage { return "had its slots changed" }
  if saved.request.deadline != shown.request.deadline { return "had its deadline changed" }
  if ticks.all(id => shown_ticks.has(id)) and shown_ticks.all(id => ticks.has(id)) { return none }
  "had its ticks changed"
}

fn check_is_not_covered(book: Book, saved: Command) {
  if standing.of(book, saved) is :covered {
    fail refusal("{saved.title()} is Covered now, so it no longer needs room.")
  }
}

fn check_may_be_moved(db: State, book: Book, others: [Move]) {
  claim if succeeds {
    every move in others {
      db.commands.row(move.command.id) is some(was)
        and plan.may_be_moved(book, was)
        and plan.leaves_time(book, move.to.main)
    }
  }

  for move in others {
    saved = access.command(db, move.command.id)
    if not plan.may_be_moved(book, saved) {
      fail refusal(
        "{saved.title()} can only be moved while it has a main slot that's more than 15 minutes away."
      )
    }

    if not plan.leaves_time(book, move.to.main) {
      fail refusal(
        "For {saved.title()}, {book.describe(move.to.main)} is no longer more than 15 minutes away."
      )
    }
  }
}

fn check_slots(db: State, book: Book, saved: Command, move: Move) {
  for slot in [move.to.main, move.to.backup] {
    if db.slots.get(slot.id) != slot {
      fail refusal("{book.describe(slot)} has been removed from the book.")
    }
  }

  if not saved.request.allows(move.to) {
    fail refusal("{saved.title()}'s new slots have to be ticked, and end by its deadline.")
  }
}

// A command whose new main slot is lost seems to be using its backup. So main slots come first, or
// the refusal could blame another command that shares it.
fn check_reservations(book: Book, moved: [Command]) {
  claim if succeeds {
    every command in moved {
      command.stage is :reserved(pair)
        and planner.may_be_main(book, command, pair.main)
        and if planner.is_unsent(book, command) { planner.may_be_backup(book, command, pair) }
    }
  }

  for command in moved {
    main = command.pair()?.main else panic("a plan gives each of its commands a pair")
    if planner.main_obstacle(book, command, main) is some(obstacle) {
      fail refusal("For {command.title()}, {book.describe(main)} {obstacle.phrase()}.")
    }
  }

  for command in moved {
    pair = command.pair() else panic("a plan gives each of its commands a pair")
    if planner.backup_obstacle(book, command, pair) is some(obstacle) {
      fail refusal("For {command.title()}, {book.describe(pair.backup)} {obstacle.phrase()}.")
    }
  }
}

fn refusal(reason: Str) -> CallError { calls.invalid("Nothing was moved. {reason}") }
