// What room.stet promises of a plan that it accepts. None of this runs.
part of room

// The plan's moves were made as one change, by this caller, to make room for its first command.
spec fn was_saved_as_shown(
  before: State,
  after: State,
  user: User,
  by_id: Str,
  now: Moment,
  shown: Plan,
) -> Bool {
  any change: Change {
    change.by_id == by_id
      and change.at == now
      and change.room_for == shown.for_room.command.id
      and has_just_these_moves(before, after, user, change, shown.moves())
  }
}

// Each command that has changed was the user's to move, and only its slots and its notice differ.
// If it's someone else's, that notice names the command that needed the room. This goes by number,
// as the store's rules do, whose proofs rest on it.
spec fn leaves_notices(
  before: State,
  after: State,
  user: User,
  by_id: Str,
  now: Moment,
  shown: Plan,
) -> Bool {
  every id: Int {
    after.commands.row(id) == before.commands.row(id)
      or (before.commands.row(id) is some(was)
        and after.commands.row(id) is some(later)
        and later.operator_id == was.operator_id
        and (was.operator_id == user.id or user.role >= Role.coordinator.rank())
        and later.stage != was.stage
        and if was.operator_id != by_id {
          later.notice is some(notice)
            and notice.latest.by_id == by_id
            and notice.latest.at == now
            and notice.latest.room_for == shown.for_room.command.id
            and notice.old_slots
              == if was.notice is some(first) { first.old_slots } else { was.pair() }
        })
  }
}

// No new main slot has begun, nobody is moved for a command that's Covered already, and the others
// have time to hear of it.
spec fn moves_only_what_it_may(db: State, now: Moment, shown: Plan) -> Bool {
  (every move in shown.moves() { now < move.to.main.starts })
    and if db.book(now) returns book {
      db.commands.row(shown.for_room.command.id) is some(needy)
        and not (needy.stage is :reserved(pair) and standing.is_covered(book, pair))
        and every move in shown.others {
          db.commands.row(move.command.id) is some(was)
            and plan.may_be_moved(book, was)
            and plan.leaves_time(book, move.to.main)
        }
    }
}

spec fn leaves_nobody_worse_off(before: State, after: State, now: Moment, shown: Plan) -> Bool {
  if before.is_safe() and after.book(now) returns book {
    (every move in shown.moves() {
      after.commands.row(move.command.id) is some(moved) and is_well_placed(book, moved)
    }) and others_keep_contacts(before, after, now)
  }
}

// It has a pair that the rules for reserving allow, and is Covered.
spec fn is_well_placed(book: Book, command: Command) -> Bool {
  command.stage is :reserved(pair)
    and planner.may_reserve(book, command, pair)
    and if standing.of(book, command) returns status { status is :covered }
}

spec fn others_keep_contacts(before: State, after: State, now: Moment) -> Bool {
  if before.book(now) returns earlier and after.book(now) returns later {
    every id: Int {
      if before.commands.row(id) is some(command) and after.commands.row(id) == command {
        standing.keeps_contact(earlier, later, command)
      }
    }
  }
}

// These commands are saved, and no other has changed.
spec fn has_just_put(before: State, after: State, moved: [Command]) -> Bool {
  (every command in moved { after.commands.row(command.id) == command }) and every id: Int {
    after.commands.row(id) == before.commands.row(id) or any command in moved { command.id == id }
  }
}

// Each command in the plan has had its move made, and no other has changed.
spec fn has_just_these_moves(
  before: State,
  after: State,
  user: User,
  change: Change,
  moves: [Move],
) -> Bool {
  (every move in moves {
    after.commands.row(move.command.id) is some(now) and is_made(before, user, change, move, now)
  })
    and every id: Int {
      after.commands.row(id) == before.commands.row(id)
        or any move in moves { move.command.id == id }
    }
}

// The command was as the plan showed it, and the user's to move. Now it has the plan's slots.
spec fn is_made(before: State, user: User, change: Change, move: Move, now: Command) -> Bool {
  before.commands.row(move.command.id) is some(was)
    and was.id == move.command.id
    and (was.operator_id == user.id or user.role >= Role.coordinator.rank())
    and was.stage is not :sent(_)
    and was.stage == move.command.stage
    and was.request.deadline == move.command.request.deadline
    and (every id: Text {
      was.request.in_view.has(id) == move.command.request.in_view.has(id)
    })
    and before.slots.row(move.to.main.id) == move.to.main
    and before.slots.row(move.to.backup.id) == move.to.backup
    and now.stage == :reserved(move.to)
    and now.follows(was, change)
}

spec fn are_distinct(commands: [Command]) -> Bool {
  every i, one in commands {
    every j, other in commands { i == j or one.id != other.id }
  }
}
