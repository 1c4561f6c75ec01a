// The query that most screens draw from, and the one by which they know that it's current.
import server/backend { Now, User }
import ../share/book { Book }
import ../share/standing
import ../share/utc
import ./state { State }

// Slots begin and end on whole minutes, so rounding the time loses nothing, and an idle page is
// sent news only once a minute.
export query current(_user: User, db: State, now: Now) -> Book {
  claim succeeds and db.is_shown_by(result)
  claim succeeds and result.now <= now and now - result.now < 1m
  claim if succeeds and db.is_safe() { result.is_safe() }

  // In the book that people are sent, no two commands are told to use the same slot.
  claim if succeeds and db.is_safe() {
    every one in result.commands {
      every other in result.commands {
        if one.id != other.id
            and standing.contact(result, one) is some(mine)
            and standing.contact(result, other) is some(theirs) {
          mine.id != theirs.id
        }
      }
    }
  }

  // Nor is one told to use a slot in which another was sent.
  claim if succeeds and db.is_safe() and db.slots_carry_one_command() {
    every one in result.commands {
      every other in result.commands {
        if standing.contact(result, one) is some(mine) { other.stage != :sent(mine) }
      }
    }
  }

  // Whoever it names as a backup's user has been sent there, if any saved command has.
  claim if succeeds {
    every command in result.commands {
      if command.stage is :reserved(pair)
          and standing.user_of(result, pair.backup.id) is some(user)
          and db.has_carried(pair.backup.id) {
        standing.was_sent_in(user, pair.backup.id)
      }
    }
  }

  db.book(utc.round_down(now, 1m))
}

// This changes four times a minute, so a page that hears nothing knows that it has lost the server.
export query heartbeat(_user: User, now: Now) -> Moment { utc.round_down(now, 15s) }
