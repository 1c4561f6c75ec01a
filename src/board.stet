// The one query that most screens draw from.
import server/backend { Now, User }
import ../share/book { Book }
import ../share/utc
import ./state { State }

// Slots begin and end on whole minutes, so rounding the time loses nothing, and an idle page is
// sent news only once a minute.
export query current(_user: User, db: State, now: Now) -> Book { db.book(utc.round_down(now, 1m)) }
