// Says that someone else has changed a command's slots.
import calls
import icons { Icon }
import ../../share/book { Book }
import ../../share/command { Command }
import ../../share/notice { Notice }
import ../../share/pair { Pair }
import ../../share/utc
import ../../src/notices

pub view NoticeAlert(book: Book, command: Command, notice: Notice, my_id: Text) {
  live decision = calls.deciding_on(notice.latest.id)

  <div class="alert warning notice">
    <Icon name={icons.bell}/>
    <p>
      "{book.operator_names.get(notice.latest.by_id) else "Someone"} changed the slots of "
      <a href="/commands/{command.id}">{command.title()}</a>
      " on {utc.day(notice.latest.at)} at {utc.clock(notice.latest.at)}"
      "{purpose(command, notice)}. {present(book, command)} {before(book, notice)}"
    </p>
    if command.operator_id == my_id {
      <button
        class="small"
        aria-label="Got it, for {command.title()}"
        on.click={await Server.notices.acknowledge(command.id, @decision.seen)}
      >
        "Got it"
      </button>
    }
  </div>
}

fn purpose(command: Command, notice: Notice) -> Text {
  id = notice.latest.room_for else return ""
  if id == command.id { ", to make room for it" } else { ", to make room for #{id}" }
}

fn present(book: Book, command: Command) -> Text {
  pair = command.pair() else return "It has no slots now."
  "It now has {both_slots(book, pair)}."
}

fn before(book: Book, notice: Notice) -> Text {
  pair = notice.old_slots else return "It had no slots before."
  "It had {both_slots(book, pair)}."
}

fn both_slots(book: Book, pair: Pair) -> Text {
  "{book.describe(pair.main)}, with {book.describe(pair.backup)} as its backup"
}
