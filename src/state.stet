// What the server saves, and how its rows are looked up. They're held in memory, and each change is
// synced to a log on disk before the reply is sent.
part rule_list   // how they may change
part shown_book  // the book that people are sent
part promises    // what's proved of them all

import calls
import unicode
import server/members
import server/private_rows { Private }
import server/saved_state
import server/store
import ../share/book { Book }
import ../share/command { Command, Request }
import ../share/names
import ../share/pair { Pair }
import ../share/planner
import ../share/slot { Slot, longest_slot }
import ../share/standing
import ../share/station { Station }
import ./roles { Role }
import ./rules

// A form shows the message that follows each `where`.
pub type UserName = Text
  where not it.is_blank() and it.char_count() <= 100, "Enter a name of up to 100 characters."

pub type NoteText = Text where it.char_count() <= 2_000, "Keep the notes to 2,000 characters."

pub data Note { text: NoteText }

pub data StationIndexes { name: store.Index<Text> }

pub StationIndexes is store.Indexes<Text, Station> {
  fn add_keys(edit self, _id: Text, station: Station) {
    @name.add_unique(unicode.name_key(station.name))
  }
}

pub data SlotIndexes { starts: store.Index<Moment>, station: store.Index<Text> }

pub SlotIndexes is store.Indexes<Text, Slot> {
  fn add_keys(edit self, _id: Text, slot: Slot) {
    @starts.add(slot.starts)
    @station.add(slot.station_id)
  }
}

pub data CommandIndexes {
  stage: store.Index<Text>,
  sent_at: store.Index<Moment>,
  sent_in: store.Index<Text>,
  slot: store.Index<Text>,  // each slot that it has reserved, or was sent in
  unsent_by: store.Index<Text>,
}

pub CommandIndexes is store.Indexes<Int, Command> {
  fn add_keys(edit self, _id: Int, command: Command) {
    if command.stage is not :sent(_) { @unsent_by.add(command.operator_id) }
    match command.stage {
      :waiting => @stage.add("waiting")
      :reserved(pair) => {
        @stage.add("reserved")
        @slot.add(pair.main.id)
        @slot.add(pair.backup.id)
      }
      :sent(slot) => {
        @sent_at.add(slot.starts)
        @sent_in.add_unique(slot.id)
        @slot.add(slot.id)
      }
    }
  }
}

// Every user may see all of these rows, apart from the notes.
pub type State {
  // By user id. Show these to others, and not email addresses.
  pub names: store.Table<Text, UserName> = store.Table(),
  pub stations: store.Table<Text, Station, store.InMemory, StationIndexes> = store.Table(),
  pub slots: store.Table<Text, Slot, store.InMemory, SlotIndexes> = store.Table(),
  pub commands: store.Table<Int, Command, store.InMemory, CommandIndexes> = store.Table(),
  pub last_command_id: Int = 0,

  // By command. Teams share antennas, but not the details of their maneuvers.
  pub notes: store.Table<Int, Private<Note>> = store.Table(),
}

pub State is store.Tables

pub const database = saved_state.Database<State>.new()

// Users sign in with an email address that they've shown is theirs. Their session is in a cookie.
pub const store_options: saved_state.Options = saved_state.Options {
  members: members.Options {
    token_transport: :cookie,
    names: :confirmed_emails,
    // So that an admin who leaves can be removed by another. Any admin can then demote or disable
    // the rest, so say that in your README.
    top_role: Role.admin.rank(),
  },
}

// Everyone is sent every unsent command, so without a limit one account could stop every screen.
pub const most_unsent_each = 500

pub fn State.unsent_count(self, operator_id: Str) -> Int {
  @commands.count_by(it => it.unsent_by, operator_id)
}

pub fn State.add_command(edit self, operator_id: Str, take request: Request) -> Command {
  if @unsent_count(operator_id) >= most_unsent_each {
    fail calls.invalid(
      "You have {most_unsent_each} commands that aren't marked as sent. Mark or withdraw one first."
    )
  }

  @last_command_id += 1
  command = Command { id: @last_command_id, operator_id, request }
  @commands.insert(command.id, command)
  command
}

pub fn State.reserved_commands(self) -> List<Command> {
  @commands.all_with_key(it => it.stage, "reserved").values()
}

// The rules ask this too, so only a claim would notice a mistake in it.
pub fn State.commands_in(self, slot_id: Str) -> List<Command> {
  claim every command in result { command.holds(slot_id) }
  claim every id: Int {
    if @commands.row(id) is some(command) and command.holds(slot_id) { result.has(command) }
  }

  @commands.all_with_key(it => it.slot, slot_id).values()
}

// The index of names can't answer this. With a stricter key, a book that already had two such
// stations wouldn't start.
pub fn State.stations_named(self, name: Str) -> List<Station> {
  @stations.all().values().filter(station => names.read_the_same(station.name, name))
}

pub fn State.slots_at(self, station_id: Str) -> List<Slot> {
  @slots.all_with_key(it => it.station, station_id).values()
}

// A route and its rule both rely on this too.
pub fn State.slot_overlapping(self, slot: Slot) -> Slot? {
  claim (result is none) == every id: Text {
    if @slots.row(id) is some(other) and other.id != slot.id { not other.overlaps(slot) }
  }

  nearby =
    @slots.all_by(it => it.starts).from(slot.starts - longest_slot).before(slot.ends).values()

  // No slot is longer than `longest_slot`, so none that starts earlier can reach this one.
  prove every id: Text {
    if @slots.row(id) is some(other) and other.starts < slot.ends and slot.starts < other.ends {
      nearby.has(other)
    }
  }

  nearby.first_where(other => other.id != slot.id and other.overlaps(slot))
}
