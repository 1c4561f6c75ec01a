// What the server saves, and the rules that it follows. Rows are held in memory, and each change is
// synced to a log on disk before the reply is sent.
part promises

import calls
import unicode
import server/members
import server/private_rows { Private }
import server/saved_state
import server/store
import ../share/book { Book }
import ../share/command { Command, Request }
import ../share/names
import ../share/pair { Pair }
import ../share/planner
import ../share/slot { Slot, longest_slot }
import ../share/standing
import ../share/station { Station }
import ./roles { Role }
import ./rules

// A form shows the message that follows each `where`.
pub type UserName = Text
  where not it.is_blank() and it.char_count() <= 100, "Enter a name of up to 100 characters."

pub type NoteText = Text where it.char_count() <= 2_000, "Keep the notes to 2,000 characters."

pub data Note { text: NoteText }

pub data StationIndexes { name: store.Index<Text> }

pub StationIndexes is store.Indexes<Text, Station> {
  fn add_keys(edit self, _id: Text, station: Station) {
    @name.add_unique(unicode.name_key(station.name))
  }
}

pub data SlotIndexes { starts: store.Index<Moment>, station: store.Index<Text> }

pub SlotIndexes is store.Indexes<Text, Slot> {
  fn add_keys(edit self, _id: Text, slot: Slot) {
    @starts.add(slot.starts)
    @station.add(slot.station_id)
  }
}

pub data CommandIndexes {
  stage: store.Index<Text>,
  sent_at: store.Index<Moment>,
  sent_in: store.Index<Text>,
  slot: store.Index<Text>,  // each slot that it has reserved, or was sent in
  unsent_by: store.Index<Text>,
}

pub CommandIndexes is store.Indexes<Int, Command> {
  fn add_keys(edit self, _id: Int, command: Command) {
    if command.stage is not :sent(_) { @unsent_by.add(command.operator_id) }
    match command.stage {
      :waiting => @stage.add("waiting")
      :reserved(pair) => {
        @stage.add("reserved")
        @slot.add(pair.main.id)
        @slot.add(pair.backup.id)
      }
      :sent(slot) => {
        @sent_at.add(slot.starts)
        @sent_in.add_unique(slot.id)
        @slot.add(slot.id)
      }
    }
  }
}

// Every user may see all of these rows, apart from the notes.
pub type State {
  // By user id. Show these to others, and not email addresses.
  pub names: store.Table<Text, UserName> = store.Table(),
  pub stations: store.Table<Text, Station, store.InMemory, StationIndexes> = store.Table(),
  pub slots: store.Table<Text, Slot, store.InMemory, SlotIndexes> = store.Table(),
  pub commands: store.Table<Int, Command, store.InMemory, CommandIndexes> = store.Table(),
  pub last_command_id: Int = 0,

  // By command. Teams share antennas, but not the details of their maneuvers.
  pub notes: store.Table<Int, Private<Note>> = store.Table(),
}

pub State is store.Tables

pub const database = saved_state.Database<State>.new()

// Users sign in with an email address that they've shown is theirs. Their session is in a cookie.
pub const store_options: saved_state.Options = saved_state.Options {
  members: members.Options {
    token_transport: :cookie,
    names: :confirmed_emails,
    // So that an admin who leaves can be removed by another. Any admin can then demote or disable
    // the rest, so say that in your README.
    top_role: Role.admin.rank(),
  },
}

pub State is saved_state.Stored {
  keeps_members = true
  keeps_jobs = true
  staff_role = Role.coordinator.rank()  // The lowest rank for an export that takes `Staff`.

  // This runs after every change, and if a rule is broken, nothing is saved. Each `proved require`
  // also has `stet prove` show that no mutation can break its rule.
  fn rules(before: State, after: State, edit tx: saved_state.Tx) {
    // A new table won't compile until it's listed here. Give it a rule in rules.stet.
    State { names: _, stations: _, slots: _, commands: _, last_command_id: _, notes: _ } = after

    tx.guard_rule(
      "only a coordinator sets someone else's name",
      rules.may_set_names(before, after, tx),
    )

    kept_network = tx.keeps_rule(
      "only a coordinator changes stations and slots",
      rules.may_change_network(before, after, tx),
    )
    proved require kept_network

    tx.guard_rule("stations' names differ", rules.new_station_names_differ(before, after))
    tx.guard_rule("a slot never changes", rules.slots_are_unedited(before, after))
    tx.guard_rule("an antenna's slots never overlap", rules.new_slots_are_apart(before, after))

    kept_owners = tx.keeps_rule(
      "only its operator or a coordinator changes a command",
      rules.may_change_commands(before, after, tx),
    )
    proved require kept_owners

    tx.guard_rule(
      "only its operator or a coordinator changes a note",
      rules.may_change_notes(before, after, tx),
    )

    kept_notices = tx.keeps_rule(
      "nobody else changes a command's slots without leaving its operator a notice",
      rules.changes_leave_notices(before, after, tx),
    )
    proved require kept_notices

    kept_unread = tx.keeps_rule(
      "only its operator clears an unsent command's notice",
      rules.notices_stay(before, after, tx),
    )
    proved require kept_unread

    tx.guard_rule("nobody fills the book", rules.new_commands_are_within_limit(before, after))
    tx.guard_rule("a command ticks a slot only once", rules.new_ticks_differ(before, after))

    kept_sent =
      tx.keeps_rule("a sent command never changes", rules.sent_commands_stay(before, after))
    proved require kept_sent

    kept_sending = tx.keeps_rule(
      "a command is sent in a slot of its own that has begun",
      rules.sent_slots_were_reserved(before, after, tx),
    )
    proved require kept_sending

    kept_outages = tx.keeps_rule(
      "only a coordinator marks a command as sent where the station was down throughout",
      rules.may_send_in_outages(before, after, tx),
    )
    proved require kept_outages

    kept_time = tx.keeps_rule(
      "nobody reserves a slot that has begun",
      rules.new_reservations_are_ahead(before, after, tx),
    )
    proved require kept_time

    tx.guard_rule(
      "nobody reserves at a station that's down",
      rules.new_reservations_are_up(before, after, tx),
    )

    tx.guard_rule(
      "nobody reserves a backup that's in use",
      rules.new_backups_are_unused(before, after, tx),
    )

    tx.guard_rule(
      "no outage passes a backup that has begun to another command",
      rules.begun_backups_stay(before, after, tx),
    )

    // Only the tests that break a rule on purpose skip this proof.
    if not tx.skips_proof {
      proved require if before.is_safe() { after.is_safe() }
      proved require if before.is_safe() and before.slots_carry_one_command() {
        after.slots_carry_one_command()
      }

      proved require if before.is_safe() and before.notes_match_commands() {
        after.notes_match_commands()
      }

      proved require if before.stations_match_keys() { after.stations_match_keys() }
    }
  }

  // A new release also tests these on the rows that it starts with.
  fn invariants(before: State, after: State, edit checks: saved_state.Checks) {
    checks.guard_rule("reservations fit together", rules.reservations_fit_together(before, after))
    checks.guard_rule(
      "a command's slots are in the book",
      rules.reserved_slots_are_real(before, after) and rules.held_slots_stay(before, after),
    )

    checks.guard_rule(
      "a note belongs to its command's operator",
      rules.notes_match_commands(before, after),
    )
    checks.guard_rule("a station is saved under its id", rules.stations_match_keys(before, after))
  }
}

// Older rows stay saved, but pages are only sent those that an unsent command depends on.
const shown_history = 24h

pub fn State.book(self, now: Moment) -> Book {
  claim result.now == now and @is_shown_by(result)
  claim if @is_safe() { result.is_safe() }
  claim if @stations_match_keys() {
    every id: Text { result.station(id) == @stations.row(id) }
  }

  commands = @shown_commands(now)
  Book {
    now,
    stations: @shown_stations(),
    slots: @shown_slots(now),
    operator_names: @names_for(commands),
    commands,
  }
}

fn State.names_for(self, commands: [Command]) -> Map<Text, Text> {
  var found = Map<Text, Text>()
  for command in commands {
    found[command.operator_id] = @names.get(command.operator_id) else ""
    if command.notice is some(notice) {
      found[notice.latest.by_id] = @names.get(notice.latest.by_id) else ""
    }
  }

  found
}

fn State.shown_stations(self) -> List<Station> {
  claim @is_shown_by_stations(result)

  @stations.all_by(it => it.name).values()
}

fn State.shown_slots(self, now: Moment) -> List<Slot> {
  claim @is_shown_by_slots(result, now)

  @slots.all_by(it => it.starts).from(now - shown_history).values()
}

fn State.shown_commands(self, now: Moment) -> List<Command> {
  claim @is_shown_by_commands(result, now)

  since = now - shown_history

  // However long ago these were sent, the book needs them to tell that a backup has been used.
  in_backups = @commands_sent_in(backup_ids(@reserved_commands()))
  @commands_since(since) + in_backups.filter(it => it.was_sent_before(since))
}

fn State.commands_since(self, since: Moment) -> List<Command> {
  claim every command in result {
    any id: Int { @commands.row(id) == command }
  }

  claim every id: Int {
    if @commands.row(id) is some(command) { result.has(command) or command.was_sent_before(since) }
  }

  @reserved_commands()
    + @commands.all_with_key(it => it.stage, "waiting").values()
    + @commands.all_by(it => it.sent_at).from(since).values()
}

fn backup_ids(commands: [Command]) -> List<Text> {
  claim every command in commands {
    if command.stage is :reserved(pair) { result.has(pair.backup.id) }
  }

  Set.of(commands.filter_map(command => command.pair().map(it => copy it.backup.id))).into_list()
}

fn State.commands_sent_in(self, slot_ids: [Text]) -> List<Command> {
  claim every command in result {
    any id: Int { @commands.row(id) == command }
  }

  claim every id: Int {
    if @commands.row(id) is some(command)
        and command.stage is :sent(slot)
        and slot_ids.has(slot.id) {
      result.has(command)
    }
  }

  slot_ids.flat_map(slot_id => @commands.all_with_key(it => it.sent_in, slot_id).values())
}

// Everyone is sent every unsent command, so without a limit one account could stop every screen.
pub const most_unsent_each = 500

pub fn State.unsent_count(self, operator_id: Str) -> Int {
  @commands.count_by(it => it.unsent_by, operator_id)
}

pub fn State.add_command(edit self, operator_id: Str, take request: Request) -> Command {
  if @unsent_count(operator_id) >= most_unsent_each {
    fail calls.invalid(
      "You have {most_unsent_each} commands that aren't marked as sent. Mark or withdraw one first."
    )
  }

  @last_command_id += 1
  command = Command { id: @last_command_id, operator_id, request }
  @commands.insert(command.id, command)
  command
}

pub fn State.reserved_commands(self) -> List<Command> {
  @commands.all_with_key(it => it.stage, "reserved").values()
}

// The rules ask this too, so only a claim would notice a mistake in it.
pub fn State.commands_in(self, slot_id: Str) -> List<Command> {
  claim every command in result { command.holds(slot_id) }
  claim every id: Int {
    if @commands.row(id) is some(command) and command.holds(slot_id) { result.has(command) }
  }

  @commands.all_with_key(it => it.slot, slot_id).values()
}

// The index of names can't answer this. With a stricter key, a book that already had two such
// stations wouldn't start.
pub fn State.stations_named(self, name: Str) -> List<Station> {
  @stations.all().values().filter(station => names.read_the_same(station.name, name))
}

pub fn State.slots_at(self, station_id: Str) -> List<Slot> {
  @slots.all_with_key(it => it.station, station_id).values()
}

// A route and its rule both rely on this too.
pub fn State.slot_overlapping(self, slot: Slot) -> Slot? {
  claim (result is none) == every id: Text {
    if @slots.row(id) is some(other) and other.id != slot.id { not other.overlaps(slot) }
  }

  nearby =
    @slots.all_by(it => it.starts).from(slot.starts - longest_slot).before(slot.ends).values()

  // No slot is longer than `longest_slot`, so none that starts earlier can reach this one.
  prove every id: Text {
    if @slots.row(id) is some(other) and other.starts < slot.ends and slot.starts < other.ends {
      nearby.has(other)
    }
  }

  nearby.first_where(other => other.id != slot.id and other.overlaps(slot))
}
