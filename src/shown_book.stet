// Building the book that people are sent, from the saved rows. promises.stet says what it has to
// show, and board.stet sends it.
part of state

// Older rows stay saved, but pages are only sent those that an unsent command depends on.
const shown_history = 24h

pub fn State.book(self, now: Moment) -> Book {
  claim result.now == now and @is_shown_by(result)
  claim if @is_safe() { result.is_safe() }
  claim if @stations_match_keys() {
    every id: Text { result.station(id) == @stations.row(id) }
  }

  commands = @shown_commands(now)
  Book {
    now,
    stations: @shown_stations(),
    slots: @shown_slots(now),
    operator_names: @names_for(commands),
    commands,
  }
}

fn State.names_for(self, commands: [Command]) -> Map<Text, Text> {
  var found = Map<Text, Text>()
  for command in commands {
    found[command.operator_id] = @names.get(command.operator_id) else ""
    if command.notice is some(notice) {
      found[notice.latest.by_id] = @names.get(notice.latest.by_id) else ""
    }
  }

  found
}

fn State.shown_stations(self) -> List<Station> {
  claim @is_shown_by_stations(result)

  @stations.all_by(it => it.name).values()
}

fn State.shown_slots(self, now: Moment) -> List<Slot> {
  claim @is_shown_by_slots(result, now)

  @slots.all_by(it => it.starts).from(now - shown_history).values()
}

fn State.shown_commands(self, now: Moment) -> List<Command> {
  claim @is_shown_by_commands(result, now)

  since = now - shown_history

  // However long ago these were sent, the book needs them to tell that a backup has been used.
  in_backups = @commands_sent_in(backup_ids(@reserved_commands()))
  @commands_since(since) + in_backups.filter(it => it.was_sent_before(since))
}

fn State.commands_since(self, since: Moment) -> List<Command> {
  claim every command in result {
    any id: Int { @commands.row(id) == command }
  }

  claim every id: Int {
    if @commands.row(id) is some(command) { result.has(command) or command.was_sent_before(since) }
  }

  @reserved_commands()
    + @commands.all_with_key(it => it.stage, "waiting").values()
    + @commands.all_by(it => it.sent_at).from(since).values()
}

fn backup_ids(commands: [Command]) -> List<Text> {
  claim every command in commands {
    if command.stage is :reserved(pair) { result.has(pair.backup.id) }
  }

  Set.of(commands.filter_map(command => command.pair().map(it => copy it.backup.id))).into_list()
}

fn State.commands_sent_in(self, slot_ids: [Text]) -> List<Command> {
  claim every command in result {
    any id: Int { @commands.row(id) == command }
  }

  claim every id: Int {
    if @commands.row(id) is some(command)
        and command.stage is :sent(slot)
        and slot_ids.has(slot.id) {
      result.has(command)
    }
  }

  slot_ids.flat_map(slot_id => @commands.all_with_key(it => it.sent_in, slot_id).values())
}
