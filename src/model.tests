// A slow model of the book, written from SPEC.md and NOTES.md. It borrows the records from share/,
// but calls none of the functions there, so that it can't share a mistake with them.
import ../share/command { Command, Request }
import ../share/pair { Pair }
import ../share/slot { Slot }
import ../share/standing { Standing }

// A time when a station was down. Its end is in the future if the clock was fast.
pub data Spell { station_id: Text, since: Moment, until: Moment? = none }

pub data Model {
  now: Moment,
  slots: List<Slot>,
  commands: List<Command> = [],
  spells: List<Spell> = [],
  lost_since: Map<Text, Moment> = Map(),  // by slot
}

fn Spell.has(self, moment: Moment) -> Bool {
  @since <= moment and (@until is not some(until) or moment < until)
}

// Everything in the model happens on a whole minute.
fn minutes_of(slot: Slot) -> List<Moment> {
  List.filled_by((slot.ends - slot.starts).ms() / 60_000, count => slot.starts + 1m * count)
}

fn Model.is_down_at(self, station_id: Str, moment: Moment) -> Bool {
  @spells.any(spell => spell.station_id == station_id and spell.has(moment))
}

pub fn Model.is_down(self, station_id: Str) -> Bool { @is_down_at(station_id, @now) }

pub fn Model.was_down_throughout(self, slot: Slot) -> Bool {
  minutes_of(slot).all(minute => @now < minute or @is_down_at(slot.station_id, minute))
}

pub fn Model.mark_down(edit self, station_id: Str, since: Moment) {
  @spells.push(Spell { station_id, since })
  @find_losses()
}

pub fn Model.change_since(edit self, station_id: Str, since: Moment) {
  @spells[@latest_spell(station_id)].since = since
  @find_losses()
}

// Whether a coordinator could give the station's latest outage the time that it has here. No
// morning is long enough to reach the limit of 24 hours.
pub fn Model.may_follow(self, earlier: Model, station_id: Str) -> Bool {
  at = @latest_spell(station_id)
  since = @spells[at].since
  since <= @now
    and @spells[..at].all(
      it => it.station_id != station_id or (it.until is some(end) and end <= since)
    )
    and @slots.all(
      slot => @now < slot.starts or @line_for(slot).first() == earlier.line_for(slot).first()
    )
}

pub fn Model.mark_up(edit self, station_id: Str) {
  @spells[@latest_spell(station_id)].until = @now
  @find_losses()
}

fn Model.latest_spell(self, station_id: Str) -> Int {
  @spells.find_last_where(it => it.station_id == station_id) else panic("the station is down")
}

fn Model.find_losses(edit self) {
  var found = Map<Text, Moment>()
  for spell in @spells {
    for slot in @slots {
      if slot.station_id != spell.station_id or found.has(slot.id) { continue }
      if minutes_of(slot).any(it => spell.has(it)) or slot.starts < spell.since < slot.ends {
        found[slot.id] = spell.since
      }
    }
  }

  @lost_since = found
}

fn Model.can_use(self, slot: Slot) -> Bool { @now < slot.ends and not @lost_since.has(slot.id) }

pub fn Model.is_held(self, slot: Slot) -> Bool {
  @commands.any(command => match command.stage {
    :waiting => false
    :reserved(pair) => slot == pair.main or slot == pair.backup
    :sent(used) => slot == used
  })
}

// The numbers of the commands with a claim on this backup, with the one that gets it first.
pub fn Model.line_for(self, backup: Slot) -> List<Int> {
  var sent = List<Int>(), lost = List<(Moment, Int)>(), missed = List<(Moment, Int)>()
  for command in @commands {
    if command.stage == :sent(backup) { sent.push(command.id) }
    :reserved(pair) = command.stage else continue
    if pair.backup != backup { continue }
    if @lost_since.get(pair.main.id) is some(since) {
      lost.push((since, command.id))
    } else if pair.main.ends <= @now {
      missed.push((pair.main.ends, command.id))
    }
  }

  sent + lost.sorted().map(it => it.1) + missed.sorted().map(it => it.1)
}

pub fn Model.contact(self, command: Command) -> Slot? {
  :reserved(pair) = command.stage else return none
  if @can_use(pair.main) { return pair.main }
  if @can_use(pair.backup) and @line_for(pair.backup)[0] == command.id { pair.backup } else { none }
}

pub fn Model.standing(self, command: Command) -> Standing {
  match command.stage {
    :sent(_) => :sent
    _ if command.request.deadline <= @now => :overdue
    :waiting => :needs_slots
    :reserved(pair) => match @contact(command) {
      none => :stranded
      some(slot) if slot == pair.backup => :on_backup
      _ if @can_use(pair.backup) and @line_for(pair.backup).is_empty() => :covered
      else => :no_backup
    }
  }
}

pub fn fits_request(request: Request, slot: Slot) -> Bool {
  request.in_view.has(slot.id) and slot.ends <= request.deadline
}

fn Model.pairs_of_others(self, command: Command) -> List<Pair> {
  var found = List<Pair>()
  for other in @commands {
    if other.id != command.id and other.stage is :reserved(pair) { found.push(pair) }
  }

  found
}

// Loses each station in turn, and looks for two commands in one slot.
fn survives_each_loss(all: [Pair]) -> Bool {
  (all.map(pair => copy pair.main.station_id) + ["no station"]).all(lost => {
    used = all.map(pair => if pair.main.station_id == lost { pair.backup.id } else { pair.main.id })
    Set.of(used).size == all.size
  })
}

pub fn Model.may_reserve(self, command: Command, main: Slot, backup: Slot) -> Bool {
  main.ends <= backup.starts
    and main.station_id != backup.station_id
    and [main, backup].all(slot => {
      fits_request(command.request, slot) and @now < slot.starts and not @lost_since.has(slot.id)
    })
    and @line_for(backup).all(id => id == command.id)
    and survives_each_loss(@pairs_of_others(command) + [Pair { main, backup }])
}

// Each sort keeps the order of the one before among its ties, so the last matters most.
pub fn Model.offers(self, command: Command) -> List<Pair> {
  var found = List<Pair>()
  for main in @slots {
    for backup in @slots {
      if @may_reserve(command, main, backup) { found.push(Pair { main, backup }) }
    }
  }

  (others, contact) = (@pairs_of_others(command), @contact(command))
  found.sort_by(pair => pair.backup.starts)
  found.sort_by(pair => pair.main.starts)
  found.sort_by(pair => if others.any(other => other.backup == pair.backup) { 0 } else { 1 })
  found.sort_by(pair => if contact == pair.main { 0 } else { 1 })
  found
}
