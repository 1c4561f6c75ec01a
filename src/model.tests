// A slow model of the book, written from SPEC.md and NOTES.md. It borrows the records from share/,
// but calls none of the functions there, so that it can't share a mistake with them.
import ../share/command { Command, Request }
import ../share/pair { Pair }
import ../share/slot { Slot }
import ../share/standing { Standing }

// It keeps no history of outages. Each slot is marked as lost, or unmarked, as they begin and end.
pub data Model {
  now: Moment,
  slots: List<Slot>,
  commands: List<Command> = [],
  down: Set<Text> = Set(),
  lost_since: Map<Text, Moment> = Map(),  // by slot
}

pub fn Model.mark_down(edit self, station_id: Str) {
  @down.add(station_id)
  for slot in @slots {
    if slot.station_id == station_id and @now < slot.ends and not @lost_since.has(slot.id) {
      @lost_since[slot.id] = @now
    }
  }
}

pub fn Model.mark_up(edit self, station_id: Str) {
  _ = @down.swap_remove(station_id)
  for slot in @slots {
    if slot.station_id == station_id and @now <= slot.starts {
      _ = @lost_since.swap_remove(slot.id)
    }
  }
}

fn Model.can_use(self, slot: Slot) -> Bool { @now < slot.ends and not @lost_since.has(slot.id) }

pub fn Model.is_held(self, slot: Slot) -> Bool {
  @commands.any(command => match command.stage {
    :waiting => false
    :reserved(pair) => slot == pair.main or slot == pair.backup
    :sent(used) => slot == used
  })
}

// The numbers of the commands with a claim on this backup, with the one that gets it first.
pub fn Model.line_for(self, backup: Slot) -> List<Int> {
  var sent = List<Int>(), lost = List<(Moment, Int)>(), missed = List<(Moment, Int)>()
  for command in @commands {
    if command.stage == :sent(backup) { sent.push(command.id) }
    :reserved(pair) = command.stage else continue
    if pair.backup != backup { continue }
    if @lost_since.get(pair.main.id) is some(since) {
      lost.push((since, command.id))
    } else if pair.main.ends <= @now {
      missed.push((pair.main.ends, command.id))
    }
  }

  sent + lost.sorted().map(it => it.1) + missed.sorted().map(it => it.1)
}

pub fn Model.contact(self, command: Command) -> Slot? {
  :reserved(pair) = command.stage else return none
  if @can_use(pair.main) { return pair.main }
  if @can_use(pair.backup) and @line_for(pair.backup)[0] == command.id { pair.backup } else { none }
}

pub fn Model.standing(self, command: Command) -> Standing {
  match command.stage {
    :sent(_) => :sent
    _ if command.request.deadline <= @now => :overdue
    :waiting => :needs_slots
    :reserved(pair) => match @contact(command) {
      none => :stranded
      some(slot) if slot == pair.backup => :on_backup
      _ if @can_use(pair.backup) and @line_for(pair.backup).is_empty() => :covered
      else => :no_backup
    }
  }
}

pub fn fits_request(request: Request, slot: Slot) -> Bool {
  request.in_view.has(slot.id) and slot.ends <= request.deadline
}

fn Model.pairs_of_others(self, command: Command) -> List<Pair> {
  var found = List<Pair>()
  for other in @commands {
    if other.id != command.id and other.stage is :reserved(pair) { found.push(pair) }
  }

  found
}

// Loses each station in turn, and looks for two commands in one slot.
fn survives_each_loss(all: [Pair]) -> Bool {
  (all.map(pair => copy pair.main.station_id) + ["no station"]).all(lost => {
    used = all.map(pair => if pair.main.station_id == lost { pair.backup.id } else { pair.main.id })
    Set.of(used).size == all.size
  })
}

pub fn Model.may_reserve(self, command: Command, main: Slot, backup: Slot) -> Bool {
  main.ends <= backup.starts
    and main.station_id != backup.station_id
    and [main, backup].all(slot => {
      fits_request(command.request, slot) and @now < slot.starts and not @down.has(slot.station_id)
    })
    and @line_for(backup).all(id => id == command.id)
    and survives_each_loss(@pairs_of_others(command) + [Pair { main, backup }])
}

// Each sort keeps the order of the one before among its ties, so the last matters most.
pub fn Model.offers(self, command: Command) -> List<Pair> {
  var found = List<Pair>()
  for main in @slots {
    for backup in @slots {
      if @may_reserve(command, main, backup) { found.push(Pair { main, backup }) }
    }
  }

  (others, contact) = (@pairs_of_others(command), @contact(command))
  found.sort_by(pair => pair.backup.starts)
  found.sort_by(pair => pair.main.starts)
  found.sort_by(pair => if others.any(other => other.backup == pair.backup) { 0 } else { 1 })
  found.sort_by(pair => if contact == pair.main { 0 } else { 1 })
  found
}
