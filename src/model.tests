// A slow model of the book, written from SPEC.md and NOTES.md. It borrows the records from share/,
// but calls none of the functions there, so that it can't share a mistake with them.
import ../share/command { Command, Request }
import ../share/notice { Change, Notice }
import ../share/pair { Pair }
import ../share/plan { Move, Plan }
import ../share/slot { Slot }
import ../share/standing { Standing }

// A time when a station was down. Its end is in the future if the clock was fast.
pub data Spell { station_id: Text, since: Moment, until: Moment? = none }

pub data Model {
  now: Moment,
  slots: List<Slot>,
  commands: List<Command> = [],
  spells: List<Spell> = [],
  lost_since: Map<Text, Moment> = Map(),  // by slot
}

fn Spell.has(self, moment: Moment) -> Bool {
  @since <= moment and (@until is not some(until) or moment < until)
}

// Everything in the model happens on a whole minute.
fn minutes_of(slot: Slot) -> List<Moment> {
  List.filled_by((slot.ends - slot.starts).ms() / 60_000, count => slot.starts + 1m * count)
}

fn Model.is_down_at(self, station_id: Str, moment: Moment) -> Bool {
  @spells.any(spell => spell.station_id == station_id and spell.has(moment))
}

pub fn Model.is_down(self, station_id: Str) -> Bool { @is_down_at(station_id, @now) }

pub fn Model.was_down_throughout(self, slot: Slot) -> Bool {
  minutes_of(slot).all(minute => @now < minute or @is_down_at(slot.station_id, minute))
}

pub fn Model.mark_down(edit self, station_id: Str, since: Moment) {
  @spells.push(Spell { station_id, since })
  @find_losses()
}

pub fn Model.change_since(edit self, station_id: Str, since: Moment) {
  @spells[@latest_spell(station_id)].since = since
  @find_losses()
}

// Whether a coordinator could give the station's latest outage the time that it has here. No
// morning is long enough to reach the limit of 24 hours.
pub fn Model.may_follow(self, earlier: Model, station_id: Str) -> Bool {
  at = @latest_spell(station_id)
  since = @spells[at].since
  since <= @now
    and @spells[..at].all(
      it => it.station_id != station_id or (it.until is some(end) and end <= since)
    )
    and @slots.all(
      slot => @now < slot.starts or @line_for(slot).first() == earlier.line_for(slot).first()
    )
}

pub fn Model.mark_up(edit self, station_id: Str) {
  @spells[@latest_spell(station_id)].until = @now
  @find_losses()
}

fn Model.latest_spell(self, station_id: Str) -> Int {
  @spells.find_last_where(it => it.station_id == station_id) else panic("the station is down")
}

fn Model.find_losses(edit self) {
  var found = Map<Text, Moment>()
  for spell in @spells {
    for slot in @slots {
      if slot.station_id != spell.station_id or found.has(slot.id) { continue }
      if minutes_of(slot).any(it => spell.has(it)) or slot.starts < spell.since < slot.ends {
        found[slot.id] = spell.since
      }
    }
  }

  @lost_since = found
}

fn Model.can_use(self, slot: Slot) -> Bool { @now < slot.ends and not @lost_since.has(slot.id) }

pub fn Model.is_held(self, slot: Slot) -> Bool {
  @commands.any(command => match command.stage {
    :waiting => false
    :reserved(pair) => slot == pair.main or slot == pair.backup
    :sent(used) => slot == used
  })
}

// The numbers of the commands with a claim on this backup, with the one that gets it first.
pub fn Model.line_for(self, backup: Slot) -> List<Int> {
  var sent = List<Int>(), lost = List<(Moment, Int)>(), missed = List<(Moment, Int)>()
  for command in @commands {
    if command.stage == :sent(backup) { sent.push(command.id) }
    :reserved(pair) = command.stage else continue
    if pair.backup != backup { continue }
    if @lost_since.get(pair.main.id) is some(since) {
      lost.push((since, command.id))
    } else if pair.main.ends <= @now {
      missed.push((pair.main.ends, command.id))
    }
  }

  sent + lost.sorted().map(it => it.1) + missed.sorted().map(it => it.1)
}

pub fn Model.contact(self, command: Command) -> Slot? {
  :reserved(pair) = command.stage else return none
  if @can_use(pair.main) { return pair.main }
  if @can_use(pair.backup) and @line_for(pair.backup)[0] == command.id { pair.backup } else { none }
}

// Whether the question named each slot in which the command may have gone up.
pub fn Model.was_asked(self, command: Command, asked_about: [Text]) -> Bool {
  :reserved(pair) = command.stage else return true
  [pair.main, pair.backup].all(slot => {
    asked_about.has(slot.id)
      or @now < slot.starts
      or @was_down_throughout(slot)
      or (slot == pair.backup and @line_for(slot).first() != command.id)
  })
}

pub fn Model.standing(self, command: Command) -> Standing {
  match command.stage {
    :sent(_) => :sent
    _ if command.request.deadline <= @now => :overdue
    :waiting => :needs_slots
    :reserved(pair) => match @contact(command) {
      none => :stranded
      some(slot) if slot == pair.backup => :on_backup
      _ if @can_use(pair.backup) and @line_for(pair.backup).is_empty() => :covered
      else => :no_backup
    }
  }
}

pub fn fits_request(request: Request, slot: Slot) -> Bool {
  request.in_view.has(slot.id) and slot.ends <= request.deadline
}

fn Model.pairs_of_others(self, command: Command) -> List<Pair> {
  var found = List<Pair>()
  for other in @commands {
    if other.id != command.id and other.stage is :reserved(pair) { found.push(pair) }
  }

  found
}

// Loses each station in turn, and looks for two commands in one slot.
fn survives_each_loss(all: [Pair]) -> Bool {
  (all.map(pair => copy pair.main.station_id) + ["no station"]).all(lost => {
    used = all.map(pair => if pair.main.station_id == lost { pair.backup.id } else { pair.main.id })
    Set.of(used).size == all.size
  })
}

pub fn Model.may_reserve(self, command: Command, main: Slot, backup: Slot) -> Bool {
  main.ends <= backup.starts
    and main.station_id != backup.station_id
    and [main, backup].all(slot => {
      fits_request(command.request, slot) and @now < slot.starts and not @lost_since.has(slot.id)
    })
    and @line_for(backup).all(id => id == command.id)
    and survives_each_loss(@pairs_of_others(command) + [Pair { main, backup }])
}

// Each sort keeps the order of the one before among its ties, so the last matters most.
pub fn Model.offers(self, command: Command) -> List<Pair> {
  var found = List<Pair>()
  for main in @slots {
    for backup in @slots {
      if @may_reserve(command, main, backup) { found.push(Pair { main, backup }) }
    }
  }

  (others, contact) = (@pairs_of_others(command), @contact(command))
  found.sort_by(pair => pair.backup.starts)
  found.sort_by(pair => pair.main.starts)
  found.sort_by(pair => if others.any(other => other.backup == pair.backup) { 0 } else { 1 })
  found.sort_by(pair => if contact == pair.main { 0 } else { 1 })
  found
}

// ## Notices and plans

fn slots_of(command: Command) -> Pair? {
  if command.stage is :reserved(pair) { pair } else { none }
}

fn Model.position(self, id: Int) -> Int? { @commands.find_where(it => it.id == id) }

pub fn Model.set_slots(edit self, id: Int, slots: Pair?, change: Change) {
  edit command = @commands[@position(id) else panic("it's in the book")]
  had = slots_of(command)
  if had == slots { return }
  command.stage = if slots is some(pair) { :reserved(pair) } else { :waiting }
  if change.by_id == command.operator_id {
    command.notice = none
  } else if edit command.notice is some(notice) {
    notice.latest = change
  } else {
    command.notice = Notice { latest: change, old_slots: had }
  }
}

pub fn Model.needs_room(self, command: Command) -> Bool {
  @standing(command) is not :covered | :overdue | :sent and @offers(command).is_empty()
}

fn Model.is_distant(self, slot: Slot) -> Bool { slot.starts - @now >= 16m }

fn Model.may_be_moved(self, command: Command) -> Bool {
  @standing(command) is :covered | :no_backup
    and slots_of(command) is some(pair)
    and @is_distant(pair.main)
}

pub fn Model.may_apply(self, plan: Plan) -> Bool {
  moves = [plan.for_room] + plan.others
  var after = copy self
  for move in moves {
    at = @position(move.command.id) else return false
    (saved, shown) = (@commands[at], move.command)
    if saved.stage != shown.stage
        or saved.request.deadline != shown.request.deadline
        or saved.request.in_view.sorted() != shown.request.in_view.sorted() {
      return false
    }

    after.commands[at].stage = :reserved(move.to)
  }

  @standing(plan.for_room.command) is not :covered
    and plan.others.all(move => @may_be_moved(move.command) and @is_distant(move.to.main))
    and moves.all(move => {
      @slots.has(move.to.main)
        and @slots.has(move.to.backup)
        and after.may_reserve(move.command, move.to.main, move.to.backup)
    })
}

// The least is best.
pub type Rank = (Int, Bool, Int, Moment, Int)

pub fn Model.rank(self, plan: Plan) -> Rank {
  mains =
    plan.others.map(move => (slots_of(move.command)?.main else panic("it has slots"), move.to.main))
  (
    mains.size,
    @contact(plan.for_room.command) != plan.for_room.to.main,
    mains.count(((was, now)) => was != now),
    plan.for_room.to.main.starts,
    mains.sum(((was, now)) => (now.starts - was.starts).ms()),
  )
}

// Takes each group of one to three commands out of their slots, and tries every way to put them
// back.
pub fn Model.best_rank(self, needy: Command) -> Rank? {
  var groups: List<List<Command>> = [[needy]]
  for other in @commands {
    if other.id == needy.id or not @may_be_moved(other) { continue }
    groups += groups.filter(group => group.size <= 3).map(group => group + [other])
  }

  ranks = groups[1..].flat_map(group => {
    var emptied = copy self
    for edit command in emptied.commands {
      if group.has(command) { command.stage = :waiting }
    }

    emptied.placements(group)
      .map(moves => Plan { for_room: moves[0], others: moves[1..] })
      .filter(plan => plan.others.all(move => @is_distant(move.to.main)))
      .map(plan => @rank(plan))
  })

  ranks.min()
}

fn Model.placements(self, group: [Command]) -> List<List<Move>> {
  command = group.first() else return [[]]
  ticked = @slots.filter(slot => fits_request(command.request, slot))
  var found = List<List<Move>>()
  for main in ticked {
    for backup in ticked {
      if not @may_reserve(command, main, backup) { continue }
      var next = copy self
      to = Pair { main, backup }
      next.commands[@position(command.id) else panic("it's in the book")].stage = :reserved(to)
      for rest in next.placements(group[1..]) { found.push([Move { command, to }] + rest) }
    }
  }

  found
}
