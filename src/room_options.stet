// The pairs that each command could have in a plan, with who would have to move for each. The
// search compares millions of these, so commands, slots and stations go by their positions in the
// book.
import ../share/book { Book }
import ../share/command { Command }
import ../share/pair { Pair }
import ../share/plan
import ../share/slot { Slot }
import ../share/standing

pub data Spot { main: Int, backup: Int, main_station: Int }

// The same spot, with a backup that gets in nobody's way. Naming its main slot twice does that,
// since it then takes no other slot. Only a rough option has one, so it never goes in a plan. An
// optional backup would say this more plainly, but slows the search.
fn Spot.main_only(self) -> Spot { Spot { ..self, backup: @main } }

// This is `Pair.fits_beside`.
pub fn Spot.fits_beside(self, other: Spot) -> Bool {
  @main != other.main
    and @main != other.backup
    and @backup != other.main
    and (@backup != other.backup or @main_station != other.main_station)
}

// What decides between plans that move as many commands, with what matters most first. A plan's
// cost is the sum of its moves' costs, and the least is best. No move costs less than `Cost {}`.
pub data Cost {
  lost_contacts: Int = 0,
  changed_mains: Int = 0,
  wait_ms: Int = 0,
  delay_ms: Int = 0,
}

pub Cost is Ordered

pub fn Cost.plus(self, other: Cost) -> Cost {
  Cost {
    lost_contacts: @lost_contacts + other.lost_contacts,
    changed_mains: @changed_mains + other.changed_mains,
    wait_ms: @wait_ms + other.wait_ms,
    delay_ms: @delay_ms + other.delay_ms,
  }
}

pub data Option { spot: Spot, cost: Cost, blockers: List<Int> }

data Holder { command: Int, spot: Spot, may_be_moved: Bool }

// Who has what, leaving out the command that needs room, since any plan frees its slots.
pub type Holdings {
  pub readonly needy: Int,
  slot_positions: Map<Text, Int>,
  station_positions: Map<Text, Int>,
  holders: List<List<Holder>>,  // by slot
  spent: Set<Text> = Set(),     // the slots that have carried a command, or that one is in line for
}

pub fn Holdings.new(book: Book, needy: Int) -> Holdings {
  var holdings = Holdings {
    needy,
    slot_positions: positions(book.slots.map(it => it.id)),
    station_positions: positions(book.stations.map(it => it.id)),
    holders: List.filled(book.slots.size, List<Holder>()),
  }

  for at, command in book.commands {
    if at != needy { holdings.add(book, at, command) }
  }

  holdings
}

fn positions(ids: [Text]) -> Map<Text, Int> {
  var found = Map<Text, Int>()
  for at, id in ids { found[id] = at }
  found
}

fn Holdings.add(edit self, book: Book, at: Int, command: Command) {
  match command.stage {
    :waiting => {}
    :sent(slot) => { _ = @spent.add(slot.id) }
    :reserved(pair) if standing.needs_backup(book, pair) => { _ = @spent.add(pair.backup.id) }
    :reserved(pair) => {
      spot = @spot(pair.main, pair.backup)
      holder = Holder { command: at, spot, may_be_moved: plan.may_be_moved(book, command) }
      @holders[spot.main].push(holder)
      @holders[spot.backup].push(holder)
    }
  }
}

fn Holdings.spot(self, main: Slot, backup: Slot) -> Spot {
  Spot {
    main: @slot_positions.get(main.id) else panic("the book has every slot that isn't over"),
    backup: @slot_positions.get(backup.id) else panic("the book has every slot that isn't over"),
    main_station: @station_positions.get(main.station_id) else panic("a slot's station stays"),
  }
}

// The cheapest comes first. Among equals, a command keeps its backup, or else gets the earliest.
pub fn Holdings.options(self, book: Book, at: Int) -> List<Option> {
  command = book.commands[at]
  usable = @usable_slots(book, command)
  var found = List<Option>()
  for main in usable {
    if at != @needy and not plan.leaves_time(book, main) { continue }
    cost = if at == @needy {
      cost_to_place(book, command, main)
    } else {
      cost_to_move(command, main)
    }

    for backup in usable {
      if Pair.of(main, backup) is none { continue }
      spot = @spot(main, backup)
      found.push(Option { spot, cost, blockers: @blockers(at, spot) else continue })
    }
  }

  old_backup = command.pair().map(pair => @slot_positions.get(pair.backup.id)) else none
  found.sort_by(option => (option.cost, option.spot.backup != old_backup))
  found
}

// A rough version of those options, which is far shorter. Where several have the same main slot and
// blockers, it has one, which takes only that main slot. So whatever a plan can do with the real
// ones, it can do with these, at the same cost.
pub fn rough(options: [Option]) -> List<Option> {
  var alike = Map<(Int, List<Int>), List<Option>>()
  for option in options {
    alike.get_or_insert((option.spot.main, option.blockers), []).push(option)
  }

  alike.values()
    .flat_map(group => {
      if group.size <= most_kept_apart { return group }
      [Option { ..group[0], spot: group[0].spot.main_only() }]
    })
    .sorted_by(option => option.cost)
}

// A command holds two slots, so two options may be alike just because their backups are the slots
// of the command that they displace. If they were merged, it would seem able to stay where it is,
// and looking ahead would miss that dead end. This number changes the work, and never which plan is
// best.
const most_kept_apart = 2

fn Holdings.usable_slots(self, book: Book, command: Command) -> List<Slot> {
  ticked = Set.of(command.request.in_view.filter_map(id => @slot_positions.get(id))).into_list()
  ticked.sorted().map(at => book.slots[at]).filter(slot => {
    book.now < slot.starts
      and slot.ends <= command.request.deadline
      and not book.is_lost(slot)
      and not @spent.has(slot.id)
  })
}

// Returns none if they can't all be moved.
fn Holdings.blockers(self, at: Int, spot: Spot) -> List<Int>? {
  var found = List<Int>()
  for slot in [spot.main, spot.backup] {
    for holder in @holders[slot] {
      if holder.command == at or spot.fits_beside(holder.spot) { continue }
      if not holder.may_be_moved { return none }
      if not found.has(holder.command) { found.push(holder.command) }
      if found.size > plan.most_moved { return none }
    }
  }

  found
}

fn cost_to_place(book: Book, command: Command, main: Slot) -> Cost {
  keeps_contact = standing.contact(book, command)?.id == main.id
  Cost { lost_contacts: Int(not keeps_contact), wait_ms: (main.starts - book.now).ms() }
}

fn cost_to_move(command: Command, main: Slot) -> Cost {
  was = command.pair()?.main else panic("only a reserved command is moved")
  Cost { changed_mains: Int(main.id != was.id), delay_ms: (main.starts - was.starts).ms() }
}
