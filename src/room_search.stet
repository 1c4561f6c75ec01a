// Finds the best plan. It gives a pair to the command that needs room, then to each command that
// this displaces, and so on until nobody is displaced. Any other move would be needless, so that
// reaches every plan which moves the fewest. Before each choice it looks ahead with rough options,
// which rules out most dead ends for far less work.
import ../share/book { Book }
import ../share/pair { Pair }
import ../share/plan { Move, Plan, most_moved }
import ./room_options { Cost, Holdings, Option, Spot }

pub type Outcome = found(Plan) | no_plan | gave_up

// In a book that's larger than was promised, the search may give up. It counts steps and not time,
// so that the same book always gets the same answer. A step is a look at one option.
const steps_for_a_large_book = 200_000_000  // enough for two or three seconds

const steps_to_place = 10  // a command
const steps_to_try = 10    // two ticks as a pair
const steps_to_keep = 400  // an option, so that they all fit in a request's memory

type OutOfSteps {}

// The size of book for which README.md promises an answer.
fn is_within_promise(book: Book) -> Bool {
  unsent = book.commands.filter(it => it.stage is not :sent(_))
  unsent.size <= 200 and unsent.all(it => Set.of(it.request.in_view).size <= 20)
}

// The command has to be in the book, and to have no pair on offer.
pub fn best_plan(book: Book, id: Int) -> Outcome {
  claim if is_within_promise(book) { result is not :gave_up }

  best_plan_within(book, id, if is_within_promise(book) { none } else { steps_for_a_large_book })
}

fn best_plan_within(book: Book, id: Int, steps: Int?) -> Outcome {
  claim if steps is none { result is not :gave_up }

  needy = book.commands.find_where(it => it.id == id) else panic("the command is in the book")
  var search = Search {
    book,
    holdings: Holdings(book, needy),
    layout: Layout { movers: [needy] },
    steps_left: steps,
  }

  for moved in 1..=most_moved {
    search.most_movers = moved + 1
    _ = search.find_best(Cost {}) catch _ { return :gave_up }
    if search.best is some((_, layout)) { return :found(plan_from(book, layout)) }
  }

  :no_plan
}

// `spots[i]` is for `movers[i]`, and the first is the command that needs room.
data Layout { movers: List<Int>, spots: List<Spot> = [] }

fn Layout.is_complete(self) -> Bool { @spots.size == @movers.size }

// Gives the next mover this option, and those that it displaces become movers too. Returns how many
// movers there were, for `take_back`.
fn Layout.place(edit self, option: Option) -> Int {
  mover_count = @movers.size
  for blocker in option.blockers {
    if not @movers.has(blocker) { @movers.push(blocker) }
  }

  @spots.push(option.spot)
  mover_count
}

fn Layout.take_back(edit self, mover_count: Int) {
  _ = @spots.pop()
  @movers.truncate(mover_count)
}

fn plan_from(book: Book, layout: Layout) -> Plan {
  moves = List.filled_by(layout.movers.size, i => Move {
    command: book.commands[layout.movers[i]],
    to: Pair { main: book.slots[layout.spots[i].main], backup: book.slots[layout.spots[i].backup] },
  })

  Plan { for_room: moves[0], others: moves[1..].sorted_by(move => move.command.id) }
}

// A command's options, and the same again by their first blocker. Those that have none are filed
// under the command itself. Each list has the cheapest first.
data Options { all: List<Option>, by_blocker: Map<Int, List<Option>> }

fn Options.new(take all: List<Option>, command: Int) -> Options {
  var by_blocker = Map<Int, List<Option>>()
  for option in all {
    by_blocker.get_or_insert(option.blockers.first() else command, []).push(option)
  }

  Options { all, by_blocker }
}

// Which of a command's two lists of options is meant. See `room_options.rough`.
type Detail = rough | real

type Search {
  book: read Book,
  holdings: Holdings,
  layout: Layout,    // The last few movers may be waiting for their spots.
  steps_left: Int?,  // none if there's no limit
  most_movers: Int = 1,
  best: (Cost, Layout)? = none,
  listed: Map<(Int, Detail), Frozen<Options>> = Map(),  // by command
}

// Tries each way to complete the layout, which has cost this much so far, and keeps the best.
fn Search.find_best(edit self, cost: Cost) fails OutOfSteps {
  claim if old @steps_left is none { succeeds and @steps_left is none }

  @spend(steps_to_place)
  if @layout.is_complete() {
    @best = (cost, @layout)
    return
  }

  if not @may_beat_best(cost) { return }
  least = @least_without_next(cost, :real) else return
  options = @options_at(@layout.spots.size, :real)
  for group in @worth_trying(options) {
    for option in group {
      @spend(1)
      if @is_too_costly(least, option) { break }
      if not @allows(option) { continue }
      mover_count = @layout.place(option)

      // allow(may-not-terminate): each call places one more of at most four commands.
      @find_best(cost.plus(option.cost))
      @layout.take_back(mover_count)
    }
  }
}

// The look ahead. Returns whether rough options can complete the layout for less than the best so
// far. If they can't, nor can the real ones. It stops at the first way, and keeps nothing.
fn Search.may_beat_best(edit self, cost: Cost) -> Bool fails OutOfSteps {
  claim if old @steps_left is none { succeeds and @steps_left is none }

  @spend(steps_to_place)
  if @layout.is_complete() { return true }
  least = @least_without_next(cost, :rough) else return false
  options = @options_at(@layout.spots.size, :rough)
  for group in @worth_trying(options) {
    for option in group {
      @spend(1)
      if @is_too_costly(least, option) { break }
      if not @allows(option) { continue }
      mover_count = @layout.place(option)

      // allow(may-not-terminate): each call places one more of at most four commands.
      has_a_way = @may_beat_best(cost.plus(option.cost))
      @layout.take_back(mover_count)
      if has_a_way { return true }
    }
  }

  false
}

fn Search.is_too_costly(self, least: Cost, option: Option) -> Bool {
  @best is some((best, _)) and best <= least.plus(option.cost)
}

// The cost so far, plus the least that the movers after the next one will add, whatever that one
// takes. Returns none if one of them has nowhere left to go.
fn Search.least_without_next(edit self, cost: Cost, detail: Detail) -> Cost? {
  var least = cost
  for waiting in @layout.spots.size + 1..@layout.movers.size {
    least = least.plus(try @least_cost(waiting, detail))
  }

  least
}

// Returns none if that mover has nowhere left to go.
fn Search.least_cost(edit self, position: Int, detail: Detail) -> Cost? {
  options = @options_at(position, detail)
  for option in options.all {
    @spend(1)
    if @allows(option) { return option.cost }
  }

  none
}

// Once nobody else can be moved, an option's blockers have to be among the movers.
fn Search.worth_trying(self, options: Options) -> List<[Option]> {
  from options

  if @layout.movers.size < @most_movers { return [options.all[..]] }
  var found = List<[Option]>()
  for blocker in @layout.movers[1..] {
    if options.by_blocker.get(blocker) is some(blocked) { found.push(blocked) }
  }

  found
}

fn Search.allows(self, option: Option) -> Bool {
  displaced = option.blockers.count(blocker => not @layout.movers.has(blocker))
  @layout.movers.size + displaced <= @most_movers
    and @layout.spots.all(spot => option.spot.fits_beside(spot))
}

fn Search.options_at(edit self, position: Int, detail: Detail) -> Frozen<Options> {
  mover = @layout.movers[position]
  if @listed.get((mover, detail)) is some(options) { return options }
  (all, ticks) = (@holdings.options(@book, mover), @book.commands[mover].request.in_view.size)
  kept = if detail is :rough { room_options.rough(all) } else { all }
  @spend(steps_to_try * ticks * ticks + steps_to_keep * kept.size)
  options = Frozen.of(Options(kept, mover))
  @listed[(mover, detail)] = options
  options
}

fn Search.spend(edit self, steps: Int) {
  left = @steps_left else return
  if left < steps { fail OutOfSteps {} }
  @steps_left = left - steps
}
