// Finds the best plan. It gives a pair to the command that needs room, then to each command that
// this displaces, and so on until nobody is displaced. Any other move would be needless, so that
// reaches every plan which moves the fewest.
import ../share/book { Book }
import ../share/pair { Pair }
import ../share/plan { Move, Plan, most_moved }
import ./room_options { Cost, Holdings, Option, Spot }

pub type Outcome = found(Plan) | no_plan | gave_up

// The search counts steps and not time, so that the same book always gets the same answer.
const usual_steps = 200_000_000

// Listing a pair takes about as long as this many looks at one.
const steps_to_list = 100

type OutOfSteps {}

// The command has to be in the book, and to have no pair on offer.
pub fn best_plan(book: Book, id: Int, steps: Int = usual_steps) -> Outcome {
  needy = book.commands.find_where(it => it.id == id) else panic("the command is in the book")
  best = search(book, needy, steps) catch _ { return :gave_up }
  if best is some(found) { :found(plan_from(book, found)) } else { :no_plan }
}

// `spots[i]` is for `movers[i]`, and the first is the command that needs room.
data Layout { movers: List<Int>, spots: List<Spot> = [] }

fn plan_from(book: Book, layout: Layout) -> Plan {
  moves = List.filled_by(layout.movers.size, i => Move {
    command: book.commands[layout.movers[i]],
    to: Pair { main: book.slots[layout.spots[i].main], backup: book.slots[layout.spots[i].backup] },
  })

  Plan { for_room: moves[0], others: moves[1..].sorted_by(move => move.command.id) }
}

// By command, for those that the search can reach.
type Chart = Map<Int, List<Option>>

// In `layout`, the last few movers may be waiting for their spots.
type Search { layout: Layout, steps_left: Int, most_movers: Int = 1, best: (Cost, Layout)? = none }

fn search(book: Book, needy: Int, steps: Int) -> Layout? {
  holdings = Holdings(book, needy)
  var state = Search { layout: Layout { movers: [needy] }, steps_left: steps }, chart = Chart()
  state.list(edit chart, book, holdings, needy)
  for moved in 1..=most_moved {
    for command in blockers_in(chart) { state.list(edit chart, book, holdings, command) }
    state.most_movers = moved + 1
    state.place_next(chart, Cost {})
    if state.best is some((_, layout)) { return layout }
  }

  none
}

fn blockers_in(chart: Chart) -> Set<Int> {
  var found = Set<Int>()
  for _, options in chart {
    for option in options {
      for blocker in option.blockers { _ = found.add(blocker) }
    }
  }

  found
}

fn Search.spend(edit self, steps: Int) {
  if @steps_left < steps { fail OutOfSteps {} }
  @steps_left -= steps
}

fn Search.list(edit self, edit chart: Chart, book: Book, holdings: Holdings, command: Int) {
  if chart.has(command) { return }
  ticks = book.commands[command].request.in_view.size
  @spend(steps_to_list * ticks * ticks / 2)
  chart[command] = holdings.options(book, command)
}

fn Search.place_next(edit self, chart: Chart, cost: Cost) fails OutOfSteps {
  (placed, known) = (@layout.spots.size, @layout.movers.size)
  if placed == known {
    @best = (cost, @layout)
    return
  }

  for option in chart.get(@layout.movers[placed]) else panic("every mover is listed") {
    @spend(1)
    total = cost.plus(option.cost)
    if @best is some((best, _)) and best <= total { break }
    if not @allows(option) { continue }
    for blocker in option.blockers {
      if not @layout.movers.has(blocker) { @layout.movers.push(blocker) }
    }

    @layout.spots.push(option.spot)

    // allow(may-not-terminate): each call places one more of at most four commands.
    @place_next(chart, total)
    @layout.spots.truncate(placed)
    @layout.movers.truncate(known)
  }
}

fn Search.allows(self, option: Option) -> Bool {
  displaced = option.blockers.count(blocker => not @layout.movers.has(blocker))
  @layout.movers.size + displaced <= @most_movers
    and @layout.spots.all(spot => option.spot.fits_beside(spot))
}
