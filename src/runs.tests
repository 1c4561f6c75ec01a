// Generated mornings, in which time passes, stations fail and recover, and commands are entered,
// moved, edited, released, withdrawn, sent and given room. Each step goes to the real mutations and
// to model.tests, which have to agree on whether it's accepted, and on what everyone is then shown.
import calls { Edit, Seen }
import random { Rng }
import time
import server/backend { Tx, fake_user }
import server/saved_state
import ../share/advice
import ../share/book { Book }
import ../share/command { Command, Request, Version }
import ../share/down_since { Since }
import ../share/examples { book_of, minute, waiting }
import ../share/maybe_sent
import ../share/notice { Change }
import ../share/pair { Pair }
import ../share/plan { Plan }
import ../share/planner
import ../share/slot { Slot }
import ../share/standing
import ./board
import ./commands { Details }
import ./model { Model, fits_request }
import ./notices
import ./outages
import ./reservations { Choice }
import ./roles { Role }
import ./room
import ./sending { Via }
import ./slots
import ./state { State }

const station_ids: List<Text> = ["a", "b", "c", "d"]

// Some of these touch, some overlap and some start together. Ties are in the order of their ids, as
// they are in a book.
const slot_ids: List<Text> = [
  "a 10", "b 10", "c 15", "a 20", "d 20", "b 25", "c 30", "a 35", "d 35", "b 40", "c 40", "a 50",
  "d 50", "b 55", "c 60", "d 70", "a 75", "b 80",
]

table Step     | weight: F64 {
  enter        | 4.0
  reserve      | 5.0
  edit_ticks   | 1.0
  release      | 0.7
  withdraw     | 0.3
  send         | 3.0
  wait         | 4.0
  mark_down    | 1.6
  change_since | 3.0
  mark_up      | 3.0
  remove_slot  | 0.3
  acknowledge  | 1.0
}

type Run { db: State, model: Model, rng: Rng, tick_chance: F64 = 0.8 }

fn Run.new(seed: u32) -> Run {
  book = book_of([waiting(0, slot_ids)])
  var db = State {}
  for station in book.stations { db.stations.put(station.id, station) }
  for slot in book.slots { db.slots.put(slot.id, slot) }
  Run { db, model: Model { now: minute(0), slots: book.slots }, rng: random.new(seed) }
}

fn Run.one_of<T: Copy>(edit self, items: [T]) -> T { items[@rng.below(items.size)] }

// Makes a change as the store would, and expects it to be accepted just when the model allows it.
// Every command is Ann's. A test can't make a coordinator's `User`, so Cora's calls borrow Ann's.
fn Run.attempt<E>(
  edit self,
  is_allowed: Bool,
  change: fn(edit State, edit Tx) fails E,
  role: Role = :coordinator,
  by_id: Str = "ann",
) -> Bool {
  var after = copy @db, tx = saved_state.fake_tx(by_id, @model.now, role.rank())
  change(edit after, edit tx) catch _ {
    expect not is_allowed
    return false
  }

  expect is_allowed
  saved_state.run_rules(@db, after, edit tx)
  expect tx.broken_rule is none
  @db = after
  true
}

fn Run.take_step(edit self, step: Step) {
  match step {
    :enter => @enter()
    :wait => @model.now += @one_of([1m, 4m, 5m, 5m, 10m])
    :mark_down => @mark_down(@one_of(station_ids))
    :change_since => @change_since(@one_of(station_ids), @some_start())
    :mark_up => @mark_up(@one_of(station_ids), fast_by: @one_of([0m, 0m, 0m, 7m, 25m]))
    :remove_slot => @remove_slot(@one_of(copy @model.slots))
    _ if @model.commands.is_empty() => {}
    :reserve => @reserve(@rng.below(@model.commands.size))
    :edit_ticks => @edit_ticks(@rng.below(@model.commands.size))
    :release => @release(@rng.below(@model.commands.size))
    :acknowledge => @acknowledge(@rng.below(@model.commands.size))
    :withdraw => @withdraw(@rng.below(@model.commands.size))
    :send => @send(@rng.below(@model.commands.size), @one_of([Via.main, :backup, :backup]))
  }
}

// ## The steps

fn Run.some_request(edit self) -> Request {
  var in_view = List<Text>()
  for slot in @model.slots {
    if @rng.chance(@tick_chance) { in_view.push(slot.id) }
  }

  Request { satellite: "SAT", deadline: minute(@one_of([50, 69, 70, 90, 90, 90])), in_view }
}

fn form_for(request: Request) -> Details {
  Request { satellite, deadline, in_view } = request
  Details { satellite, date: time.date(deadline), clock: time.time_of_day(deadline), in_view }
}

// A direct call may repeat some of its ticks, which makes no difference.
fn Run.some_form_for(edit self, request: Request) -> Details {
  var form = form_for(request)
  if @rng.chance(0.2) {
    form.in_view += @rng.sample(request.in_view, request.in_view.size / 2)
  }

  form
}

fn seen(command: Command) -> Seen<Version> { Seen.of(command.version()) }
fn is_unsent(command: Command) -> Bool { command.stage is not :sent(_) }

// Usually a pair that's on offer. Otherwise it's any two slots, as an old screen might ask for.
fn Run.some_slots(edit self, command: Command) -> (Slot, Slot) {
  offers = @model.offers(command)
  if offers.is_empty() or @rng.chance(0.3) {
    two = @rng.sample(@model.slots, 2).sorted_by(slot => slot.starts)
    return (two[0], two[1])
  }

  pair = if @rng.chance(0.5) { offers[0] } else { @one_of(offers) }
  (pair.main, pair.backup)
}

fn Run.someone(edit self) -> Text {
  if @rng.chance(0.5) { "ann" } else { "cora" }
}

// What the page would ask about. An old screen may leave a slot out, or name one needlessly.
fn Run.some_question(edit self, command: Command) -> List<Text> {
  pair = command.pair() else return []
  if @rng.chance(0.6) {
    return maybe_sent.slots(@book(), command).map(slot => slot.id)
  }

  @rng.sample([copy pair.main.id, copy pair.backup.id], @rng.below(3))
}

// The model can't guess a change's id, so it takes that from the saved row.
fn Run.set_slots(edit self, id: Int, slots: Pair?, by_id: Str, room_for: Int? = none) {
  change_id = @db.commands.get(id)?.notice?.latest.id else ""
  @model.set_slots(id, slots, Change { id: change_id, by_id, at: @model.now, room_for })
}

fn Run.enter(edit self) {
  command = Command { id: @db.last_command_id + 1, operator_id: "ann", request: @some_request() }
  (main, backup) = @some_slots(command)
  choice = Choice { main_id: main.id, backup_id: backup.id }
  form = @some_form_for(command.request)
  if @attempt(@model.may_reserve(command, main, backup), (db, tx) => {
    _ = commands.add(fake_user("ann"), edit db, edit tx, choice, form)
  }) {
    @model.commands.push(Command { ..command, stage: :reserved(Pair { main, backup }) })
    @expect_covered(command.id)
  }
}

fn Run.reserve(edit self, at: Int) {
  command = copy @model.commands[at]
  (main, backup) = @some_slots(command)
  choice = Choice { main_id: main.id, backup_id: backup.id }
  (by_id, asked) = (@someone(), @some_question(command))
  if @attempt(
    is_unsent(command)
      and @model.may_reserve(command, main, backup)
      and @model.was_asked(command, asked),
    (db, tx) => reservations.reserve(
      fake_user("ann"),
      edit db,
      edit tx,
      seen(command),
      choice,
      asked_about: asked,
    ),
    by_id: by_id,
  ) {
    @set_slots(command.id, Pair { main, backup }, by_id)
    @expect_covered(command.id)
  }
}

fn Run.edit_ticks(edit self, at: Int) {
  (command, request) = (copy @model.commands[at], @some_request())
  is_allowed = @model.now < request.deadline and match command.stage {
    :waiting => true
    :reserved(pair) => fits_request(request, pair.main) and fits_request(request, pair.backup)
    :sent(_) => false
  }

  change = Edit.of(form_for(command.request), @some_form_for(request))
  if @attempt(is_allowed, (db, tx) => {
    _ = commands.update(fake_user("ann"), edit db, edit tx, command.id, change)
  }) {
    @model.commands[at].request = request
  }
}

fn Run.release(edit self, at: Int) {
  (command, by_id) = (copy @model.commands[at], @someone())
  asked = @some_question(command)
  if @attempt(
    is_unsent(command) and @model.was_asked(command, asked),
    (db, tx) => reservations.release(
      fake_user("ann"),
      edit db,
      edit tx,
      seen(command),
      asked_about: asked,
    ),
    by_id: by_id,
  ) {
    @set_slots(command.id, none, by_id)
  }
}

fn Run.acknowledge(edit self, at: Int) {
  command = copy @model.commands[at]
  change_id = Seen.of(Text(command.notice?.latest.id else ""))
  if @attempt(
    command.notice is not none,
    (db, _) => notices.acknowledge(fake_user("ann"), edit db, command.id, change_id),
  ) {
    @model.commands[at].notice = none
  }
}

fn Run.withdraw(edit self, at: Int) {
  command = copy @model.commands[at]
  if @attempt(
    is_unsent(command),
    (db, _) => commands.withdraw(fake_user("ann"), edit db, seen(command)),
  ) {
    @model.commands.remove(at)
  }
}

fn Run.send(edit self, at: Int, via: Via) {
  command = copy @model.commands[at]
  slot = if command.stage is :reserved(pair) {
    some(if via is :main { pair.main } else { pair.backup })
  } else {
    none
  }

  role = @one_of([Role.operator, :coordinator])
  is_allowed = slot is some(used)
    and used.starts <= @model.now
    and (via is :main or @model.line_for(used)[0] == command.id)
    and (role is :coordinator or not @model.was_down_throughout(used))
  if @attempt(
    is_allowed,
    (db, tx) => sending.mark_sent(fake_user("ann"), edit db, edit tx, seen(command), via),
    role: role,
  ) {
    @model.commands[at].stage = :sent(slot else panic("it was allowed"))
    @model.commands[at].notice = none
  }
}

// Usually in the past, and sometimes a minute too late.
fn Run.some_start(edit self) -> Moment { @model.now - @one_of([-1m, 0m, 1m, 5m, 10m, 20m, 45m]) }

fn typed(since: Moment?) -> Since {
  Since { date: since.map(it => time.date(it)), clock: since.map(it => time.time_of_day(it)) }
}

fn Run.mark_down(edit self, id: Text) {
  since = if @rng.chance(0.5) { some(@some_start()) } else { none }
  var next = copy @model
  next.mark_down(id, since else @model.now)
  is_allowed = not @model.is_down(id) and (since is none or next.may_follow(@model, id))
  if @attempt(is_allowed, (db, tx) => outages.begin(edit db, tx.now, id, "", typed(since))) {
    @model = next
  }
}

fn Run.change_since(edit self, id: Text, since: Moment) {
  version = @db.stations.get(id)?.outage_version(@model.now) else panic("no station is removed")
  var next = copy @model
  if next.is_down(id) { next.change_since(id, since) }
  is_allowed = @model.is_down(id) and next.may_follow(@model, id)
  if @attempt(
    is_allowed,
    (db, tx) => outages.correct(edit db, tx.now, id, Seen.of(version), typed(since)),
  ) {
    @model = next
  }
}

// The clock may be fast for this one step.
fn Run.mark_up(edit self, id: Text, fast_by: Duration = 0m) {
  count = Seen.of(@db.stations.get(id)?.outages.size else 0)
  @model.now += fast_by
  if @attempt(@model.is_down(id), (db, tx) => outages.end(edit db, tx.now, id, count)) {
    @model.mark_up(id)
  }

  @model.now -= fast_by
}

fn Run.remove_slot(edit self, slot: Slot) {
  if @attempt(not @model.is_held(slot), (db, _) => slots.remove_if_free(edit db, slot.id)) {
    @model.slots.retain(it => it != slot)
  }
}

// Enters a command without slots, and then gives it some if it can have any.
fn Run.queue(edit self) {
  command = Command { id: @db.last_command_id + 1, operator_id: "ann", request: @some_request() }
  if @attempt(@model.now < command.request.deadline, (db, tx) => {
    _ = commands.add(fake_user("ann"), edit db, edit tx, none, form_for(command.request))
  }) {
    @model.commands.push(command)
    @reserve(@model.commands.size - 1)
  }
}

fn Run.find_plan(self, command: Command) -> Plan? {
  now = saved_state.fake_tx("ann", @model.now).now
  finding = room.find_plan(fake_user("ann"), @db, now, command.id) catch _ {
    expect not @model.needs_room(command)
    return none
  }

  expect @model.needs_room(command)
  :found(found) = finding.outcome else {
    expect finding.outcome is :no_plan and @model.best_rank(command) is none
    return none
  }

  expect @model.may_apply(found) and @model.rank(found) == @model.best_rank(command)
  found
}

fn Run.apply(edit self, shown: Plan) {
  (before, by_id, asked) = (@book(), @someone(), @some_question(shown.for_room.command))
  if @attempt(
    @model.may_apply(shown) and shown.moves().all(move => @model.was_asked(move.command, asked)),
    (db, tx) => room.apply(fake_user("ann"), edit db, edit tx, shown, asked_about: asked),
    by_id: by_id,
  ) {
    for move in shown.moves() {
      @set_slots(move.command.id, move.to, by_id, room_for: shown.for_room.command.id)
    }

    expect_nobody_worse_off(before, @book(), shown)
  }
}

// ## What's expected after each

fn Run.book(self) -> Book {
  board.current(fake_user("bo"), @db, saved_state.fake_tx("bo", @model.now).now)
}

fn Run.expect_covered(self, id: Int) {
  command = @db.commands.get(id) else panic("it was just saved")
  expect standing.of(@book(), command) is :covered
}

fn Run.expect_agreement(self, book: Book) {
  expect book.commands.sorted_by(it => it.id) == @model.commands
  for station in book.stations {
    expect station.is_down(book.now) == @model.is_down(station.id)
  }

  for command in @model.commands {
    contact = @model.contact(command)
    expect standing.contact(book, command) == contact
    expect standing.of(book, command) == @model.standing(command)
    expect @model.was_asked(command, maybe_sent.slots(book, command).map(slot => slot.id))
    (_, order) = advice.about(book, command).cut_text("Send it from ")
    expect order.map(it => it.cut('.').0) == contact.map(slot => book.describe(slot))
    if is_unsent(command) {
      expect planner.pairs(book, command) == @model.offers(command)
    }
  }
}

// These don't ask the model.
fn expect_no_harm(before: Book, after: Book) {
  // A slot is for one command, whether that has been sent in it or is being told to use it.
  in_use = after.commands.filter_map(command => {
    if command.stage is :sent(slot) { some(slot) } else { standing.contact(after, command) }
  })

  expect Set.of(in_use.map(slot => slot.id)).size == in_use.size
  for command in after.commands {
    if not before.commands.has(command) { continue }

    // Nothing that another command does takes away a contact that's under way.
    if standing.contact(before, command) is some(slot) and slot.starts <= before.now {
      expect standing.contact(after, command) == slot
        or after.is_lost(slot)
        or slot.ends <= after.now
    }

    // No outage takes a backup that has begun from the command that has it.
    if before.stations != after.stations
        and command.stage is :reserved(pair)
        and pair.backup.starts <= before.now {
      expect standing.user_of(after, pair.backup.id) == standing.user_of(before, pair.backup.id)
    }

    // And no one step, such as an outage, leaves a covered command with nowhere to go.
    if standing.of(before, command) is :covered and before.now == after.now {
      expect standing.contact(after, command) is not none
    }
  }
}

fn expect_nobody_worse_off(before: Book, after: Book, applied: Plan) {
  for command in before.commands {
    now = after.commands.first_where(it => it.id == command.id) else panic("a plan removes nothing")
    if applied.moves().any(move => move.command.id == command.id) {
      expect standing.of(after, now) is :covered
      continue
    }

    expect now == command
    if standing.contact(before, command) is some(slot) {
      expect standing.contact(after, now) == slot
    }

    if standing.of(before, command) is :covered { expect standing.of(after, now) is :covered }
  }
}

fn Run.take_checked_step(edit self) {
  before = @book()
  @take_step(Step.all[@rng.weighted(Step.all.map(it => it.weight)) else panic("there are steps")])
  after = @book()
  @expect_agreement(after)
  expect_no_harm(before, after)
}

test "the server agrees with the model all morning, and no command comes to harm" (seed: u32) {
  set_time_limit(2m)
  var run = Run(seed)
  for _ in 0..4 { run.take_step(:enter) }
  while run.model.now < minute(95) { run.take_checked_step() }
}

// With few ticks, commands get in each other's way, and the model can try every plan.
test "on a crowded morning, the best plan is found, and is applied just while it's valid" (
  seed: u32,
) {
  set_time_limit(2m)
  var run = Run(seed)
  (run.tick_chance, run.model.now) = (0.3, minute(-15))
  for _ in 0..12 { run.queue() }
  for _ in 0..5 {
    plans = run.model.commands.filter_map(command => run.find_plan(command))
    for _ in 0..run.rng.below(6) { run.take_checked_step() }
    for shown in plans { run.apply(shown) }
    run.expect_agreement(run.book())
  }
}
