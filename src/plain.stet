// The plain version, which runs one encounter at a time and defines what every result should be.
//
// It confirms the vector version's boundaries, so it shares no code with the leaps. It moves the
// world one tick at a time, and gives the rule every reading.

part proofs/plain

import ./contact { Coordinate, Extent, Place, Zone, is_inside_at, skin, starting_drift }
import ./dropouts { Dropouts }
import ./encounter { Encounter }
import ./outcome { Impact, Outcome, Run, max_gap }
import ./rule { Command, Controller }
import ./scene as scenes { Scene, State }
import ./sensor { Reading, Scanner }
import ./setup { Setup }
import ./units { Deceleration, Loss, MeasuredLength, MeasuredSpeed, Move, Tick, Time, Wait }
import ./units { loss_per_tick, micrometers, never_tick, ticks }
import ./world { Course, World, closed_between }

pub fn simulate(setup: Setup, encounter: Encounter) -> Run {
  // A pass has no touch at any instant, and none is to come.
  claim Scene.of(encounter, setup.car).bears_out(result)

  // The rule gets readings in just one place, whose claims say what they show and when.
  claim never uses Controller.decide except [Simulation.consult_rule]

  dropouts = Dropouts.new(setup.sensor.dropouts, setup.time_limit)
  simulate_with(setup.without_dropouts(), dropouts, encounter)
}

// The sensor has these dropouts, and the setup's own aren't read. Callers leave those out, so that
// a proof can see when two calls have equal arguments.
pub fn simulate_with(setup: Setup, dropouts: Dropouts, encounter: Encounter) -> Run {
  claim Scene.of(encounter, setup.car).bears_out(result)

  var simulation = Simulation.new(setup, dropouts, encounter)
  loop {
    // Every tick so far has been the true one, and none has held a touch.
    invariant simulation.is_on_track() and simulation.is_untouched()

    _ = simulation.sense(setup)
    simulation.obey()
    if simulation.braking == simulation.wanted {
      simulation.cruise(setup)
      simulation.obey()
    }

    if simulation.advance() is some(outcome) { return simulation.run(outcome) }
  }
}

// The state as a tick begins, and what the rule and the brakes do in that tick.
pub data Frame {
  time: Time,
  gap: MeasuredLength,
  offset: MeasuredLength,
  car_speed: MeasuredSpeed,
  target_speed: MeasuredSpeed,
  // If a reading arrives in this tick, when it was taken.
  reading_from: Time?,
  command: Command,
  // What the brakes deliver, after their lag, their jerk and the road's grip.
  deceleration: Deceleration,
}

// There's a frame for each tick from 0 to the run's duration, so the last shows how the run ended.
pub data Timeline { run: Run, frames: List<Frame> }

pub fn timeline(setup: Setup, encounter: Encounter) -> Timeline {
  claim Scene.of(encounter, setup.car).bears_out(result.run)
  claim never uses Controller.decide except [Simulation.consult_rule]

  dropouts = Dropouts.new(setup.sensor.dropouts, setup.time_limit)
  var simulation = Simulation.new(setup, dropouts, encounter), frames = List<Frame>()
  var in_flight = Deque<Time>(), ending: Run? = none
  loop {
    invariant if ending is some(run) {
      simulation.scene.bears_out(run)
    } else {
      simulation.is_untouched()
    }

    now = Time.units(simulation.tick)
    if simulation.sense(setup) { in_flight.push_back(now) }
    has_arrival = in_flight.first() is some(oldest) and oldest + setup.sensor.delay == now
    simulation.obey()
    frames.push(simulation.frame(if has_arrival { in_flight.pop_front() } else { none }))
    if ending is some(run) { return Timeline { run, frames } }
    if simulation.advance() is some(outcome) { ending = simulation.run(outcome) }
  }
}

// A change of command, and the tick in which the rule makes it.
data Order { due_at: Int, command: Command }

// A change in what the brakes are to deliver, and when it reaches them.
data Demand { due_at: Int, braking: Loss }

// Larger than any gap.
const no_gap = 1 << 40

type Simulation {
  course: Course,
  zone: Zone,
  margin: Extent,
  grip: Deceleration,
  lag: Wait,
  jerk: Loss,
  settling_ticks: Tick,
  time_limit: Tick,
  world: World,
  tick: Tick = 0,
  scanner: Scanner,
  controller: Controller,
  // The orders and demands that aren't due yet, oldest first, and when the next of either is.
  orders: Deque<Order>,
  demands: Deque<Demand>,
  next_change: Size = never_tick,
  command: Command = Command {},
  // What the brakes are heading for, and the speed that they took off in the last tick.
  wanted: Loss = 0,
  braking: Loss = 0,
  // For how many ticks in a row the target has been harmless, with the rule and brakes idle.
  quiet_ticks: Int = 0,
  warned_at: Int = never_tick,
  braked_at: Int = never_tick,
  peak_loss: Int = 0,
  least_gap: Int = no_gap,
  // The encounter, and the speed that the car has lost in each tick so far.
  scene: ProofOnly<Scene>,
  brakings: ProofOnly<List<Int>> = proof_only([]),
}

// Whether the world is where the car's braking so far really leads.
spec fn Simulation.is_on_track(self) -> Bool {
  describes(@scene, @course, @zone)
    and @state() == @scene.state_after(@brakings)
    and @scene.is_possible(@state())
}

spec fn Simulation.is_untouched(self) -> Bool { @scene.is_safe(@brakings, @peak_loss) }

// Whether the rule knows of no reading that's yet to be taken, and its next review follows the
// latest one's arrival.
spec fn Simulation.is_in_order(self, setup: Setup) -> Bool {
  @controller.informed_at <= min(@brakings.size + setup.sensor.delay.units, @controller.review_at)
}

spec fn Simulation.state(self) -> State { state_of(@world, @tick) }

inline fn Simulation.new(setup: Setup, dropouts: Dropouts, encounter: Encounter) -> Simulation {
  claim result.scene == Scene.of(encounter, setup.car)
  claim result.is_on_track() and result.is_untouched() and result.is_in_order(setup)

  var simulation = Simulation {
    course: Course.new(encounter),
    zone: encounter.zone(setup.car),
    margin: micrometers(setup.rule.margin),
    grip: encounter.grip,
    lag: ticks(setup.brakes.lag),
    jerk: setup.brakes.jerk,
    settling_ticks: setup.settling_ticks(),
    time_limit: ticks(setup.time_limit),
    world: World.new(encounter),
    scanner: Scanner.new(setup.sensor, dropouts, encounter.hidden),
    controller: Controller.new(setup.rule),
    orders: Deque(),
    demands: Deque(),
    scene: proof_only(Scene.of(encounter, setup.car)),
  }

  simulation.measure_gap()
  simulation
}

// Takes this tick's reading, if one is due, and returns whether it showed the target.
inline fn Simulation.sense(edit self, setup: Setup) -> Bool {
  proved require @is_on_track() and @is_in_order(setup)
  claim @is_in_order(setup)
  claim @command == old @command and @wanted == old @wanted

  // A reading is stamped with the tick that it shows.
  claim before Simulation.consult_rule(_, _, taken) {
    if taken is some(reading) { reading.taken_at == old @tick }
  }

  if @tick < @scanner.due_at { return false }
  taken = @scanner.measure(@world, @zone, @tick)
  @consult_rule(setup, taken)
  taken is not none
}

// Runs the rule in the tick that this reading arrives in, and on up to the next reading's. Those
// ticks are ahead of the world's, so what the rule decides is queued until the world gets there.
inline fn Simulation.consult_rule(edit self, setup: Setup, taken: Reading?) {
  proved require @scene.is_valid() and @is_in_order(setup)
  claim @is_in_order(setup)

  // Wherever a reading was taken, it shows the run as it really is at the tick on its stamp.
  proved require if taken is some(reading) { shows(reading, @scene, @scene.state_after(@brakings)) }

  // The rule is given no other reading, and what it decides has no effect yet.
  claim before Controller.decide(_, _, _, given) { given is none or given == taken }
  claim @command == old @command and @wanted == old @wanted and @braking == old @braking

  // The rule gets a reading a whole delay after it was taken, and no later.
  claim before Controller.decide(_, _, tick, given) {
    if given is some(reading) { reading.taken_at + setup.sensor.delay.units == tick }
  }

  // A change of command is dated with the tick in which the rule made it.
  claim before Simulation.queue_order(_, due_at) {
    last Controller.decide(tick: due_at) returned true
  }

  if taken is some(reading) {
    arrival = reading.taken_at + ticks(setup.sensor.delay)
    if @controller.decide(setup.rule, arrival, reading) { @queue_order(arrival) }
  }

  while @controller.review_at - ticks(setup.sensor.delay) < @scanner.due_at {
    tick = @controller.review_at
    if @controller.decide(setup.rule, tick, none) { @queue_order(tick) }
  }
}

spec fn shows(reading: Reading, scene: Scene, state: State) -> Bool {
  reading.taken_at == state.tick
    and (reading.gap, reading.offset) == (state.gap, state.offset)
    and (reading.closing_speed, reading.drift) == (state.closing_speed(), state.drift)
    and (reading.zone.length, reading.zone.reach) == (scene.length, scene.reach)
}

fn Simulation.queue_order(edit self, due_at: Int) {
  claim @orders.last() == Order { due_at, command: @controller.command }

  @orders.push_back(Order { due_at, command: @controller.command })
  @next_change = min(@next_change, due_at)
}

// Gives this tick its command, and the brakes their demand.
inline fn Simulation.obey(edit self) {
  if @tick >= @next_change { @take_changes() }
}

fn Simulation.take_changes(edit self) {
  // No command comes into force before its date.
  claim @command == old @command
    or ((old @orders).first() is some(order)
      and order.due_at <= @tick
      and @command == order.command)

  // The brakes are only told what the command in force asks for, and follow it after their lag.
  claim every demand in @demands.items() {
    (old @demands).items().has(demand) or demand == @new_demand()
  }

  claim if @wanted != old @wanted {
    demand = (old @demands).first() else @new_demand()
    demand.due_at <= @tick and @wanted == demand.braking
  }

  if @orders.first() is some(order) and order.due_at <= @tick {
    _ = @orders.pop_front()
    @command = order.command
    if @command.is_warning { @warned_at = min(@warned_at, @tick) }
    if @command.deceleration > 0 { @braked_at = min(@braked_at, @tick) }
    braking = loss_per_tick(min(@command.deceleration, @grip))
    @demands.push_back(Demand { due_at: @tick + @lag, braking })
  }

  if @demands.first() is some(demand) and demand.due_at <= @tick {
    _ = @demands.pop_front()
    @wanted = demand.braking
  }

  @next_change =
    min(@orders.first()?.due_at else never_tick, @demands.first()?.due_at else never_tick)
}

spec fn Simulation.new_demand(self) -> Demand {
  Demand { due_at: @tick + @lag, braking: min(@command.deceleration, @grip).units }
}

// What the brakes take off the car's speed in this tick.
inline fn Simulation.next_braking(self) -> Loss {
  @wanted.clamp(@braking - @jerk, @braking + @jerk)
}

// Does what `advance` and `sense` would, more cheaply, for as long as both bodies move steadily and
// no outcome is near. The brakes have to be at their demand.
fn Simulation.cruise(edit self, setup: Setup) {
  proved require @is_on_track() and @is_untouched() and @is_in_order(setup)
  claim @is_on_track() and @is_untouched() and @is_in_order(setup)
  claim @command == old @command and @wanted == old @wanted
  claim @braking == old @braking
  claim @world.car_speed == old @world.car_speed - @braking * (@tick - old @tick)

  // Each call gets its own copy of the loop, and the first has far less to do for a reading.
  if @world.drift == 0 { @cruise_at(setup, 0) } else { @cruise_at(setup, @world.drift) }
}

inline fn Simulation.cruise_at(edit self, setup: Setup, drift: Move) {
  proved require drift == @world.drift
    and @is_on_track()
    and @is_untouched()
    and @is_in_order(setup)
  claim @is_in_order(setup)

  // No tick of a cruise holds a touch, and it ends where those ticks lead.
  claim @is_on_track() and @is_untouched()
  claim @world.car_speed == old @world.car_speed - @braking * (@tick - old @tick)

  World { place, car_speed, target_speed, .. } = @world
  zone = @zone
  (low, high) = @safe_gaps() else return
  is_quiet = @is_quiet()
  start = @tick
  var last: Tick = start + @steady_ticks(is_quiet)

  loss = @course.loss(target_speed, start)
  fall = @braking - loss
  var tick: Tick = start, gap: Coordinate = place.gap, least_gap = gap
  var closing_speed = car_speed - target_speed
  spec begun = @state()
  spec longest = last - start
  spec peak = max(@peak_loss, @braking)
  spec cruise = Cruise { begun, braking: @braking, loss, longest, low, high }

  // The motion really is steady for that long, and the target stays clear of the zone.
  prove is_steady(@scene, cruise)
  proof scenes.safe_under_higher_peak(@scene, @brakings, @peak_loss, peak)
  while tick < last {
    invariant start <= tick <= start + longest and last <= start + longest
    invariant closing_speed == cruise.state(tick - start, gap).closing_speed()
    invariant @scene.state_after(@brakings) == cruise.state(tick - start, gap)
    invariant tick > start or @brakings == old @brakings

    next_gap = gap - closed_between(closing_speed, closing_speed - fall)
    if next_gap < low or next_gap > high { break }
    proof cruise_tick(@scene, cruise, tick - start, gap, next_gap)
    @brakings = proof_only(@brakings + [Int(@braking)])
    (tick, gap, closing_speed) = (tick + 1, next_gap, closing_speed - fall)
    least_gap = min(least_gap, gap)
    if tick < @scanner.due_at { continue }

    offset = place.offset + drift * (tick - start)
    reading = Reading { taken_at: tick, gap, closing_speed, offset, drift, zone }
    @consult_rule(setup, if @scanner.sees(gap, tick) { reading } else { none })
    last = min(last, @next_change)
  }

  count = tick - start
  if count == 0 { return }
  @tick = tick
  @world = World {
    place: Place { gap, offset: place.offset + drift * count },
    car_speed: car_speed - @braking * count,
    target_speed: target_speed - loss * count,
    drift,
  }

  @peak_loss = max(@peak_loss, @braking)
  if gap > 0 and @zone.spans(place.offset) { @least_gap = min(@least_gap, least_gap) }
  @quiet_ticks = if is_quiet { @quiet_ticks + count } else { 0 }
}

// The least and most gap that keep the target ahead of the zone, beside it or behind it, as it is
// now. There are none if it's in the zone, or behind it and gaining.
inline fn Simulation.safe_gaps(self) -> (Coordinate, Coordinate)? {
  rear = -@zone.length - skin
  if @world.place.gap > skin { return (skin + 1, max_gap) }
  if @world.place.gap < rear {
    return if @world.closing_speed() >= 0 { (-max_gap, rear - 1) } else { none }
  }

  if @zone.spans(@world.place.offset) { none } else { (rear, skin) }
}

// For how many ticks the motion is steady, the car keeps moving, the offset stays on its side of
// each edge, and the run can't end by time.
inline fn Simulation.steady_ticks(self, is_quiet: Bool) -> Int {
  proved require @is_on_track()
  claim result >= 0
  claim result == 0 or @braking * result <= @world.car_speed
  claim keeps_course(@scene, @state(), @course.loss(@world.target_speed, @tick), result)
  claim @zone.spans(@world.place.offset) or stays_beside(@scene, @state(), result)

  World { place, car_speed, drift, .. } = @world
  if car_speed == 0 { return 0 }
  var count = min(min(@next_change, @time_limit - 1) - @tick, @course.steady_ticks(@world, @tick))
  if @braking * count >= car_speed { count = (car_speed - 1) / @braking }
  if drift != 0 {
    count = min(count, @zone.ticks_on_same_side(place.offset, drift, @margin))
  }

  if is_quiet { count = min(count, @settling_ticks - @quiet_ticks) }
  max(count, 0)
}

inline fn Simulation.is_quiet(self) -> Bool {
  @braking == 0 and @command.is_idle() and @world.is_harmless(@course, @zone, @margin)
}

// Works the brakes and moves the world, by one tick. Returns the outcome, if there now is one.
inline fn Simulation.advance(edit self) -> Outcome? {
  proved require @is_on_track() and @is_untouched()
  claim @is_on_track()
  claim if result is not some(:contact(_)) { @is_untouched() }
  claim if result is some(:stopped | :clear) { @scene.is_never_hit(@state()) }
  claim if result is some(:stopped) { @world.car_speed == 0 }
  claim @command == old @command and @wanted == old @wanted

  // The car only slows by its brakes, which only move toward the demand that has reached them.
  claim min(old @braking, @wanted) <= @braking <= max(old @braking, @wanted)
  claim @world.car_speed == max(old @world.car_speed - @braking, 0)

  // A touch at any instant of the tick ends the run in contact.
  claim every part: Int, whole: Int {
    if 0 <= part <= whole
        and whole > 0
        and is_inside_at(@zone, old @world.place, @world.place, @course.side_speed, part, whole) {
      result is some(:contact(_))
    }
  }

  claim if result is some(:stopped | :clear) { @world.is_harmless(@course, @zone, 0) }

  before = @world
  @braking = @next_braking()
  @world = before.after(@course, @tick, @braking)
  @peak_loss = max(@peak_loss, before.car_speed - @world.car_speed)
  @measure_gap()
  @tick += 1

  spec lost = before.car_speed - @world.car_speed
  proof full_tick(@scene, @course, @zone, before, @world, old @tick, @braking)
  proof scenes.safe_under_higher_peak(@scene, @brakings, old @peak_loss, @peak_loss)
  @brakings = proof_only(@brakings + [lost])

  if @zone.is_touched(before.place, @world.place, @course.side_speed) {
    return :contact(impact(before, @world, @course))
  }

  if @world.car_speed == 0 and @world.is_harmless(@course, @zone, 0) { return :stopped }

  // A reading that's still on its way can start a hard stop, so the run waits for those.
  @quiet_ticks = if @is_quiet() { @quiet_ticks + 1 } else { 0 }
  if @quiet_ticks > @settling_ticks { return :clear }

  if @tick >= @time_limit or @world.place.gap.abs() > max_gap { :undecided } else { none }
}

inline fn impact(before: World, after: World, course: Course) -> Impact {
  Impact {
    car_speed: MeasuredSpeed.units(before.car_speed),
    closing_speed: MeasuredSpeed.units(before.closing_speed()),
    side_speed: MeasuredSpeed.units(starting_drift(after.drift, course.side_speed)),
  }
}

inline fn Simulation.measure_gap(edit self) {
  gap = @world.place.gap
  if @zone.spans(@world.place.offset) and 0 <= gap < @least_gap { @least_gap = gap }
}

inline fn Simulation.run(self, outcome: Outcome) -> Run {
  // A run only passes if the drive that it really took was safe.
  proved require if outcome is :stopped | :clear {
    @is_on_track() and @is_untouched() and @scene.is_never_hit(@state())
  }

  proved require outcome is not :stopped or @world.car_speed == 0
  claim @scene.bears_out(result)

  // If the target has been ahead and in the path already, a pass has had its least gap.
  least_gap: Int? = if @least_gap != no_gap {
    @least_gap
  } else if outcome is :stopped | :clear {
    @world.gap_on_entry(@course, @zone, @tick, @time_limit)
  } else {
    none
  }

  Run {
    outcome,
    duration: Time.units(@tick),
    warned_at: if @warned_at == never_tick { none } else { Time.units(@warned_at) },
    braked_at: if @braked_at == never_tick { none } else { Time.units(@braked_at) },
    peak_deceleration: Deceleration.units(@peak_loss),
    least_gap: least_gap.map(gap => MeasuredLength.units(gap)),
  }
}

fn Simulation.frame(self, reading_from: Time?) -> Frame {
  Frame {
    time: Time.units(@tick),
    gap: MeasuredLength.units(@world.place.gap),
    offset: MeasuredLength.units(@world.place.offset),
    car_speed: MeasuredSpeed.units(@world.car_speed),
    target_speed: MeasuredSpeed.units(@world.target_speed),
    reading_from,
    command: @command,
    deceleration: Deceleration.units(@next_braking()),
  }
}
