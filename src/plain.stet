// The plain version, which runs one encounter at a time and defines what every result should be.

import ./contact { Zone, is_inside_at }
import ./encounter { Encounter }
import ./outcome { Impact, Outcome, Run, max_gap }
import ./rule { Command, Controller }
import ./sensor { Link, Reading }
import ./setup { Setup }
import ./units { Deceleration, MeasuredLength, MeasuredSpeed, Time }
import ./units { loss_per_tick, micrometers, micrometers_per_tick, ticks }
import ./world { World }

pub fn simulate(setup: Setup, encounter: Encounter) -> Run {
  var simulation = Simulation.new(setup, encounter)
  loop {
    _ = simulation.control(setup)
    if simulation.advance(setup) is some(outcome) { return simulation.run(outcome) }
  }
}

// The state as a tick begins, and what the rule and the brakes do in that tick.
pub data Frame {
  time: Time,
  gap: MeasuredLength,
  offset: MeasuredLength,
  car_speed: MeasuredSpeed,
  target_speed: MeasuredSpeed,
  // If a reading arrives in this tick, when it was taken.
  reading_from: Time?,
  command: Command,
  // What the brakes deliver, after their lag, their jerk and the road's grip.
  deceleration: Deceleration,
}

// There's a frame for each tick from 0 to the run's duration, so the last shows how the run ended.
pub data Timeline { run: Run, frames: List<Frame> }

pub fn timeline(setup: Setup, encounter: Encounter) -> Timeline {
  var simulation = Simulation.new(setup, encounter), frames = List<Frame>()
  var ending: Run? = none
  loop {
    arrival = simulation.control(setup)
    frames.push(simulation.frame(arrival))
    if ending is some(run) { return Timeline { run, frames } }
    ending = simulation.advance(setup).map(outcome => simulation.run(outcome))
  }
}

type Simulation {
  encounter: Encounter,
  zone: Zone,
  world: World,
  tick: Int = 0,
  link: Link,
  controller: Controller,
  command: Command = Command {},
  // The demands that haven't reached the brakes yet, oldest first.
  demands: Deque<Deceleration>,
  // The speed that the brakes take off in a tick.
  braking: Int = 0,
  // For how many ticks in a row the target has been harmless, with the rule and brakes idle.
  quiet_ticks: Int = 0,
  warned_at: Time? = none,
  braked_at: Time? = none,
  peak_loss: Int = 0,
  least_gap: Int? = none,
}

fn Simulation.new(setup: Setup, encounter: Encounter) -> Simulation {
  var demands = Deque<Deceleration>()
  for _ in 0..ticks(setup.brakes.lag) { demands.push_back(0) }
  var simulation = Simulation {
    encounter,
    zone: encounter.zone(setup.car),
    world: World.new(encounter),
    link: Link.new(),
    controller: Controller.new(),
    demands,
  }

  simulation.measure_gap()
  simulation
}

// The first half of a tick runs the sensor, the rule and the brakes. Returns the reading that
// arrived.
fn Simulation.control(edit self, setup: Setup) -> Reading? {
  // A reading is stamped with the tick that it shows, and the rule gets it a whole delay later.
  claim before Link.send(_, reading) { reading.taken_at == old @tick }
  claim before Controller.decide(_, _, _, given) {
    if given is some(reading) { reading.taken_at + setup.sensor.delay.units <= old @tick }
  }

  if setup.sensor.measure(@world, @zone, @encounter.hidden, @tick) is some(taken) {
    @link.send(taken)
  }

  arrival = @link.receive(setup.sensor.delay, @tick)
  @command = @controller.decide(setup.rule, @tick, arrival)

  @demands.push_back(@command.deceleration)
  demand = @demands.pop_front() else panic("a demand was just added")
  wanted = loss_per_tick(min(demand, @encounter.grip))
  @braking = wanted.clamp(@braking - setup.brakes.jerk, @braking + setup.brakes.jerk)
  arrival
}

// The second half moves the world. Returns the outcome, if there now is one.
fn Simulation.advance(edit self, setup: Setup) -> Outcome? {
  // A touch at any instant of the tick ends the run in contact.
  claim every part: Int, whole: Int {
    if 0 <= part <= whole
        and whole > 0
        and is_inside_at(@zone, old @world.place, @world.place, part, whole) {
      result is some(:contact(_))
    }
  }

  claim if result is some(:stopped | :clear) { @world.is_harmless(@encounter, @zone, 0) }

  before = @world
  @world = before.after(@encounter, @tick, @braking)
  @measure_braking(before)
  @measure_gap()
  @tick += 1

  if @zone.is_touched(before.place, @world.place) { return :contact(impact(before, @world)) }
  if @world.car_speed == 0 and @world.is_harmless(@encounter, @zone, 0) { return :stopped }

  // A reading that's still on its way can start a hard stop, so the run waits for those.
  is_idle = @command.is_idle() and @braking == 0
  is_quiet = is_idle and @world.is_harmless(@encounter, @zone, micrometers(setup.rule.margin))
  @quiet_ticks = if is_quiet { @quiet_ticks + 1 } else { 0 }
  if @quiet_ticks > setup.settling_ticks() { return :clear }

  if @tick >= ticks(setup.time_limit) or @world.place.gap.abs() > max_gap {
    :undecided
  } else {
    none
  }
}

fn impact(before: World, after: World) -> Impact {
  Impact {
    car_speed: MeasuredSpeed.units(before.car_speed),
    closing_speed: MeasuredSpeed.units(before.closing_speed()),
    side_speed: MeasuredSpeed.units(after.drift),
  }
}

fn Simulation.measure_braking(edit self, before: World) {
  if @command.is_warning and @warned_at is none { @warned_at = Time.units(@tick) }
  if @command.deceleration > 0 and @braked_at is none { @braked_at = Time.units(@tick) }
  @peak_loss = max(@peak_loss, before.car_speed - @world.car_speed)
}

fn Simulation.measure_gap(edit self) {
  gap = @world.place.gap
  if gap >= 0 and @world.place.offset.abs() <= @zone.reach {
    @least_gap = min(@least_gap else gap, gap)
  }
}

fn Simulation.run(self, outcome: Outcome) -> Run {
  Run {
    outcome,
    duration: Time.units(@tick),
    warned_at: @warned_at,
    braked_at: @braked_at,
    peak_deceleration: Deceleration.units(@peak_loss),
    least_gap: @least_gap.map(gap => MeasuredLength.units(gap)),
  }
}

fn Simulation.frame(self, arrival: Reading?) -> Frame {
  Frame {
    time: Time.units(@tick),
    gap: MeasuredLength.units(@world.place.gap),
    offset: MeasuredLength.units(@world.place.offset),
    car_speed: MeasuredSpeed.units(@world.car_speed),
    target_speed: MeasuredSpeed.units(@world.target_speed),
    reading_from: arrival.map(reading => Time.units(reading.taken_at)),
    command: @command,
    deceleration: Deceleration.units(@braking),
  }
}
