// The whole simulation in its most direct form, with no thought for speed. Every tick asks every
// question again, and queues a demand. The plain version is tested against it.

import ./contact { Place, skin }
import ./encounter { Encounter }
import ./outcome { Impact, Outcome, Run, max_gap }
import ./plain { Frame, Timeline }
import ./rule { Command, Rule, max_lookahead }
import ./setup { Setup }
import ./units { Deceleration, MeasuredLength, MeasuredSpeed, Time, Window }
import ./units { loss_per_tick, micrometers, micrometers_per_tick, ticks }

pub fn simulate(setup: Setup, encounter: Encounter) -> Run {
  var model = Model.new(setup, encounter)
  loop {
    _ = model.control(setup)
    if model.advance(setup) is some(outcome) { return model.run(setup, outcome) }
  }
}

pub fn timeline(setup: Setup, encounter: Encounter) -> Timeline {
  var model = Model.new(setup, encounter), frames = List<Frame>(), ending: Run? = none
  loop {
    arrival = model.control(setup)
    frames.push(Frame {
      time: Time.units(model.now.tick),
      gap: MeasuredLength.units(model.now.gap),
      offset: MeasuredLength.units(model.now.offset),
      car_speed: MeasuredSpeed.units(model.now.car_speed),
      target_speed: MeasuredSpeed.units(model.now.target_speed),
      reading_from: arrival.map(reading => Time.units(reading.tick)),
      command: model.command,
      deceleration: Deceleration.units(model.braking),
    })

    if ending is some(run) { return Timeline { run, frames } }
    ending = model.advance(setup).map(outcome => model.run(setup, outcome))
  }
}

// The world as a tick begins. A reading is a copy of it. `gap` is half of `twice_gap`, which is
// exact, rounded down.
data State {
  tick: Int,
  gap: Int,
  twice_gap: Int,
  offset: Int,
  car_speed: Int,
  target_speed: Int,
  drift: Int,
}

fn State.closing_speed(self) -> Int { @car_speed - @target_speed }
fn State.place(self) -> Place { Place { gap: @gap, offset: @offset } }

data Track { latest: State, arrived_at: Int, reading_count: Int }

type Danger = threat(Int) | leaving | harmless

type Model {
  encounter: Encounter,
  length: Int,
  reach: Int,
  now: State,
  in_flight: Deque<State>,
  track: Track? = none,
  command: Command = Command {},
  hold_left: Int = 0,
  demands: Deque<Deceleration>,
  braking: Int = 0,
  quiet_ticks: Int = 0,
  warned_at: Time? = none,
  braked_at: Time? = none,
  peak_loss: Int = 0,
  least_gap: Int? = none,
}

fn Model.new(setup: Setup, encounter: Encounter) -> Model {
  var demands = Deque<Deceleration>()
  for _ in 0..ticks(setup.brakes.lag) { demands.push_back(0) }
  zone = encounter.zone(setup.car)
  now = State {
    tick: 0,
    gap: micrometers(encounter.gap),
    twice_gap: 2 * micrometers(encounter.gap),
    offset: micrometers(encounter.offset),
    car_speed: micrometers_per_tick(encounter.car_speed),
    target_speed: micrometers_per_tick(encounter.target_speed),
    drift: sideways_move(encounter, micrometers(encounter.offset), 0),
  }

  var model = Model {
    encounter,
    length: zone.length,
    reach: zone.reach,
    now,
    in_flight: Deque(),
    demands,
  }

  model.measure_gap()
  model
}

fn covers(window: Window, tick: Int) -> Bool {
  ticks(window.start) <= tick < ticks(window.start) + ticks(window.duration)
}

fn Model.control(edit self, setup: Setup) -> State? {
  tick = @now.tick
  is_seen = (tick - ticks(setup.sensor.phase)) % ticks(setup.sensor.period) == 0
    and not setup.sensor.dropouts.any(dropout => covers(dropout, tick))
    and not covers(@encounter.hidden, tick)
    and 0 <= @now.gap <= micrometers(setup.sensor.range)
  if is_seen { @in_flight.push_back(@now) }

  has_arrival =
    @in_flight.first() is some(oldest) and oldest.tick + ticks(setup.sensor.delay) <= tick
  arrival = if has_arrival { @in_flight.pop_front() } else { none }
  if arrival is some(latest) {
    @track = Track { latest, arrived_at: tick, reading_count: (@track?.reading_count else 0) + 1 }
  } else if @track is some(track) and tick - track.arrived_at > ticks(setup.rule.memory) {
    @track = none
  }

  @decide(setup.rule)
  @demands.push_back(@command.deceleration)
  demand = @demands.pop_front() else panic("a demand was just added")
  wanted = loss_per_tick(min(demand, @encounter.grip))
  @braking = wanted.clamp(@braking - setup.brakes.jerk, @braking + setup.brakes.jerk)
  arrival
}

fn Model.decide(edit self, rule: Rule) {
  match @assess(rule) {
    :threat(time_to_contact) => {
      @hold_left = ticks(rule.hold)
      for stage in rule.stages {
        if time_to_contact > ticks(stage.time_to_contact) { continue }
        match stage.action {
          :warn => @command.is_warning = true
          :brake(deceleration) => @command.deceleration = max(@command.deceleration, deceleration)
        }
      }
    }
    :leaving => @hold_left = ticks(rule.hold)
    :harmless if @hold_left > 0 => @hold_left -= 1
    :harmless => @command = Command {}
  }
}

fn Model.assess(self, rule: Rule) -> Danger {
  Track { latest, reading_count, .. } = @track else return :harmless
  if reading_count < rule.confirmations or latest.closing_speed() <= 0 { return :harmless }
  age = if rule.extrapolates { @now.tick - latest.tick } else { 0 }
  gap = latest.gap - latest.closing_speed() * age
  if gap < -@length { return :harmless }

  time_to_contact = min(max(gap, 0).ceil_div(latest.closing_speed()), max_lookahead)
  offset_now = latest.offset + latest.drift * age
  offset_then = offset_now + latest.drift * time_to_contact
  path = @reach + micrometers(rule.margin)
  if offset_then.abs() <= path { return :threat(time_to_contact) }
  if offset_now.abs() <= path { :leaving } else { :harmless }
}

fn sideways_move(encounter: Encounter, offset: Int, tick: Int) -> Int {
  if tick < ticks(encounter.shift.start) { return 0 }
  speed = micrometers_per_tick(encounter.shift.speed)
  (micrometers(encounter.shift.to) - offset).clamp(-speed, speed)
}

fn State.after(self, encounter: Encounter, braking: Int) -> State {
  car_speed = max(@car_speed - braking, 0)
  slowing = encounter.slowing
  loss = if @tick >= ticks(slowing.start) { loss_per_tick(slowing.deceleration) } else { 0 }
  target_speed = max(@target_speed - loss, micrometers_per_tick(encounter.final_speed()))
  twice_gap = @twice_gap - (@closing_speed() + car_speed - target_speed)
  gap = twice_gap.floor_div(2)
  drift = sideways_move(encounter, @offset, @tick)
  State { tick: @tick + 1, gap, twice_gap, offset: @offset + drift, car_speed, target_speed, drift }
}

fn Model.advance(edit self, setup: Setup) -> Outcome? {
  before = @now
  @now = before.after(@encounter, @braking)
  if @command.is_warning and @warned_at is none { @warned_at = Time.units(before.tick) }
  if @command.deceleration > 0 and @braked_at is none { @braked_at = Time.units(before.tick) }
  @peak_loss = max(@peak_loss, before.car_speed - @now.car_speed)
  @measure_gap()

  side_speed = micrometers_per_tick(@encounter.shift.speed)
  if @encounter.zone(setup.car).is_touched(before.place(), @now.place(), side_speed) {
    return :contact(Impact {
      car_speed: MeasuredSpeed.units(before.car_speed),
      closing_speed: MeasuredSpeed.units(before.closing_speed()),
      side_speed: MeasuredSpeed.units(@now.drift.sign() * side_speed),
    })
  }

  if @now.car_speed == 0 and @is_harmless(0) { return :stopped }
  is_quiet =
    @command == Command {} and @braking == 0 and @is_harmless(micrometers(setup.rule.margin))
  @quiet_ticks = if is_quiet { @quiet_ticks + 1 } else { 0 }
  if @quiet_ticks > setup.settling_ticks() { return :clear }
  if @is_out_of_bounds(setup) { :undecided } else { none }
}

fn Model.is_out_of_bounds(self, setup: Setup) -> Bool {
  @now.tick >= ticks(setup.time_limit) or @now.gap.abs() > max_gap
}

fn Model.is_harmless(self, margin: Int) -> Bool {
  final_offset = micrometers(@encounter.final_offset())
  reach = @reach + margin
  (@now.gap > skin and @now.car_speed <= micrometers_per_tick(@encounter.final_speed()))
    or (@now.gap < -@length - skin and @now.car_speed >= @now.target_speed)
    or (reach < @now.offset <= final_offset and @now.drift >= 0)
    or (final_offset <= @now.offset < -reach and @now.drift <= 0)
}

fn Model.measure_gap(edit self) {
  if @now.gap >= 0 and @now.offset.abs() <= @reach {
    @least_gap = min(@least_gap else @now.gap, @now.gap)
  }
}

// The least gap if the run went on for as long as it may, with the car keeping its speed.
fn Model.least_gap_in_full(self, setup: Setup) -> Int? {
  var model = copy self
  while not model.is_out_of_bounds(setup) {
    model.now = model.now.after(@encounter, 0)
    model.measure_gap()
  }

  model.least_gap
}

fn Model.run(self, setup: Setup, outcome: Outcome) -> Run {
  least_gap = if outcome is :stopped | :clear { @least_gap_in_full(setup) } else { @least_gap }
  Run {
    outcome,
    duration: Time.units(@now.tick),
    warned_at: @warned_at,
    braked_at: @braked_at,
    peak_deceleration: Deceleration.units(@peak_loss),
    least_gap: least_gap.map(gap => MeasuredLength.units(gap)),
  }
}
