// The braking rule. It's given readings as they arrive, and never the world itself.

import ./contact { Zone }
import ./sensor { Reading, blank_reading }
import ./units { Deceleration, Delay, Dimension, Horizon, micrometers, never_tick, ticks }

pub type Action = warn | brake(Deceleration)

// Starts once a threat's time to contact, its gap over its closing speed, is this long or less.
pub data Stage { time_to_contact: Horizon, action: Action }

pub data Rule {
  // In any order. Of the braking stages that have started, the hardest applies.
  stages: List<Stage>,
  // A target is a threat if the car is closing on it, and it will be this near to the car's path.
  margin: Dimension = 0,
  // How many readings of a new target have to arrive before the rule acts on it.
  confirmations: u16 where it >= 1 = 1,
  // The target is forgotten when no reading has arrived for longer than this.
  memory: Delay = 0.3,
  // How long the stages stay on once the target has left the path, or the car isn't closing on it.
  hold: Delay = 0.3,
  // Whether the last reading is carried forward to the present, at the speeds that it shows.
  extrapolates: Bool = false,
}

// The target's offset is never predicted further ahead than this, which is past every stage.
pub const max_lookahead = 1001

pub data Command { is_warning: Bool = false, deceleration: Deceleration = 0 }

pub fn Command.is_idle(self) -> Bool { not @is_warning and @deceleration == 0 }

type Deadline = Int where -1 <= it <= never_tick

// What the rule remembers from one tick to the next. It has to be asked in each tick in which a
// reading arrives, and in `review_at`. In any other, it would find what it found before.
pub type Controller {
  // The track is the latest reading, and how many more it takes to confirm the target.
  latest: Reading = blank_reading,
  unconfirmed: u16 = 0,
  forgotten_at: Deadline = -1,
  pub readonly command: Command = Command {},
  next_stage: Int where -1 <= it < max_lookahead,
  // When the stages end, if the target stays harmless.
  release_at: Deadline = never_tick,
  pub readonly review_at: Deadline = never_tick,
  // The tick in which the latest reading arrived.
  pub readonly informed_at: ProofOnly<Int> = proof_only(-1),
}

pub inline fn Controller.new(rule: Rule) -> Controller {
  Controller { next_stage: rule.next_stage(Command {}) }
}

// Returns whether the command has changed.
pub inline fn Controller.decide(edit self, rule: Rule, tick: Deadline, arrival: Reading?) -> Bool {
  // The rule remembers what it's given, so it's never asked about a tick before that arrived.
  proved require tick >= @informed_at
  claim @informed_at == if arrival is none { old @informed_at } else { tick }
  claim @review_at >= tick

  if arrival is some(reading) {
    @informed_at = proof_only(tick)

    // A reading that comes just as the track would be forgotten still continues it.
    if tick > @forgotten_at { @unconfirmed = rule.confirmations }
    @forgotten_at = tick + ticks(rule.memory) + 1
    if @unconfirmed == 0 and @is_distant_threat(rule, reading) {
      (@release_at, @review_at) = (never_tick, @forgotten_at)
      return false
    }

    if @unconfirmed > 0 { @unconfirmed -= 1 }
    @latest = reading
  }

  @review(rule, tick)
}

fn Controller.review(edit self, rule: Rule, tick: Deadline) -> Bool {
  if tick >= @forgotten_at or @unconfirmed > 0 or @latest.closing_speed <= 0 {
    @review_at = never_tick
    return @let_go(rule, tick)
  }

  @review_at = if rule.extrapolates { tick + 1 } else { @forgotten_at }
  match rule.assess(@latest, tick) {
    :threat(time_to_contact) => @meet_threat(rule, tick, time_to_contact)
    :leaving => {
      @release_at = never_tick
      false
    }
    :harmless => @let_go(rule, tick)
  }
}

// Whether the reading shows a threat that won't be near enough for the next stage before it's
// forgotten. Most readings do, and this takes no division.
inline fn Controller.is_distant_threat(self, rule: Rule, reading: Reading) -> Bool {
  oldest_age = if rule.extrapolates { @forgotten_at - reading.taken_at } else { 0 }
  reading.drift == 0
    and reading.closing_speed > 0
    and rule.is_in_path(reading.offset, reading.zone)
    and reading.gap > reading.closing_speed * (max(@next_stage, 0) + oldest_age)
}

// Keeps the stages on, and returns whether it started another.
inline fn Controller.meet_threat(
  edit self,
  rule: Rule,
  tick: Deadline,
  time_to_contact: Int,
) -> Bool {
  @release_at = never_tick
  if time_to_contact <= @next_stage {
    @command = rule.with_stages(@command, time_to_contact)
    @next_stage = rule.next_stage(@command)
    return true
  }

  // A threat that's carried forward gets a tick nearer in each tick, and its predicted offset stays
  // where it is, unless that prediction is cut short.
  if rule.extrapolates and (time_to_contact < max_lookahead or @latest.drift == 0) {
    @review_at = min(tick + max(time_to_contact - max(@next_stage, 0), 1), @forgotten_at)
  }

  false
}

// Ends the stages once the target has been harmless for the hold time, and returns whether it did.
inline fn Controller.let_go(edit self, rule: Rule, tick: Deadline) -> Bool {
  if @command.is_idle() { return false }
  @release_at = min(@release_at, tick + ticks(rule.hold))
  if tick < @release_at {
    @review_at = min(@review_at, @release_at)
    return false
  }

  @command = Command {}
  @next_stage = rule.next_stage(Command {})
  true
}

// The command with every stage added that starts at this time to contact.
fn Rule.with_stages(self, command: Command, time_to_contact: Int) -> Command {
  var result = command
  for stage in @stages {
    if time_to_contact <= ticks(stage.time_to_contact) { result.start(stage.action) }
  }

  result
}

// The longest time to contact at which a stage would add to the command, or -1.
fn Rule.next_stage(self, command: Command) -> Int {
  var longest = -1
  for stage in @stages {
    var started = command
    started.start(stage.action)
    if started != command { longest = max(longest, ticks(stage.time_to_contact)) }
  }

  longest
}

fn Command.start(edit self, action: Action) {
  match action {
    :warn => @is_warning = true
    :brake(deceleration) => @deceleration = max(@deceleration, deceleration)
  }
}

// A threat will be in the car's path at its time to contact, which is rounded up to whole ticks.
//
// A target that's leaving is in the path now, and is predicted to be gone by then. It starts no
// stage, but keeps them on, since a car that cuts in stays in the lane that it seems to be
// crossing.
type Danger = threat(Int) | leaving | harmless

inline fn Rule.assess(self, reading: Reading, tick: Deadline) -> Danger {
  require reading.closing_speed > 0

  age = if @extrapolates { tick - reading.taken_at } else { 0 }
  gap = reading.gap - reading.closing_speed * age
  if gap < -reading.zone.length { return :harmless }

  time_to_contact =
    min((max(gap, 0) + reading.closing_speed - 1) / reading.closing_speed, max_lookahead)
  offset_now = reading.offset + reading.drift * age
  offset_then = offset_now + reading.drift * time_to_contact
  if @is_in_path(offset_then, reading.zone) { return :threat(time_to_contact) }
  if @is_in_path(offset_now, reading.zone) { :leaving } else { :harmless }
}

inline fn Rule.is_in_path(self, offset: Int, zone: Zone) -> Bool {
  offset.abs() <= zone.reach + micrometers(@margin)
}
