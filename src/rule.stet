// The braking rule. It's given readings as they arrive, and never the world itself.

import ./sensor { Reading }
import ./units { Deceleration, Delay, Dimension, Horizon, micrometers, ticks }

pub type Action = warn | brake(Deceleration)

// Starts once a threat's time to contact, its gap over its closing speed, is this long or less.
pub data Stage { time_to_contact: Horizon, action: Action }

pub data Rule {
  // In any order. Of the braking stages that have started, the hardest applies.
  stages: List<Stage>,
  // A target is a threat if the car is closing on it, and it will be this near to the car's path.
  margin: Dimension = 0,
  // How many readings of a new target have to arrive before the rule acts on it.
  confirmations: u16 where it >= 1 = 1,
  // The target is forgotten when no reading has arrived for longer than this.
  memory: Delay = 0.3,
  // How long the stages stay on once the target has left the path, or the car isn't closing on it.
  hold: Delay = 0.3,
  // Whether the last reading is carried forward to the present, at the speeds that it shows.
  extrapolates: Bool = false,
}

// The target's offset is never predicted further ahead than this, which is past every stage.
pub const max_lookahead = 1001

pub data Command { is_warning: Bool = false, deceleration: Deceleration = 0 }

pub fn Command.is_idle(self) -> Bool { not @is_warning and @deceleration == 0 }

type Track { latest: Reading, arrived_at: Int, reading_count: Int }

// What the rule remembers from one tick to the next.
pub type Controller { track: Track?, command: Command, hold_left: Int }

pub fn Controller.new() -> Controller {
  Controller { track: none, command: Command {}, hold_left: 0 }
}

pub fn Controller.decide(edit self, rule: Rule, tick: Int, arrival: Reading?) -> Command {
  @update_track(rule, tick, arrival)
  match @track.map(track => track.assess(rule, tick)) else Danger.harmless {
    :threat(time_to_contact) => {
      @hold_left = ticks(rule.hold)
      for stage in rule.stages {
        if time_to_contact <= ticks(stage.time_to_contact) { @command.start(stage.action) }
      }
    }
    :leaving => @hold_left = ticks(rule.hold)
    :harmless if @hold_left > 0 => @hold_left -= 1
    :harmless => @command = Command {}
  }

  @command
}

fn Controller.update_track(edit self, rule: Rule, tick: Int, arrival: Reading?) {
  if arrival is some(latest) {
    @track = Track { latest, arrived_at: tick, reading_count: (@track?.reading_count else 0) + 1 }
  } else if @track is some(track) and tick - track.arrived_at > ticks(rule.memory) {
    @track = none
  }
}

fn Command.start(edit self, action: Action) {
  match action {
    :warn => @is_warning = true
    :brake(deceleration) => @deceleration = max(@deceleration, deceleration)
  }
}

// A threat will be in the car's path at its time to contact, which is rounded up to whole ticks.
//
// A target that's leaving is in the path now, and is predicted to be gone by then. It starts no
// stage, but keeps them on, since a car that cuts in stays in the lane that it seems to be
// crossing.
type Danger = threat(Int) | leaving | harmless

fn Track.assess(self, rule: Rule, tick: Int) -> Danger {
  if @reading_count < rule.confirmations or @latest.closing_speed <= 0 { return :harmless }
  age = if rule.extrapolates { tick - @latest.taken_at } else { 0 }
  gap = @latest.gap - @latest.closing_speed * age
  if gap < -@latest.zone.length { return :harmless }

  time_to_contact = min(max(gap, 0).ceil_div(@latest.closing_speed), max_lookahead)
  offset_now = @latest.offset + @latest.drift * age
  offset_then = offset_now + @latest.drift * time_to_contact
  path = @latest.zone.reach + micrometers(rule.margin)
  if offset_then.abs() <= path { return :threat(time_to_contact) }
  if offset_now.abs() <= path { :leaving } else { :harmless }
}
