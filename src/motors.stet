// What the motors can be told, and the limits on it.

// Milliseconds since the machine started. Every process reads the same clock, so a deadline means
// the same thing however long it spent in a socket or a pipe.
pub type Time = Int

// A percentage of full power. Positive is forward, or up.
pub type Power = Int where -100 <= it <= 100

// How far up the arm is, as a percentage of its travel.
pub type Height = Int where 0 <= it <= 100

pub type PartName = wheels | arm

pub data Wheels { left: Power = 0, right: Power = 0 }

// The most that a motor's power changes in one tick.
const max_step = 5

// The arm counts as raised above this height.
const raised_above = 25

// The percentage of the requested power that the wheels get while the arm is raised.
const raised_percent = 30

// Returns a motor's power one tick later, on its way to the target.
pub fn ramp(power: Power, target: Power) -> Power {
  claim is_one_step(power, result, target)

  target.clamp(power - max_step, power + max_step)
}

// Whether `after` is five points nearer to the target than `before`, or has reached it from closer.
pub spec fn is_one_step(before: Int, after: Int, target: Int) -> Bool {
  if target > before + 5 {
    after == before + 5
  } else if target < before - 5 {
    after == before - 5
  } else {
    after == target
  }
}

pub fn is_raised(height: Height) -> Bool { height > raised_above }

pub type Side = left | right

// The power of all of one part's motors: a Wheels, or the arm's one Power.
pub trait Powers: Plain + Equal {
  const zero: Self
  ramp_to(self, target: Self) -> Self

  // Returns what the part may have of this request, with the arm at this height.
  allowed_at(self, height: Height) -> Self

  // For claims: one motor's power, and what it should aim for if this is what's asked.
  spec motor(self, side: Side) -> Int
  spec target(self, side: Side, height: Int) -> Int
}

pub spec fn Powers.is_zero(self) -> Bool { @motor(:left) == 0 and @motor(:right) == 0 }

pub Wheels is Powers {
  zero = Wheels {}

  fn ramp_to(self, target: Wheels) -> Wheels {
    Wheels { left: ramp(@left, target.left), right: ramp(@right, target.right) }
  }

  // Both sides are scaled, rather than capped, so that the robot still follows the same curve.
  fn allowed_at(self, height: Height) -> Wheels {
    claim result.left == allowed_power(@left, height)
    claim result.right == allowed_power(@right, height)

    if not is_raised(height) { return self }
    Wheels { left: @left * raised_percent / 100, right: @right * raised_percent / 100 }
  }

  spec fn motor(self, side: Side) -> Int {
    if side is :left { @left } else { @right }
  }

  spec fn target(self, side: Side, height: Int) -> Int {
    allowed_power(if side is :left { @left } else { @right }, height)
  }
}

spec fn allowed_power(asked: Int, height: Int) -> Int {
  if height > 25 { asked * 3 / 10 } else { asked }
}

// In a claim, the arm's one motor stands on both sides.
pub Power is Powers {
  zero = 0
  fn ramp_to(self, target: Power) -> Power { ramp(self, target) }
  fn allowed_at(self, _height: Height) -> Power { self }
  spec fn motor(self, _side: Side) -> Int { self }
  spec fn target(self, _side: Side, _height: Int) -> Int { self }
}

// Power that a motor may have until a deadline.
pub data Lease<P> { power: P, until: Time }

pub fn Lease.off<P: Powers>() -> Lease<P> { Lease { power: P.zero, until: 0 } }

pub fn Lease.power_at<P: Powers>(self, now: Time) -> P {
  claim if now < @until { result == @power } else { result.is_zero() }

  if now < @until { @power } else { P.zero }
}

// What the motor helper is told on each tick. The helper enforces the deadlines, so the motors stop
// on time even if no other frame comes.
pub data Frame { wheels: Lease<Wheels> = Lease.off(), arm: Lease<Power> = Lease.off() }

pub spec fn Frame.is_off(self) -> Bool {
  @wheels.power == Wheels { left: 0, right: 0 } and @arm.power == 0
}
