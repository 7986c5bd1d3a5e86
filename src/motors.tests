test "power moves five points a tick, and settles on its target" {
  expect ramp(0, 100) == 5 and ramp(100, -100) == 95 and ramp(-98, -100) == -100
  expect ramp(3, -100) == -2 and ramp(40, 40) == 40
}

test "a raised arm slows both wheels in proportion" {
  curve = Wheels { left: 100, right: -50 }
  expect curve.allowed_at(25) == curve
  expect curve.allowed_at(26) == Wheels { left: 30, right: -15 }
}

test "the wheels and the arm each lose power at their own deadline" {
  forward = Wheels { left: 20, right: 20 }
  frame = Frame {
    wheels: Lease { power: forward, until: 100 },
    arm: Lease { power: -10, until: 150 },
  }

  expect frame.wheels.power_at(99) == forward and frame.wheels.power_at(100) == Wheels {}
  expect frame.arm.power_at(149) == -10 and frame.arm.power_at(150) == 0
}
