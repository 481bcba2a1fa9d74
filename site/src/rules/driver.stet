// A driver's hours. The limits follow Brazil's rule for coaches: half an hour of rest for every
// four hours at the wheel.

pub const max_wheel_minutes = 240
pub const rest_minutes = 30

pub type Driver {
  pub readonly at_wheel: Int = 0,  // The minutes driven since the last full rest.
  pub readonly rested: Int = 0,    // The minutes of rest since the last one driven.
}
  claim 0 <= @at_wheel <= max_wheel_minutes and @rested >= 0
  claim if @rested >= rest_minutes { @at_wheel == 0 }

pub fn Driver.new() -> Driver { Driver {} }

pub fn Driver.drive_a_minute(edit self) {
  proved require @at_wheel < max_wheel_minutes
  claim @at_wheel == old @at_wheel + 1 and @rested == 0

  @rested = 0
  @at_wheel += 1
}

// A rest that is cut short counts for nothing.
pub fn Driver.rest_a_minute(edit self) {
  claim @rested == old @rested + 1
  claim @at_wheel == if @rested >= rest_minutes { 0 } else { old @at_wheel }

  @rested += 1
  if @rested >= rest_minutes { @at_wheel = 0 }
}

test "two short rests don't add up to a full one" {
  var driver = Driver()
  for _ in 0..2 {
    driver.drive_a_minute()
    for _ in 0..29 { driver.rest_a_minute() }
  }

  expect driver.at_wheel == 2
  driver.rest_a_minute()
  expect driver.at_wheel == 0
}
