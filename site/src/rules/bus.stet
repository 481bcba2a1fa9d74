// One bus, a minute at a time. A plan can tell it when to leave and where to rest, but only `tick`
// moves it, and that takes a required rest whatever the plan says.
import ./deadline { longest_to_go }
import ./driver { Driver, max_wheel_minutes, rest_minutes }
import ./hours
import ./route { Speed, Stop, leg_minutes, meeting_point }

// With no bay free, the bus parks down the road, and its fans walk back and queue.
pub const overflow_minutes = 60

// The time that it takes to pull over and take stranded fans aboard.
pub const boarding_minutes = 8

pub type Activity = waiting | driving | resting | overflowing | boarding | held | broken | arrived

pub type Bus {
  pub readonly speed: Speed,
  pub readonly stop: Stop,      // The last stop that it reached.
  pub readonly along: Int = 0,  // The minutes driven since that stop.
  pub readonly driver: Driver = Driver(),
  pub readonly leaves_in: Size,
  pub readonly held_for: Size = 0,
  pub readonly rest_left: Size = 0,
  pub readonly has_bay: Bool = false,
  pub readonly chosen_rests: List<Stop> = [],
  pub readonly pickups: List<Int> = [],  // The points on the road where fans are waiting for it.
  pub readonly boarding_for: Int = 0,
  pub readonly is_broken: Bool = false,
}
  claim @along == 0 or 0 < @along < leg_minutes(@stop, @speed)
  claim @along <= @driver.at_wheel
  claim 0 <= @boarding_for < boarding_minutes and (@boarding_for == 0 or @pickups.size > 0)
  // It's never a full minute's drive past fans who are waiting for it.
  claim every point in @pickups { route.position(@stop) + @along * @speed < point + @speed }
  // A rest is taken at a stop, and is never shorter than the rule asks.
  claim if @rest_left > 0 { @along == 0 and @driver.rested + @rest_left >= rest_minutes }
  // A driver who isn't resting has the hours to reach the next stop.
  claim if @rest_left == 0 {
    @driver.at_wheel + leg_minutes(@stop, @speed) - @along <= max_wheel_minutes
  }

pub fn Bus.new(speed: Speed, leaves_in: Size = 0, from: Stop = route.origin) -> Bus {
  Bus { speed, leaves_in, stop: from }
}

pub fn Bus.position(self) -> Int { route.position(@stop) + @along * @speed }

pub fn Bus.activity(self) -> Activity {
  if @is_broken { return :broken }
  if @leaves_in > 0 { return :waiting }
  if @held_for > 0 { return :held }
  if @pickup_here() is not none { return :boarding }
  if @rest_left > 0 {
    return if @has_bay { :resting } else { :overflowing }
  }

  if @stop == meeting_point { :arrived } else { :driving }
}

pub fn Bus.is_under_way(self) -> Bool { @activity() is not (:broken | :arrived) }

pub fn Bus.is_in_bay_at(self, stop: Int) -> Bool {
  @stop == stop and @rest_left > 0 and @has_bay and not @is_broken
}

pub fn Bus.is_overflowing_at(self, stop: Int) -> Bool {
  @stop == stop and @rest_left > 0 and not @has_bay and not @is_broken
}

// Whether the next minute brings it to a stop.
pub fn Bus.is_pulling_in(self) -> Bool {
  @along + 1 == leg_minutes(@stop, @speed) and @activity() == :driving
}

// What the driver's clock showed, or will show, as the bus pulls out of its last stop.
pub fn Bus.at_wheel_on_leaving(self) -> Int {
  if @rest_left > 0 { 0 } else { @driver.at_wheel - @along }
}

// A bus pulls over in the minute that it reaches the fans.
fn Bus.pickup_here(self) -> Size? { @pickups.find_where(point => point <= @position()) }

// Whether a driver who pulls in at a stop after `at_wheel` minutes of driving rests there.
pub fn rests_at(stop: Stop, at_wheel: Int, speed: Speed, chosen: [Stop]) -> Bool {
  if stop == meeting_point { return false }
  chosen.has(stop) or at_wheel > max_wheel_minutes - leg_minutes(stop, speed)
}

// Whether a bus has reached a point, and is less than a minute's drive past it.
pub spec fn Bus.is_beside(self, point: Int) -> Bool { point <= @position() < point + @speed }

// A pickup only comes off a bus's list by being made, which is done standing beside the fans.
spec fn keeps_its_pickups(before: Bus, after: Bus, made: Int?) -> Bool {
  (if made is some(point) { after.is_beside(point) })
    and every point in before.pickups { after.pickups.has(point) or made == point }
}

// What one minute may do to a bus. The claims about a whole night are built from this.
pub spec fn is_one_minute(before: Bus, after: Bus) -> Bool {
  opaque
  after.speed == before.speed
    and after.is_broken == before.is_broken
    and (before.is_under_way() or after == before)
    and before.position() <= after.position() <= before.position() + before.speed
    and hours.keeps_the_clock(before, after)
    and hours.least_to_go(after) >= hours.least_to_go(before) - 1
    and (if before.is_under_way() { longest_to_go(after) < longest_to_go(before) })
}

// Lets a minute pass. `is_bay_free` is about the next stop. If the bus has just finished taking
// fans aboard, this returns the point where they were waiting.
pub fn Bus.tick(edit self, is_bay_free: Bool) -> ignorable Int? {
  claim is_one_minute(old self, self)
  claim keeps_its_pickups(old self, self, result)

  match @activity() {
    :waiting => @leaves_in -= 1
    :held => @held_for -= 1
    :boarding => return @board_a_minute()
    :resting | :overflowing => @rest_a_minute()
    :driving => @drive_a_minute(is_bay_free)
    :broken | :arrived => {}
  }

  none
}

fn Bus.drive_a_minute(edit self, is_bay_free: Bool) {
  proved require @activity() == :driving

  @driver.drive_a_minute()
  @along += 1
  if @along < leg_minutes(@stop, @speed) { return }

  @stop += 1
  @along = 0
  if rests_at(@stop, @driver.at_wheel, @speed, @chosen_rests) {
    @has_bay = is_bay_free
    @rest_left = if is_bay_free { rest_minutes } else { overflow_minutes }
  }
}

fn Bus.rest_a_minute(edit self) {
  proved require @rest_left > 0

  @driver.rest_a_minute()
  @rest_left -= 1
}

fn Bus.board_a_minute(edit self) -> Int? {
  pickup = try @pickup_here()
  if @boarding_for + 1 < boarding_minutes {
    @boarding_for += 1
    return none
  }

  @boarding_for = 0
  @pickups.remove(pickup)
}

// No order moves a bus, mends it, cuts its rest short or touches its driver's hours.
pub spec fn is_only_ordered(before: Bus, after: Bus) -> Bool {
  (after.speed, after.stop, after.along) == (before.speed, before.stop, before.along)
    and (after.driver, after.rest_left, after.has_bay)
      == (before.driver, before.rest_left, before.has_bay)
    and (after.is_broken or not before.is_broken)
}

// These are all the orders that a bus takes.

pub fn Bus.choose_rests(edit self, stops: [Stop]) {
  claim identical(self, Bus { ..old self, chosen_rests: @chosen_rests })

  @chosen_rests = stops
}

pub fn Bus.leave_in(edit self, minutes: Size) {
  claim identical(self, Bus { ..old self, leaves_in: minutes })

  @leaves_in = minutes
}

pub fn Bus.hold(edit self, minutes: Size) {
  claim identical(self, Bus { ..old self, held_for: @held_for })

  @held_for += minutes
}

pub fn Bus.add_pickup(edit self, point: Int) {
  proved require @position() <= point
  claim identical(self, Bus { ..old self, pickups: @pickups }) and @pickups.has(point)
  claim every earlier in old @pickups { @pickups.has(earlier) }

  if not @pickups.has(point) { @pickups.push(point) }
}

pub fn Bus.break_down(edit self) {
  claim identical(self, Bus { ..old self, is_broken: true })

  @is_broken = true
}
