// The wind, and how far it has carried the clouds. The sky wraps around, so a cloud that leaves by
// one edge of the scene comes back by the other.
import bytes { Bytes }
import json { Json }
import ./field { Point }

pub const strongest = 10

// In the scene's units each second. A plot takes about 18 seconds to cross at strength 1.
const speed_per_strength = 6.0

// Drift is counted in millionths of a unit. With whole numbers, a thousand small steps end exactly
// where one long step does, so the forecast can't stray from what's played.
const drift_fineness = 1_000_000

pub type Strength = Int where 0 <= it <= strongest

// Where the wind blows to, in degrees clockwise from the top of the scene.
pub type Heading = Int where 0 <= it < 360

pub data Wind { heading: Heading = 90, strength: Strength = 4 }
pub Wind is Json
pub Wind is Bytes

const compass_points: List<Text> = [
  "north", "northeast", "east", "southeast", "south", "southwest", "west", "northwest",
]

pub fn Wind.compass_point(self) -> Text { compass_points[(@heading + 22) / 45 % 8] }

// In millionths of a unit each millisecond, to the right and downward.
fn Wind.velocity(self) -> (Int, Int) {
  speed = F64(@strength) * speed_per_strength * 1000.0
  angle = F64(@heading).to_radians()
  (whole(speed * angle.sin()), whole(-speed * angle.cos()))
}

fn whole(speed: F64) -> Int {
  speed.round().to_int_clamped(-drift_fineness, drift_fineness)
}

// A cloud's speed, as a percentage of the wind's.
pub const full_pace = 100
pub const fastest_pace = 200
pub type Pace = Int where 0 <= it <= fastest_pace

// A drift's lap is a hundred times round the sky. After that, a cloud at any pace is back where it
// began.
const drift_lap_width: Int = field.width * drift_fineness * full_pace
const drift_lap_height: Int = field.height * drift_fineness * full_pace

// How far the wind has blown.
pub type Drift { x: Int, y: Int }
  claim 0 <= @x < drift_lap_width and 0 <= @y < drift_lap_height

pub Drift is Json

pub fn Drift.new() -> Drift { Drift { x: 0, y: 0 } }

// In milliseconds. This is some thirty years, so it's longer than any page is open.
const longest_lapse = 1_000_000_000_000

// A negative one looks back.
pub type Lapse = Int where -longest_lapse <= it <= longest_lapse

pub fn Drift.after(self, wind: Wind, milliseconds: Lapse) -> Drift {
  claim never panics

  (across, down) = wind.velocity()
  Drift {
    x: (@x + across * milliseconds).floor_mod(drift_lap_width),
    y: (@y + down * milliseconds).floor_mod(drift_lap_height),
  }
}

pub proof fn steps_add_up(drift: Drift, wind: Wind, first: Lapse, second: Lapse) {
  require -longest_lapse <= first + second <= longest_lapse
  claim drift.after(wind, first).after(wind, second) == drift.after(wind, first + second)
}

// A shift is a hundred times as fine as a drift, so that a percentage of a drift needs no rounding.
const shift_fineness: Int = drift_fineness * full_pace

// A shift's lap is once round the sky.
const shift_lap_width: Int = field.width * shift_fineness
const shift_lap_height: Int = field.height * shift_fineness

// How far one cloud's sky has slid over the ground.
pub type Shift { x: Int, y: Int }
  claim 0 <= @x < shift_lap_width and 0 <= @y < shift_lap_height

pub Shift is Json
pub Shift is Bytes

pub fn Shift.new() -> Shift { Shift { x: 0, y: 0 } }

pub fn Shift.after(self, drift: Drift, pace: Pace) -> Shift {
  claim never panics

  Shift { x: (@x + drift.x * pace) % shift_lap_width, y: (@y + drift.y * pace) % shift_lap_height }
}

// Wherever it is, a cloud goes the wind's way by exactly its share. It doesn't jump when the drift
// wraps round.
pub proof fn a_cloud_goes_its_share_of_the_wind(
  start: Shift,
  pace: Pace,
  drift: Drift,
  wind: Wind,
  milliseconds: Lapse,
) {
  spec now = start.after(drift, pace)
  spec later = start.after(drift.after(wind, milliseconds), pace)
  claim later.x == (now.x + wind.velocity().0 * milliseconds * pace).floor_mod(shift_lap_width)
  claim later.y == (now.y + wind.velocity().1 * milliseconds * pace).floor_mod(shift_lap_height)
  claim if pace == 0 { later == now }
}

// Where a cloud with that pace would have had to start, to be here by then.
pub fn Shift.before(self, drift: Drift, pace: Pace) -> Shift {
  claim result.after(drift, pace) == self

  Shift {
    x: (@x - drift.x * pace).floor_mod(shift_lap_width),
    y: (@y - drift.y * pace).floor_mod(shift_lap_height),
  }
}

// The distances are in the scene's units.
pub fn Shift.moved(self, across: Int, down: Int) -> Shift {
  claim every sky: Point {
    result.below(sky).x == (@below(sky).x + across).floor_mod(field.width)
      and result.below(sky).y == (@below(sky).y + down).floor_mod(field.height)
  }

  Shift {
    x: (@x + across.floor_mod(field.width) * shift_fineness) % shift_lap_width,
    y: (@y + down.floor_mod(field.height) * shift_fineness) % shift_lap_height,
  }
}

// Shade falls on whole units of the scene, so a fraction of one makes no difference.
pub fn Shift.is_same_place(self, other: Shift) -> Bool {
  claim every sky: Point { result == (@below(sky) == other.below(sky)) }

  @x / shift_fineness == other.x / shift_fineness
    and @y / shift_fineness == other.y / shift_fineness
}

// The point of the sky that's now over this point of the ground.
pub fn Shift.above(self, ground: Point) -> Point {
  Point {
    x: (ground.x - @x / shift_fineness).floor_mod(field.width),
    y: (ground.y - @y / shift_fineness).floor_mod(field.height),
  }
}

// The point of the ground that's now under this point of the sky.
pub fn Shift.below(self, sky: Point) -> Point {
  claim @above(result) == sky

  Point {
    x: (sky.x + @x / shift_fineness).floor_mod(field.width),
    y: (sky.y + @y / shift_fineness).floor_mod(field.height),
  }
}

// How far the sky has moved, in the scene's units.
pub fn Shift.offset(self) -> (F64, F64) {
  (F64(@x) / F64(shift_fineness), F64(@y) / F64(shift_fineness))
}

fn blown(heading: Heading, strength: Strength, milliseconds: Lapse, pace: Pace = 100) -> Shift {
  Shift().after(Drift().after(Wind { heading, strength }, milliseconds), pace)
}

test "the wind carries the sky the way that it's heading" {
  expect blown(90, 5, 2000).offset() == (60.0, 0.0)
  expect blown(180, 1, 1000).offset() == (0.0, 6.0)
  expect blown(270, 5, 2000).offset() == (1340.0, 0.0)
}

test "a cloud goes its share of the way, however often the wind has been round" {
  expect blown(90, 5, 2000, pace: 0).offset() == (0.0, 0.0)
  expect blown(270, 5, 2000, pace: 5).offset() == (1397.0, 0.0)
  expect blown(0, 5, 2000, pace: 200).offset() == (0.0, 580.0)
  expect blown(90, 5, 50_000, pace: 50).offset() == (750.0, 0.0)

  // In a day, 35% of 30 units a second is 648 times round.
  expect blown(90, 5, 86_402_000, pace: 35).offset() == (21.0, 0.0)
}

test "a point of the ground is under sky that started upwind" {
  shift = blown(90, 5, 2000)
  expect shift.above(Point { x: 100, y: 50 }) == Point { x: 40, y: 50 }
  expect shift.above(Point { x: 10, y: 50 }) == Point { x: 1350, y: 50 }
}

expect Wind { heading: 345 }.compass_point() == "north"
expect Wind { heading: 120 }.compass_point() == "southeast"
