// Tells when the crank halts, creeps or turns back. What it does between two such moments is called
// a run.
import ./units { Angle, Micros, Point, turned }

// The crank is moving for as long as it gains three of the sensor's steps, which is more than its
// noise, in every 50 ms.
pub const headway_angle = 12
const headway_time = 50_000

// Where the crank was at some moment.
pub data Mark { time: Micros, angle: Angle }

pub fn Mark.at(point: Point) -> Mark { Mark { time: point.time, angle: point.angle } }

pub fn Mark.distance_to(self, point: Point) -> Int { turned(@angle, point.angle).abs() }

// The place that the crank is keeping to, give or take the sensor's noise, and since when.
pub type Place { pub readonly mark: Mark, pub readonly since: Micros }

pub fn Place.at(point: Point) -> Place { Place { mark: Mark.at(point), since: point.time } }

// A mark that was made just before the crank halted may be a little short of where it did. Noise
// can then move the mark, once, at any time. So a small move keeps the time spent at the last one.
pub fn Place.follow(edit self, point: Point) {
  distance = @mark.distance_to(point)
  if distance < headway_angle { return }
  since = if distance < 2 * headway_angle { @mark.time } else { point.time }
  self = Place { mark: Mark.at(point), since }
}

pub type Heading = still | forward | backward

pub type Headway {
  pub readonly mark: Mark,  // where the crank last made headway, or was last found to have halted
  pub readonly heading: Heading = :still,
}

pub fn Headway.at(point: Point, heading: Heading = :still) -> Headway {
  Headway { mark: Mark.at(point), heading }
}

fn Headway.heading_to(self, point: Point) -> Heading {
  gain = turned(@mark.angle, point.angle)
  if gain >= headway_angle { :forward } else if gain <= -headway_angle { :backward } else { :still }
}

pub fn Headway.is_reversed_by(self, point: Point) -> Bool {
  (@heading, @heading_to(point)) is (:forward, :backward) | (:backward, :forward)
}

// Takes the next point, and returns whether the crank has halted. While it's still, that's true
// again every 50 ms.
pub fn Headway.follow(edit self, point: Point) -> Bool {
  heading = @heading_to(point)
  if heading == :still and point.time - @mark.time < headway_time { return false }
  self = Headway { mark: Mark.at(point), heading }
  heading == :still
}

// A creep is slower than this many microseconds for each unit of angle, which is 3 degrees a
// second.
const pacer_micros_per_unit = 1831
const full_lead_time = headway_angle * pacer_micros_per_unit

type LeadTime = i16 where 0 <= it <= full_lead_time

// Tells a creep from movement, which headway can't, since noise adds to it. It races the crank
// against a pacer that makes 3 degrees a second, and is never ahead or more than noise behind. So
// the pacer keeps catching a crank that creeps, and last does so just as a start sets off.
pub type Pace {
  pub readonly lead_time: LeadTime = full_lead_time,  // in microseconds
  pub readonly is_slow: Bool = false,  // the crank hasn't drawn clear since it was last caught
}

pub fn Pace.new() -> Pace { Pace {} }

pub fn Pace.is_caught(self) -> Bool { @lead_time == 0 }

pub fn Pace.is_clear(self) -> Bool { @lead_time == full_lead_time }

pub fn Pace.follow(edit self, from: Point, to: Point) {
  require 0 < to.time - from.time <= 1_000_000

  lead_time =
    @lead_time + turned(from.angle, to.angle) * pacer_micros_per_unit - (to.time - from.time)
  if lead_time >= full_lead_time {
    self = Pace {}
  } else if lead_time > 0 {
    @lead_time = i16(lead_time)
  } else {
    self = Pace { lead_time: 0, is_slow: true }
  }
}
