// The moth's flight, back along every summer's trail to where it hatched.
import ./life { Season }
import ./vector { Vector }

// It spreads its wings before it sets off.
pub const unfolding_seconds = 3.0

const longest_seconds = 42.0
const fewest_waypoints_per_second = 10.0

// The first summer's index is 0.
pub data Waypoint { place: Vector, summer: Int }

pub type Flight { pub readonly route: List<Waypoint> }

// Every footprint, in the order that they were left.
spec fn crawled(seasons: [Season]) -> [Waypoint] {
  last = seasons.last() else return []
  crawled(seasons[..seasons.size - 1])
    + last.trail.map(place => Waypoint { place, summer: seasons.size - 1 })
}

pub fn Flight.new(seasons: [Season]) -> Flight {
  // It goes back just the way that the caterpillar came.
  claim identical(result.route, crawled(seasons).reversed())

  // No footprint of any summer is left out.
  claim result.route.size == seasons.sum(season => Int(season.trail.size))
  claim every summer, season in seasons {
    every place in season.trail {
      any point in result.route { point.summer == summer and identical(point.place, place) }
    }
  }

  var route = List<Waypoint>()
  for summer, season in seasons {
    for place in season.trail { route.push(Waypoint { place, summer }) }
  }

  Flight { route: route.reversed() }
}

fn Flight.waypoints_per_second(self) -> F64 {
  max(F64(@route.size) / longest_seconds, fewest_waypoints_per_second)
}

pub fn Flight.seconds(self) -> F64 {
  unfolding_seconds + F64(@route.size) / @waypoints_per_second()
}

// How many waypoints it has passed, with a fraction for the way to the next.
fn Flight.progress(self, seconds: F64) -> F64 {
  ((seconds - unfolding_seconds) * @waypoints_per_second()).clamp(0.0, F64(max(@route.size - 1, 0)))
}

// The waypoints that it has reached so far.
pub fn Flight.flown(self, seconds: F64) -> [Waypoint] {
  @route[..(@progress(seconds) + 1.0).to_int_clamped(0, @route.size)]
}

// A moth cuts the corners that a caterpillar crawled round, so this averages a few waypoints.
pub fn Flight.place(self, seconds: F64) -> Vector? {
  if @route.is_empty() { return none }
  progress = @progress(seconds)
  spread = min(min(progress, F64(@route.size - 1) - progress) / 3.0, 1.0)
  var sum = Vector {}
  for step in -3..=3 { sum += @along_route(progress + spread * F64(step)) }
  sum / 7.0
}

fn Flight.along_route(self, progress: F64) -> Vector {
  index = progress.to_int_clamped(0, @route.size - 1)
  next = min(index + 1, @route.size - 1)
  @route[index].place.blend(@route[next].place, progress - F64(index))
}

// In millimeters.
pub fn wingspan(growth: Int) -> Int { 28 + growth / 70 }

pub table description(growth: Int) -> Str {
  0..=299     => "A wisp of a moth"
  300..=699   => "A slender moth"
  700..=1199  => "A sturdy moth"
  1200..=1799 => "A splendid moth"
  else        => "A magnificent moth"
}
