// The geometry of the side view: where a distance and an altitude fall in the picture.
import ../rules/clearance
import ../rules/mast { Line }
import ../rules/obstacle { Obstacle }
import ./shapes { Point, closed_path }

pub const picture_height = 245.0

// The distance marks are below this, which leaves two rows for labels under the lowest ground.
pub const axis = 220.0

// The altitude marks are left of this.
pub const marks_width = 42.0

const baseline = 205.0
const ceiling = 34.0
const left_margin = 62.0
const right_margin = 36.0

// `lowest` and `highest` are the altitudes in centimeters at the baseline and the ceiling.
pub data Scale { width: F64, length: Int, lowest: Int, highest: Int }

// It has room for the ground, the obstacles and the whole cigar.
pub fn Scale.new(width: F64, line: Line, obstacles: [Obstacle], antenna: Int) -> Scale {
  fattest = clearance.radius(line.station(line.length() / 2))
  heights = line.ground
    + obstacles.flat_map(it => it.meters().map(meter => line.top_of(it, meter)))
    + [antenna, line.relay, (antenna + line.relay) / 2 + fattest]
  (low, high) = (heights.min() else antenna, heights.max() else antenna)

  // There's some earth under the lowest ground, for an obstacle's label.
  Scale { width, length: line.length(), lowest: low - (high - low) / 8, highest: high + 200 }
}

pub fn Scale.x(self, distance: Int) -> F64 {
  (left_margin + (@width - left_margin - right_margin) * F64(distance) / F64(@length)).round_to(1)
}

pub fn Scale.y(self, altitude: Int) -> F64 {
  (baseline - (baseline - ceiling) * F64(altitude - @lowest) / F64(@highest - @lowest)).round_to(1)
}

fn Scale.point(self, distance: Int, altitude: Int) -> Point {
  Point { x: @x(distance), y: @y(altitude) }
}

// How many times taller things look than they are.
pub fn Scale.exaggeration(self) -> F64 {
  ((baseline - ceiling) * 100.0 / F64(@highest - @lowest)) / ((@x(@length) - @x(0)) / F64(@length))
}

// In meters.
pub fn Scale.distance_marks(self) -> List<Int> { round_numbers(0, @length, most: 5) }

// In meters above the sea.
pub fn Scale.altitude_marks(self) -> List<Int> {
  round_numbers(@lowest.ceil_div(100), @highest / 100, most: 4)
}

fn round_numbers(low: Int, high: Int, most: Int = 5) -> List<Int> {
  step = [5, 10, 20, 50, 100, 200, 500].first_where(it => it * most >= high - low) else 1000
  List.filled_by(high / step + 1, i => i * step).filter(it => it >= low)
}

// The ground runs on level past both ends, to fill the picture.
pub fn Scale.ground(self, line: Line) -> Text {
  var points: List<Point> = [
    Point { x: 0.0, y: picture_height },
    Point { x: 0.0, y: @y(line.ground[0]) },
  ]
  for distance in samples(@length) { points.push(@point(distance, line.ground[distance])) }
  points.push(Point { x: @width, y: @y(line.ground[@length]) })
  points.push(Point { x: @width, y: picture_height })
  closed_path(points)
}

// From one edge of a stretch to the other, this many meters above the ground. Its corners are the
// drawn ground's own, so that the two agree.
pub fn Scale.along(self, line: Line, it: Obstacle, height: Int) -> List<Point> {
  between = samples(@length).filter(meter => it.distance < meter < it.far_edge())
  ([it.distance] + between + [it.far_edge()]).map(
    meter => @point(meter, line.ground[meter] + height * 100)
  )
}

// The meters at which to draw shapes that reach this far to each side, so that they fill an
// obstacle from edge to edge. One that's too short for two gets one, in its middle.
pub fn Scale.row(self, it: Obstacle, reach: F64) -> List<Int> {
  step = (reach * F64(@length) / (@x(@length) - @x(0))).ceil().to_int()
    else panic("the picture has a width")
  room = it.depth - 2 * step
  if room <= 0 { return [it.middle()] }
  gaps = room.ceil_div(step + step / 2)
  List.filled_by(gaps + 1, i => it.distance + step + room * i / gaps)
}

// Its underside comes from the code that decides, so the picture can't be more hopeful than that.
pub fn Scale.cigar(self, line: Line, antenna: Int) -> Text {
  var lower = List<Point>(), upper = List<Point>()
  for distance in samples(@length) {
    station = line.station(distance)
    underside = clearance.underside(station, antenna, line.relay)
    lower.push(@point(distance, underside))
    upper.push(@point(distance, underside + 2 * clearance.radius(station)))
  }

  closed_path([@point(0, antenna)] + lower + [@point(@length, line.relay)] + upper.reversed())
}

// Distances between the two ends, which crowd toward them since the cigar curves most there.
fn samples(length: Int) -> List<Int> {
  List.filled_by(101, i => (length * i * i * (300 - 2 * i) / 1_000_000).clamp(1, length - 1))
}

expect round_numbers(0, 364, most: 5) == [0, 100, 200, 300]
expect round_numbers(427, 466, most: 4) == [430, 440, 450, 460]
