// Points, lines and boxes on the card. As in SVG, y grows downward and angles turn clockwise.
import vectors { Vec2 }

pub const pi = 3.141592653589793

// A bend is drawn as this many straight pieces.
const pieces_per_bend = 8

// Points that are this near to each other differ only by rounding.
pub const rounding = 0.01

pub type Point = Vec2<F64>

pub fn point(x: F64, y: F64) -> Point { vectors.vec2(x, y) }

pub fn distance(a: Point, b: Point) -> F64 { (b - a).length() }

pub fn direction(degrees: F64) -> Point {
  point(degrees.to_radians().cos(), degrees.to_radians().sin())
}

pub fn rotated(offset: Point, degrees: F64) -> Point { offset.rotate(direction(degrees)) }

// Goes from 0 to 1 as `part` does, starting and stopping gently, and stays there beyond either end.
pub fn ease(part: F64) -> F64 {
  t = part.clamp(0, 1)
  t * t * (3.0 - 2.0 * t)
}

// The points of a quarter ellipse that cuts off `corner`. It leaves out `from`, and ends at `to`.
pub fn bend(from: Point, corner: Point, to: Point) -> List<Point> {
  List.filled_by(pieces_per_bend, i => {
    turn = direction(90.0 * F64(i + 1) / F64(pieces_per_bend))
    from + (corner - from) * turn.y + (to - corner) * (1.0 - turn.x)
  })
}

pub data Line { points: List<Point> } where points.size >= 2

// A line through these points, with each corner bent round.
pub fn Line.rounded(corners: [Point], radius: F64) -> Line {
  require corners.size >= 2

  claim identical(result.points[result.points.size - 1], corners[corners.size - 1])

  var points: List<Point> = [corners[0]]
  for i in 1..corners.size - 1 {
    from = short_of(corners[i], corners[i - 1], radius)

    // Two bends can meet in the middle of a short side. A repeated point would pass for a corner.
    if distance(points[points.size - 1], from) > rounding { points.push(from) }
    points.append(bend(from, corners[i], short_of(corners[i], corners[i + 1], radius)))
  }

  points.push(corners[corners.size - 1])
  Line { points }
}

// A bend takes at most half of a side, which leaves the other half for the next one.
fn short_of(corner: Point, neighbour: Point, radius: F64) -> Point {
  corner + (neighbour - corner).normalize_or_zero() * min(radius, distance(corner, neighbour) / 2.0)
}

pub fn Line.length(self) -> F64 {
  var length = 0.0
  for i in 1..@points.size { length += distance(@points[i - 1], @points[i]) }
  length
}

// The point that's this far along the line, or else its nearer end.
pub fn Line.at(self, along: F64) -> Point {
  var left = max(along, 0.0)
  for i in 1..@points.size {
    piece = distance(@points[i - 1], @points[i])
    if left < piece { return @points[i - 1].mix(@points[i], left / piece) }
    left -= piece
  }

  @points[@points.size - 1]
}

// How far along the line its two ends are, and each sharp corner between them.
pub fn Line.corners(self) -> List<F64> {
  var corners: List<F64> = [0.0], along = 0.0
  for i in 1..@points.size - 1 {
    (before, after) = (@points[i] - @points[i - 1], @points[i + 1] - @points[i])
    along += before.length()
    if before.normalize_or_zero().dot(after.normalize_or_zero()) < 0.6 { corners.push(along) }
  }

  corners.push(@length())
  corners
}

pub data Area { left: F64, top: F64, width: F64, height: F64 }

pub fn Area.centred(centre: Point, width: F64, height: F64) -> Area {
  Area { left: centre.x - width / 2.0, top: centre.y - height / 2.0, width, height }
}

// The smallest area that holds all of these points.
pub fn Area.around(points: [Point]) -> Area {
  require not points.is_empty()

  var low = points[0], high = points[0]
  for each in points {
    low = low.min(each)
    high = high.max(each)
  }

  Area { left: low.x, top: low.y, width: high.x - low.x, height: high.y - low.y }
}

// The point at these fractions of the way across and down.
pub fn Area.at(self, across: F64, down: F64) -> Point {
  point(@left + @width * across, @top + @height * down)
}

pub fn Area.has(self, spot: Point) -> Bool {
  @left <= spot.x <= @left + @width and @top <= spot.y <= @top + @height
}

pub fn Area.overlaps(self, other: Area) -> Bool {
  max(@left, other.left) <= min(@left + @width, other.left + other.width)
    and max(@top, other.top) <= min(@top + @height, other.top + other.height)
}

// Whether any of the straight line between these two points is in the area.
pub fn Area.meets(self, from: Point, to: Point) -> Bool {
  if not @overlaps(Area.around([from, to])) { return false }

  sides =
    [@at(0, 0), @at(1, 0), @at(0, 1), @at(1, 1)].map(corner => (to - from).cross(corner - from))
  sides.any(side => side <= 0.0) and sides.any(side => side >= 0.0)
}
