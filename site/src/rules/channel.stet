// The open water that a straight route needs, from the tops of its letters to the feet of their
// posts. That's over 1,000 km, so the coasts have to make way.
import ./geometry { Point, distance, point }

const upper_bank = -130.0
const lower_bank = 200.0

// Land that's nearer to the route than this is squeezed back behind the banks.
const hinterland = 450.0

// The squeeze dies away this far behind a quay, so that narrow land isn't cut in two at its corner.
const quayside = 150.0

// A quay takes the place of the coast that's this near to its middle.
const harbour = 100.0

// It runs from a quay on the near shore to one on the far shore.
pub data Channel { left: F64, right: F64 }

pub fn Channel.cleared(self, coast: [Point]) -> List<Point> {
  coast.map(spot => {
    behind_quay = max(@left - spot.x, spot.x - @right)
    bank = if spot.y < 0.0 { upper_bank } else { lower_bank }
    spot + point(0, bank * fading(spot.y.abs() / hinterland) * fading(behind_quay / quayside))
  })
}

fn fading(part: F64) -> F64 { (1.0 - part).clamp(0, 1) }

// `port` is the index of a point on the coast. Clockwise, that runs down the near quay, and up the
// far one.
pub fn Channel.near_shore(self, coast: [Point], port: Int) -> List<Point> {
  @with_quay(@left, onward_from(coast, port).reversed()).reversed()
}

pub fn Channel.far_shore(self, coast: [Point], port: Int) -> List<Point> {
  @with_quay(@right, onward_from(coast, port))
}

fn onward_from(coast: [Point], port: Int) -> List<Point> { coast[port + 1..] + coast[..port] }

// A slanting coast would miss one letter's tubing and meet another's too soon. So a quay is square
// to the route, and as tall as a letter. The rest of the coast runs from its top round to its foot.
fn Channel.with_quay(self, x: F64, coast: [Point]) -> List<Point> {
  rest = @cleared(coast.filter(spot => distance(spot, point(x, -50)) >= harbour))

  // Where the coast goes on toward the sea, the quay has to reach the bank.
  top = if @is_beside(rest[0]) { upper_bank } else { -90.0 }
  foot = if @is_beside(rest[rest.size - 1]) { lower_bank } else { 20.0 }
  [point(x, foot), point(x, top)] + rest
}

fn Channel.is_beside(self, spot: Point) -> Bool { @left < spot.x < @right }
