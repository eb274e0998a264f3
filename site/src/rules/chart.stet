// The map of a crossing. The globe is turned until the crossing runs from left to right, as the
// message has to, and is flattened so that distances along it are true.
import vectors { Vec3 }
import ./channel { Channel }
import ./coastlines { landmasses }
import ./continents { Continent, enlargement }
import ./crossing { Crossing, earth_radius_km, globe_point, km_per_letter, on_globe }
import ./geometry { Area, Line, Point, distance, point }

// How much of the chart one letter takes, on every crossing.
pub const span = 100.0

const units_per_radian = earth_radius_km * span / F64(km_per_letter)

// The landing is this far inland from the port.
const inland = 40.0

// The far quay is this far short of the landing. That's under even the thinnest last letter, and
// clear of the widest letter before it.
const quay_setback = 80.0

// Land that's all further than this from the middle, in radians, is out of sight. Drawing it could
// flood the chart, since the very back of the globe is stretched right round the edge.
const horizon = 1.6

// Land that's enlarged fills this much of the chart round its port. What lies beyond is squeezed to
// make way, out to the rim. That's less than the shortest crossing, so the other port never moves.
const lens_middle = 330.0
const lens_rim = 1000.0

// A route starts at (0, 0), and one that's long enough ends here.
pub fn landing(crossing: Crossing) -> Point { point(F64(crossing.letters_needed()) * span, 0) }

// The coast is the very line that's drawn, so that the rules and the picture agree on what's land.
pub data Land { continent: Continent, coast: List<Point> }

pub data Chart {
  crossing: Crossing,
  lands: List<Land>,
  north: F64,  // Which way north is in mid-ocean, in degrees clockwise from the top.
}

pub fn Chart.new(crossing: Crossing) -> Chart {
  projection = Projection(crossing)
  channel = Channel { left: 0, right: landing(crossing).x - quay_setback }
  var lands = List<Land>()
  for landmass in landmasses {
    coast = landmass.coast.map(((longitude, latitude)) => globe_point(longitude, latitude))
    if coast.any(place => projection.radians_to(place) < horizon) {
      flat = coast.map(place => projection.flatten(place))
      outline = match (landmass.find(crossing.departure), landmass.find(crossing.arrival)) {
        (some(port), _) => channel.near_shore(flat, port)
        (_, some(port)) => channel.far_shore(flat, port)
        else => channel.cleared(flat)
      }

      lands.push(Land { continent: landmass.continent, coast: rounded(outline) })
    }
  }

  Chart { crossing, lands, north: projection.right.z.atan2(projection.up.z).to_degrees() }
}

// A safety card has no sharp corners.
fn rounded(outline: [Point]) -> List<Point> {
  seam = outline[0].mix(outline[outline.size - 1], 0.5)
  Line.rounded([seam] + outline + [seam], 20).points
}

// Returns none for a spot that's at sea.
pub fn Chart.continent_at(self, spot: Point) -> Continent? {
  @lands.first_where(land => land.has(spot))?.continent
}

// Whether all of this area is at sea, with no headland or island in it.
pub fn Chart.is_open_water(self, area: Area) -> Bool {
  @continent_at(area.at(0, 0)) is none and not @lands.any(land => land.has_coast_in(area))
}

// The side of the crossing that has more water, which is -1 for the top and 1 for the bottom.
pub fn Chart.open_side(self) -> F64 {
  width = landing(@crossing).x
  var balance = 0
  for tenths in 1..10 {
    x = width * F64(tenths) / 10.0
    if @continent_at(point(x, -width / 5.0)) is none { balance -= 1 }
    if @continent_at(point(x, width / 5.0)) is none { balance += 1 }
  }

  if balance > 0 { 1.0 } else { -1.0 }
}

// A spot is ashore if the way to its right crosses the coast an odd number of times.
fn Land.has(self, spot: Point) -> Bool {
  var is_inside = false
  for i, a in @coast {
    b = @coast[(i + 1) % @coast.size]
    if (a.y > spot.y) != (b.y > spot.y) and spot.x < a.mix(b, (spot.y - a.y) / (b.y - a.y)).x {
      is_inside = not is_inside
    }
  }

  is_inside
}

fn Land.has_coast_in(self, area: Area) -> Bool {
  for i, spot in @coast {
    if area.meets(spot, @coast[(i + 1) % @coast.size]) { return true }
  }

  false
}

// This is the azimuthal equidistant projection, centred on the middle of the crossing, with a lens
// over each port.
type Projection {
  middle: Vec3<F64>,
  right: Vec3<F64>,
  up: Vec3<F64>,
  centre: Point,
  departure: Lens,
  arrival: Lens,
}

fn Projection.new(crossing: Crossing) -> Projection {
  (from, to) = (on_globe(crossing.departure), on_globe(crossing.arrival))
  (middle, right) = ((from + to).normalize_or_zero(), (to - from).normalize_or_zero())
  half_width = middle.dot(to).acos() * units_per_radian
  centre = landing(crossing) - point(inland + half_width, 0)
  Projection {
    middle,
    right,
    up: middle.cross(right),
    centre,
    departure: Lens { port: centre - point(half_width, 0), power: enlargement(crossing.departure) },
    arrival: Lens { port: centre + point(half_width, 0), power: enlargement(crossing.arrival) },
  }
}

fn Projection.radians_to(self, place: Vec3<F64>) -> F64 { @middle.dot(place).clamp(-1, 1).acos() }

fn Projection.flatten(self, place: Vec3<F64>) -> Point {
  bearing = point(place.dot(@right), -place.dot(@up)).normalize_or_zero()
  @arrival.show(@departure.show(@centre + bearing * @radians_to(place) * units_per_radian))
}

type Lens { port: Point, power: F64 }

fn Lens.show(self, spot: Point) -> Point {
  (range, enlarged) = (distance(@port, spot), lens_middle / @power)
  if range >= lens_rim { return spot }
  if range <= enlarged { return @port + (spot - @port) * @power }

  squeezed = lens_middle + (lens_rim - lens_middle) * (range - enlarged) / (lens_rim - enlarged)
  @port + (spot - @port) * (squeezed / range)
}
