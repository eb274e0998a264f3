// How wide a crossing is, and how many letters it takes.
import vectors { Vec3, vec3 }
import ./continents { Continent, Ocean, Shore, sea_lane }
import ./geometry { direction }

pub const km_per_letter = 400
pub const earth_radius_km = 6371.0

// No two places are further apart than half way round the world.
pub type Kilometres = Int where 1 <= it <= 20_016

pub type Crossing {
  pub readonly from: Continent,
  pub readonly to: Continent,
  pub readonly departure: Shore,
  pub readonly arrival: Shore,
  pub readonly ocean: Ocean,
  pub readonly km: Kilometres,
} where from != to

pub fn Crossing.new(from: Continent, to: Continent) -> Crossing {
  require from != to

  (departure, arrival, ocean) = match (sea_lane(from, to), sea_lane(to, from)) {
    (some(lane), _) => lane
    (_, some(back)) => (back.1, back.0, back.2)
    else => panic("every pair of continents has a sea lane")
  }

  exact_km = on_globe(departure).dot(on_globe(arrival)).acos() * earth_radius_km
  km = exact_km.round().to_int() else panic("two shores are a finite distance apart")
  Crossing { from, to, departure, arrival, ocean, km }
}

// Choosing the continent that's at the other end turns the crossing round.
pub fn Crossing.leaving(self, from: Continent) -> Crossing {
  Crossing(from, if from == @to { @from } else { @to })
}

pub fn Crossing.bound_for(self, to: Continent) -> Crossing {
  Crossing(if to == @from { @to } else { @from }, to)
}

pub fn Crossing.letters_needed(self) -> Int {
  claim result * 400 >= @km
  claim (result - 1) * 400 < @km

  (@km + km_per_letter - 1) / km_per_letter
}

pub fn Crossing.letters_missing(self, written: Size) -> Int {
  claim (result == 0) == (written * 400 >= @km)
  claim if result != 0 { result > 0 and written + result == @letters_needed() }

  max(@letters_needed() - written, 0)
}

// The ocean that's this many letters out. A lane may cross the Arctic on the way to its own.
pub fn Crossing.ocean_after(self, written: Int) -> Ocean {
  gone = F64(written * km_per_letter) / earth_radius_km
  to_go = F64(@km) / earth_radius_km - gone
  place = on_globe(@departure) * to_go.sin() + on_globe(@arrival) * gone.sin()
  latitude = place.normalize_or_zero().z.asin().to_degrees()

  // In the east the Arctic begins at the Norwegian Sea, and in the west at the Bering Strait.
  arctic_edge = if place.y > 0.0 { 62.0 } else { 65.5 }
  if latitude > arctic_edge { :arctic } else { @ocean }
}

// Where a place is on a globe of radius 1.
pub fn globe_point(longitude: F64, latitude: F64) -> Vec3<F64> {
  (east, north) = (direction(longitude), direction(latitude))
  vec3(north.x * east.x, north.x * east.y, north.y)
}

pub fn on_globe(shore: Shore) -> Vec3<F64> { globe_point(shore.longitude, shore.latitude) }
