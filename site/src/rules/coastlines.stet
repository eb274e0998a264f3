// The world's coasts, drawn freehand as "longitude,latitude", clockwise. Not for navigation.
import ./continents { Continent, Shore }

pub data Landmass { continent: Continent, coast: List<(F64, F64)> }

// Which point of the coast this port is, if it's on this one.
pub fn Landmass.find(self, port: Shore) -> Int? { @coast.find((port.longitude, port.latitude)) }

pub const landmasses: List<Landmass> = Continent.all.flat_map(continent => {
  outlines(continent).split('|').list().map(text => Landmass { continent, coast: read_coast(text) })
})

fn read_coast(text: Str) -> List<(F64, F64)> {
  text.words().list().map(word => {
    [longitude, latitude] = word.split(',').list().filter_map(part => part.to_float())
      else panic("a coast's point is two numbers")
    (longitude, latitude)
  })
}

// The mainland comes first, and then each island after a "|".
table outlines(continent: Continent) -> Str {
  :north_america => north_america
  :south_america => south_america
  :europe        => europe
  :africa        => africa
  :asia          => asia
  :oceania       => oceania
  :antarctica    => antarctica
}

const north_america = """
  -166.5,65.6 -163,67 -166,68.5 -156,71.3 -141,69.6 -128,70.2 -115,68 -96,68 -94,72 -88,68.5 -82,69.5
  -82,66.5 -90,63.5 -94.5,59 -88,56.5 -82.3,55 -80,51.3 -79,54.5 -76.5,56.5 -78,62.3 -73,62 -68,58.3
  -64.5,60.3 -61,56 -55.8,53 -59.5,50.3 -66.5,50 -69.5,47.8 -64.5,49 -64.5,46.3 -60,46.2 -65.7,43.5
  -66.5,45.1 -70.6,43.2 -70,41.7 -74,40.6 -75.9,37.5 -75.7,36.1 -76.3,34.8 -81.2,31.5 -80,26.5
  -80.9,25.1 -82.8,28 -84,30 -89,30.2 -89.5,29 -94,29.6 -97.3,27.5 -97.7,22 -95,18.4 -91.3,18.7
  -90.3,21 -87,21.5 -88.6,15.9 -83.4,15.2 -83.7,11 -81.5,8.9 -79.3,9.6 -77.2,8.5 -78,7.2 -79.4,8.7
  -80.6,7.2 -85.7,10 -87.6,13 -91.5,14 -94.5,16.2 -96.5,15.7 -99.9,16.8 -105.4,19.8 -105.8,22.6
  -112,28.8 -114.6,31.6 -113.3,28.7 -109.5,23 -112,24.7 -115,28 -118.3,33.8 -120.6,34.6 -122.5,37.8
  -124.3,40.4 -124,46.5 -128,51 -134,57.5 -140,59.7 -148,60.5 -163,54.8 -158,58.6 -162,58.8
  -166,61.5 -161,64.2
  | -73,78.2 -60,82 -32,83.5 -13,81.4 -20,77 -22,70.3 -32,68.2 -40,65 -43.5,59.9 -49,61.5 -53.5,66.5
  -52,70 -58,75.3 -68,76
  | -89,73.3 -78,73 -68,70 -62,66.7 -67,65.8 -65,62 -77,64.5 -73,67.5 -79,70 -88,70.5
  | -124,74.2 -106,73.3 -101,69.8 -113,69 -124,71.5
  | -92,81 -75,83 -63,82.5 -77,78.5 -80,74.7 -93,75 -87,78
  | -55.7,51.5 -55.8,49.8 -53.5,49.2 -53,46.7 -59.3,47.7
  | -84.8,22 -81,23.2 -74.2,20.2 -77.6,19.8 -78.6,21.2 -81.8,22.2
  | -73,20 -70,19.7 -68.4,18.4 -74.2,18.1
  """

const south_america = """
  -77.2,8.5 -75,11 -71.7,12.4 -68,10.7 -62,10.6 -57.5,6.2 -52.3,4.9 -50,1.5 -50,-0.2 -44.3,-2.4
  -40.5,-2.8 -38.5,-3.7 -35.3,-5.4 -34.9,-8.7 -38.5,-13 -39.2,-17.7 -41.5,-22.5 -43.2,-23 -48.3,-25.6
  -48.8,-28.6 -54,-34.7 -58.2,-34.2 -56.8,-36.8 -58,-38.4 -62,-39 -62.5,-41 -65,-41 -64,-42.7
  -67.5,-46 -65.8,-47.5 -69,-51.3 -65.3,-54.8 -69,-55.5 -74.5,-52.5 -75.4,-47 -73.2,-44 -73.5,-37.3
  -71.6,-33 -70.2,-21 -70.5,-18.2 -76,-14.4 -81.2,-5.4 -79.9,-2.8 -80.8,-1 -77.3,3.8 -78,7.2
  """

const europe = """
  -9.4,38.7 -8.7,41 -9.1,43.2 -1.7,43.4 -1.2,46 -4.7,48.4 -1.5,48.9 1.5,50.3 5,53 8.7,53.8 8.3,56.8
  10.5,57.6 10.3,54.3 14,54 20.5,54.8 21.5,57.3 24.2,57.3 23.6,59.2 30,60 22,60.2 21.3,62.8 25.3,65
  22.5,65.8 17.4,62 18.8,59.7 16,56.2 13,55.5 10.7,59.3 7.5,57.8 4.4,58.6 5,62 11,64.8 14.5,68 18.9,69.7
  26,71.1 31,70 41,67.3 39,66 33.5,66.5 37,64 44,66.4 54,68.6 66,69 60,64 59,55 57,51 51.5,47
  47,45 49,41.5 41.5,42 37.5,45 33.7,44.5 31,46.6 28,43.3 29,41.1 23.3,40.4 24,38 22.3,36.5 19.4,40.4
  19.4,41.9 13.3,45.7 12.3,44.5 15,42 18.4,40.1 16.8,40.3 17.1,39 15.8,38 15.6,40 11,42.5 9,44.4
  6.3,43.1 3.3,43.3 3,41.8 -0.2,39.7 0,38.6 -2.1,36.8 -5.6,36.2 -6.8,37.2 -8.9,37
  | -5.5,50.1 -3.2,51.3 -5.2,51.8 -3,54 -5,54.8 -6,56.7 -5,58.6 -3,58.6 -3.8,57.7 -1.8,57.5 -2.6,56.1
  0.2,53.2 1.7,52.7 1.1,51
  | -10,51.6 -9.2,53 -10,54.2 -7.4,55.3 -5.7,54.5 -6.4,52.2
  | -22,64 -25,65.6 -25,67 -21,67 -19.5,66.2 -16,66.5 -13.5,65 -18.7,63.4
  | 12.5,38 15.4,38.1 15,36.7
  | 8.3,40.9 9.3,42.9 9.7,39.2 8.5,39
  | 14,79.6 26,80.2 17,76.6
  | 52,71.6 56,75.2 68,76.9 58,74 57,70.6
  """

const africa = """
  -5.8,35.7 -2,35.1 3,36.8 10.8,37.2 10.3,33.9 15.2,32.3 19,30.3 21.5,32.9 29,30.9 32.3,31.2
  32.5,29.7 37,21.5 38.8,16.5 43.2,11.7 44.5,10.4 51.2,11.9 48,4.5 41.5,-1.7 39.2,-4.8 39.3,-6.8
  40.7,-14.8 34.8,-19.9 35.5,-24 32.8,-25.8 31,-29.9 25.6,-34 20,-34.8 18.4,-34.2 18,-31.5 15,-26.7
  14.4,-22.4 11.8,-17.5 13.7,-11.6 13.2,-8.8 12,-5 8.8,-0.9 9.7,3.6 6,4.3 4.4,6.3 -2,4.8 -7.6,4.4
  -13,8 -16.6,12.2 -17.5,14.7 -16.1,18 -17,21.2 -14.6,26 -12.9,27.9 -9.8,29.9 -9.3,32.5 -6.8,34
  | 49.3,-12 50.4,-15.6 47.1,-24.9 44.2,-25.2 43.3,-22 44.4,-16.3
  """

const asia = """
  66,69 69,73 73,72 80,73.4 88,75.3 104,77.7 113,75.8 110,74 128,73.3 131,71 141,72.7 160,69.8
  170.3,69.7 180,68.8 -171,66.1 -173,64.3 -179,65.6 179,62.4 170,60.2 164,59.8 162,55 156.7,51
  155.8,56.5 162,61.5 154,59.3 143,59.3 135.5,54.8 141.3,53 140.2,48.4 135,43.4 131,42.8 127.5,39.6
  129.4,35.4 126.4,34.5 126.5,37.5 124.4,39.9 121.4,40.7 117.8,38.8 122.4,37.1 119.4,34.9 122,30
  119,25.1 114,22.3 108,21.5 105.7,19 109.2,14 109,11.4 105,8.7 100.5,13.4 99.3,10 103.3,4.9
  104.1,1.4 101.2,2.9 98.3,8.2 97.4,16.8 94.4,16 91.5,22.6 87,21.3 80.3,15.6 80.3,13.1 79.8,10.3
  77.5,8.1 74.5,14 72.8,19 72.5,21.6 70.4,20.9 67,24.8 66.4,25.5 57.4,25.7 56.5,27.1 52.5,27.2
  48.5,30.3 50.6,25 54,24.1 56.2,26 59.8,22.4 55.2,17.2 43.6,12.7 42.6,16.8 35,28 32.5,29.7 32.3,31.2
  34.4,31.5 36,36.6 28,36.7 26.3,39.8 29,41.1 34.5,42 38.5,41 41.5,42 49,41.5 49.3,37.5 53.8,37
  52.7,42 50.6,44.5 53,46 51.5,47 57,51 59,55 60,64
  | 130.5,31.1 129.7,33.3 133,35.6 136,36 137,37.2 139.4,38.5 140.3,41.3 141.7,45.4 145.5,43.4 141.6,42
  142,39.4 141,38.3 141,37 140.8,35.7 135.8,33.5 132,32.8
  | 80.1,9.7 81.9,7.2 80.3,5.9
  | 95.3,5.6 98,4.6 106,-3.1 105.4,-5.8 101.5,-3.2
  | 106,-6.1 114.4,-7.3 114.4,-8.7 106.3,-7.5
  | 109.2,1.6 113,3.2 116.8,6.9 119,5.2 116.2,-3.9 110.3,-2.9
  | 120.7,18.5 122.3,18.3 122,14.5 125.5,12 126.4,7 122.4,7 123,11.5 120.1,15
  | 120,0.8 125,1.4 121.3,-1 123,-4.5 119.4,-5.5
  """

// Samoa has been enlarged, so that there is room to land on it.
const oceania = """
  115.7,-32 113.4,-25.5 114.1,-21.9 121,-19.6 125.8,-14 129.5,-15 131,-12.1 136.8,-12.1 135.5,-14.9
  140.7,-17.6 142.4,-10.9 146.3,-18.9 150.8,-22.6 153,-25.2 153.3,-27.5 153,-31 151.3,-33.9
  149.9,-37.5 146.3,-39 140.7,-38 137.8,-33.2 135.6,-34.8 131.2,-31.5 126,-32.3 123.6,-33.9 118,-35.1
  115.1,-34.3
  | 144.7,-40.8 148.2,-40.9 147.8,-43.2 146,-43.5
  | 131,-1.2 138,-1.6 145,-4.4 150.5,-10.6 144.2,-7.7 142.6,-9.2 138,-8.3 137.8,-5.3 133,-4
  | 172.8,-34.5 176.2,-37.6 178.4,-37.6 178.9,-38 178.5,-39.1 177.2,-39.5 175.4,-41.6 173.8,-39.3 174.6,-37.3
  | 172.6,-40.6 174.2,-41.8 170.6,-45.9 169,-46.6 166.5,-45.9
  | -175,-14 -171.8,-13.8 -168.5,-14.6 -168,-17.5 -171.5,-19.5 -175.5,-17.5
  | 177.3,-17 180,-16.2 179.3,-18.6 177.2,-18.8
  """

const antarctica = """
  -180,-78 -158,-77.5 -146,-75.8 -126.1,-73.1 -104,-74.8 -101,-72 -80,-73 -69,-71 -66,-66.5 -57,-63.3
  -62,-68 -61,-74.5 -48,-77.7 -36,-78 -26.5,-75.5 -11,-71.2 0,-70.2 12,-70 27,-70 34,-68.6 39,-69.7
  53,-65.9 62.9,-67.6 69.5,-67.8 73,-69.8 78,-68.6 86,-67 102,-65.6 120,-66.8 135,-66 153,-68.5
  170.3,-71.4 163,-75.5 167,-77.6
  """
