// The continents, and the stretch of open water that joins each pair of them.

pub table Continent | title: Str {
  north_america     | "North America"
  south_america     | "South America"
  europe            | "Europe"
  africa            | "Africa"
  asia              | "Asia"
  oceania           | "Oceania"
  antarctica        | "Antarctica"
}

pub table Shore | title: Str       | longitude: F64 | latitude: F64 {
  acapulco      | "Acapulco"       | -99.9          | 16.8
  apia          | "Apia"           | -171.8         | -13.8
  brisbane      | "Brisbane"       | 153.3          | -27.5
  cape_dart     | "Cape Dart"      | -126.1         | -73.1
  cayenne       | "Cayenne"        | -52.3          | 4.9
  chennai       | "Chennai"        | 80.3           | 13.1
  choshi        | "Choshi"         | 140.8          | 35.7
  dakar         | "Dakar"          | -17.5          | 14.7
  dar_es_salaam | "Dar es Salaam"  | 39.3           | -6.8
  davis         | "Davis"          | 78.0           | -68.6
  durban        | "Durban"         | 31.0           | -29.9
  exmouth       | "Exmouth"        | 114.1          | -21.9
  fortaleza     | "Fortaleza"      | -38.5          | -3.7
  gqeberha      | "Gqeberha"       | 25.6           | -34.0
  halley        | "Halley"         | -26.5          | -75.5
  iwaki         | "Iwaki"          | 141.0          | 37.0
  karachi       | "Karachi"        | 67.0           | 24.8
  kitty_hawk    | "Kitty Hawk"     | -75.7          | 36.1
  lisbon        | "Lisbon"         | -9.4           | 38.7
  los_angeles   | "Los Angeles"    | -118.3         | 33.8
  luanda        | "Luanda"         | 13.2           | -8.8
  maitri        | "Maitri"         | 12.0           | -70.0
  maloy         | "Måløy"          | 5.0            | 62.0
  mawson        | "Mawson"         | 62.9           | -67.6
  mumbai        | "Mumbai"         | 72.8           | 19.0
  new_york      | "New York"       | -74.0          | 40.6
  perth         | "Perth"          | 115.7          | -32.0
  pevek         | "Pevek"          | 170.3          | 69.7
  reykjavik     | "Reykjavík"      | -22.0          | 64.0
  rio           | "Rio de Janeiro" | -43.2          | -23.0
  salvador      | "Salvador"       | -38.5          | -13.0
  san_francisco | "San Francisco"  | -122.5         | 37.8
  sydney        | "Sydney"         | 151.3          | -33.9
  tarfaya       | "Tarfaya"        | -12.9          | 27.9
  tromso        | "Tromsø"         | 18.9           | 69.7
  valparaiso    | "Valparaíso"     | -71.6          | -33.0
}

// How much a port's own charts enlarge the land round it, to make room for a gate and a greeter.
pub table enlargement(shore: Shore) -> F64 {
  :chennai or :pevek => 1.5
  :apia or :lisbon   => 2.0
  :choshi or :iwaki  => 2.5
  :maloy             => 3.0
  :reykjavik         => 3.7
  else               => 1.0
}

pub table Ocean | title: Str {
  arctic        | "Arctic Ocean"
  atlantic      | "Atlantic"
  indian        | "Indian Ocean"
  pacific       | "Pacific"
  southern      | "Southern Ocean"
}

// Each pair is listed once. Even neighbours go by sea, since this card covers no other event.
pub table sea_lane(one: Continent, other: Continent) -> (Shore, Shore, Ocean)? {
  :north_america | :south_america => (:new_york, :cayenne, :atlantic)
  :north_america | :europe        => (:kitty_hawk, :lisbon, :atlantic)
  :north_america | :africa        => (:kitty_hawk, :dakar, :atlantic)
  :north_america | :asia          => (:san_francisco, :iwaki, :pacific)
  :north_america | :oceania       => (:los_angeles, :brisbane, :pacific)
  :north_america | :antarctica    => (:acapulco, :cape_dart, :pacific)
  :south_america | :europe        => (:fortaleza, :lisbon, :atlantic)
  :south_america | :africa        => (:salvador, :luanda, :atlantic)
  :south_america | :asia          => (:valparaiso, :choshi, :pacific)
  :south_america | :oceania       => (:valparaiso, :sydney, :pacific)
  :south_america | :antarctica    => (:rio, :maitri, :atlantic)
  :europe        | :africa        => (:reykjavik, :tarfaya, :atlantic)
  :europe        | :asia          => (:tromso, :pevek, :arctic)
  :europe        | :oceania       => (:maloy, :apia, :pacific)
  :europe        | :antarctica    => (:reykjavik, :halley, :atlantic)
  :africa        | :asia          => (:dar_es_salaam, :mumbai, :indian)
  :africa        | :oceania       => (:durban, :perth, :indian)
  :africa        | :antarctica    => (:gqeberha, :mawson, :southern)
  :asia          | :oceania       => (:chennai, :exmouth, :indian)
  :asia          | :antarctica    => (:karachi, :mawson, :indian)
  :oceania       | :antarctica    => (:perth, :davis, :southern)
  _              | _              => none
}
