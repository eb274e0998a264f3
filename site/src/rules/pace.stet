// How fast she goes, on the page or in a poster, as a multiple of her usual pace.
pub table Pace | speed: Int {
  usual        | 1
  hurried      | 4
}

// What a claim expects of each pace. She has none while she's paused.
pub spec fn times_as_fast(pace: Pace?) -> Int {
  match pace {
    none => 0
    some(:usual) => 1
    some(:hurried) => 4
  }
}
