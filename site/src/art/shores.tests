import ../rules/chart { Chart }
import ../rules/crossing { every_crossing }
import ./tracing { Coast }

fn stands_on(coast: Coast, sprite: Sprite, feet: [F64]) -> Bool {
  feet.all(x => coast.has(sprite.at + point(x, 0)))
}

test "both gates and the greeter stand on the chosen continents, on every crossing" {
  (posts, shoes) = ([-42.0, 0.0, 46.0], [-20.0, 0.0, 18.0])
  var adrift = List<Text>()
  for crossing in every_crossing() {
    (near, far) = (Coast(Chart(crossing), crossing.from), Coast(Chart(crossing), crossing.to))
    name = "{crossing.from.name} to {crossing.to.name}"
    if not stands_on(near, gates(crossing)[0], posts) { adrift.push("{name}: departure") }
    if not stands_on(far, gates(crossing)[1], posts) { adrift.push("{name}: arrival") }
    if not stands_on(far, greeter(crossing, 0)[0], shoes) { adrift.push("{name}: greeter") }
  }

  expect adrift == []
}
