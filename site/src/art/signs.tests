import ../rules/crossing { atlantic }

test "the scale bar is as long as one letter is drawn" {
  // This frame is 20 letters wide, so a letter takes 50 thousandths of it.
  frame = Area { left: 0, top: 0, width: 2000, height: 1200 }
  expect key(atlantic(), frame).shapes[1].path == "M58 34v8h50v-8"
}

test "on the way south, the compass points back to the left" {
  expect compass(Chart(Crossing(:europe, :antarctica))).degrees.is_near(-90, 10)
}
