import ../art/sprite { line }
import ../rules/geometry { point }

test "lettering is escaped" {
  sign = Sprite { name: "sign", labels: [Label { text: `<a> & "b"`, at: point(0, 0), size: 9 }] }
  expect still([sign]).contains(">&lt;a&gt; &amp; &quot;b&quot;</text>")
}

fn dot(x: Int) -> List<Sprite> {
  [Sprite { name: "dot", shapes: [line("M0 0h1", :white, 2)], at: point(F64(x), 5) }]
}

test "only what changes is animated, and a pause takes two frames" {
  times = List.filled_by(5, i => Microseconds(i * 100_000))
  markup = looping(times, dot(100), time => dot(min(Int(time.in_milliseconds()), 100)))

  expect markup
    == `<g data-name="dot" opacity="1"><g transform="translate(100 5)">`
      + `<animateTransform attributeName="transform" type="translate" values="0 5;100 5;100 5" `
      + `keyTimes="0;0.25;1" dur="400ms" repeatCount="indefinite"></animateTransform>`
      + `<path d="M0 0h1" fill="none" stroke="#ffffff" stroke-width="2"></path></g></g>`
      + "\n"
}
