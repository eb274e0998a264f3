// The numbered insets beside the chart.
import ./art/demonstrations { Inset, close_up_scale, close_up_shift, inset_area }
import ./art/sprite { coordinates, view_box }
import ./bars { Bars }
import ./card
import ./clock
import ./picture { Sprites }

const close_up_range = 330.0

pub view Insets() {
  <ol class="insets">
    for i, inset in demonstrations.insets(card.course) key i {
      <li id={inset.name}>
        <b class="numeral">{i + 1}</b>
        <Demonstration inset={inset}/>
        <p>{inset.caption}</p>
      </li>
    }
  </ol>
}

view Demonstration(inset: Inset) {
  <svg class="picture" viewBox={view_box(inset_area)} aria-hidden="true">
    <Sprites sprites={demonstrations.sprites(inset, card.crossing, clock.phase)}/>
    if inset == :close_up { <CloseUp/> }
  </svg>
}

// All of this moves at every frame, so it leaves out the letters that are too far off to be seen.
view CloseUp() {
  live shift = close_up_shift(card.course, card.position.progress)
  live legs = card.course.legs_near(card.course.holds[card.hold], close_up_range)

  <g transform="translate({coordinates(@shift)}) scale({close_up_scale})"><Bars legs={@legs}/></g>
}
