// Draws sprites on the page.
import ./art/sprite { Sprite, coordinates, dash_offset, drawing_dashes, number }

pub view Sprites(sprites: [Sprite]) {
  for i, each in sprites key i { <Drawn sprite={each}/> }
}

pub view Drawn(sprite: Sprite) {
  <g data-name={sprite.name} transform={placement(sprite)} opacity={sprite.opacity}>
    for i, shape in sprite.shapes key i {
      <path
        d={shape.path}
        fill={shape.fill.css}
        stroke={shape.stroke.css}
        stroke-width={shape.width}
        pathLength={shape.drawn.map(_ => 1)}
        stroke-dasharray={shape.drawn.map(_ => drawing_dashes)}
        stroke-dashoffset={shape.drawn.map(dash_offset)}
      />
    }
    for i, label in sprite.labels key i {
      <text
        x={label.at.x}
        y={label.at.y}
        font-size={label.size}
        fill={label.ink.css}
        text-anchor={label.anchor.css}
      >
        {label.text}
      </text>
    }
  </g>
}

fn placement(sprite: Sprite) -> Text {
  "translate({coordinates(sprite.at)}) rotate({number(sprite.degrees)}) scale({number(sprite.scale, places: 3)})"
}
