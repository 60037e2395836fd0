// Draws the poster on the page.
import ./drawing/piece { Piece, Sprite, Stroke }
import ./rules/gorge { poster_size }
import ./scene/caption
import ./scene/light { Light }
import ./scene/poster

pub view Backdrop(light: Light) {
  <svg class="backdrop" viewBox="0 0 {poster_size} {poster_size}">
    for i, patch in poster.backdrop(light) key i {
      <path d={patch.path} fill="{patch.color}"/>
    }
    <g
      class="credit"
      fill="{caption.ink}"
      font-family={caption.font_family}
      font-size={caption.font_size}
      text-anchor="middle"
    >
      for i, line in caption.credit key i {
        <text x={poster_size / 2} y={caption.baseline(i)}>{line}</text>
      }
    </g>
  </svg>
}

pub view Foreground(pieces: [Piece]) {
  <svg viewBox="0 0 {poster_size} {poster_size}" stroke-linejoin="round">
    for i, item in pieces key i {
      if item.opacity > 0.0 {
        <g class={item.name} opacity={item.opacity.round_to(2)}>
          match item.shape {
            :sprite(sprite) => <SpriteShape sprite={sprite}/>
            :stroke(stroke) => <StrokeShape stroke={stroke}/>
          }
        </g>
      }
    }
  </svg>
}

view SpriteShape(sprite: Sprite) {
  <g transform={sprite.pose.transform()}><Layers art={sprite.art} progress={sprite.progress}/></g>
}

// This is a view of its own so that it's left alone while the sprite only moves.
view Layers(art: piece.Art, progress: Int) {
  for i, layer in art.value key i {
    if layer.is_laid(progress) {
      for j, patch in layer.patches key j { <path d={patch.path} fill="{patch.color}"/> }
    }
  }
}

view StrokeShape(stroke: Stroke) {
  path = stroke.course.path(stroke.points)

  for i, pen in stroke.pens key i {
    <path
      d={path}
      fill="none"
      stroke="{pen.color}"
      stroke-width={pen.width}
      stroke-dasharray={pen.dashes}
      stroke-linecap={pen.cap()}
    />
  }
}
