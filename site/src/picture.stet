// Draws the poster on the page.
import ./rules/gorge { poster_size }
import ./scene/caption
import ./scene/light { Light }
import ./scene/poster

pub view Backdrop(light: Light) {
  <svg class="backdrop" viewBox="0 0 {poster_size} {poster_size}">
    for i, patch in poster.backdrop(light) key i {
      <path d={patch.path} fill="{patch.color}"/>
    }
    <g
      class="credit"
      fill="{caption.ink}"
      font-family={caption.font_family}
      font-size={caption.font_size}
      text-anchor="middle"
    >
      for i, line in caption.credit key i {
        <text x={poster_size / 2} y={caption.baseline(i)}>{line}</text>
      }
    </g>
  </svg>
}
