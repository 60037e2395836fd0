// Writes the poster as one animated SVG file, from the same frames that the page draws.
import markup
import unicode
import ../design { Design }
import ../drawing/paint { Patch }
import ../drawing/piece { Pen }
import ../rules/gorge { poster_size }
import ../rules/phrase { Phrase }
import ../rules/story { Ending }
import ../scene/caption
import ../scene/poster { Lettering }
import ../scene/rope { grout }
import ./recording { Recorded, RecordedSprite, RecordedStroke, record }
import ./smil

pub fn name(design: Design<Phrase>) -> Text {
  words = unicode.split_where(
    unicode.lower(design.new_words.wording().replace("'", "")),
    it => not unicode.is_word_char(it),
  )
  (words.filter(word => not word.is_empty()) + ["bridge.svg"]).join("-")
}

// A style can't stop SVG's own animations, so this swaps the story for a still of its end.
const less_motion_style = "<style>@media (prefers-reduced-motion: reduce) "
  + `{ #story { display: none } #still { display: inline } }</style>`

// An Html can't take data in an <animate>, so the file is built as text. The title is the only part
// that holds anything typed, and it goes through an Html to be escaped.
pub fn text(design: Design<Phrase>) -> Text {
  Design { old_words, new_words, conditions, light, ending } = design
  title: Html = "<title>{poster.description(old_words, new_words)}</title>"
  lettering = Lettering(old_words, new_words)
  var lines: List<Text> = [
    "<svg xmlns='http://www.w3.org/2000/svg' viewBox='0 0 {poster_size} {poster_size}' role='img'",
    "  style='background:{grout}'>",
    title.xml(),
    less_motion_style,
    // Tiles run over the edge, and would show in a window that isn't square.
    "<clipPath id='edge'><rect width='{poster_size}' height='{poster_size}'/></clipPath>",
    "<g clip-path='url(#edge)' stroke-linejoin='round'>",
    "<g style='will-change:transform'>{paths(poster.backdrop(light))}{credit()}</g>",
  ]
  moving = record(ending, time => poster.frame(lettering, conditions, time))
  lines.push("<g id='story'>")
  for index, item in moving { lines.push(element(item, "line{index}", ending)) }

  // The still's pieces are recordings in which nothing moves, since those need no animations. So
  // one writer does both, and the still can't be drawn differently from the story.
  finished = poster.frame(lettering, conditions, story.length).filter(item => item.opacity > 0.0)
  lines.push("</g><g id='still' display='none'>")
  for index, item in finished {
    lines.push(element(Recorded.at_rest(item), "still{index}", ending))
  }

  lines.push("</g></g></svg>\n")
  lines.join("\n")
}

fn paths(patches: [Patch]) -> Text {
  patches.map(patch => "<path fill='{patch.color}' d='{patch.path}'/>").join("")
}

fn credit() -> Text {
  lines = List.filled_by(caption.credit.size, i => {
    "<text x='{poster_size / 2}' y='{caption.baseline(i)}'>{caption.credit[i]}</text>"
  })

  "<g fill='{caption.ink}' font-family=\"{caption.font_family}\" font-size='{caption.font_size}' "
    + "text-anchor='middle'>{lines.join("")}</g>"
}

fn element(item: Recorded, id: Str, ending: Ending) -> Text {
  shape = match item.shape {
    :sprite(sprite) => sprite_element(sprite, ending)
    :stroke(stroke) => stroke_element(stroke, id, ending)
  }

  smil.group(item.opacity, ending, "<g class='{item.name}'>{shape}</g>")
}

fn sprite_element(sprite: RecordedSprite, ending: Ending) -> Text {
  var layers = ""
  for i, layer in sprite.art.value {
    layers.add(smil.group(sprite.layer_opacities[i], ending, paths(layer.patches)))
  }

  // The innermost group applies first, so this is the order that Pose.transform gives the page.
  scaled = smil.group(sprite.scale, ending, layers)
  sheared = smil.group(sprite.shear, ending, scaled)
  rotated = smil.group(sprite.rotate, ending, sheared)
  smil.group(sprite.translate, ending, rotated)
}

// The pens share one animated path.
fn stroke_element(stroke: RecordedStroke, id: Str, ending: Ending) -> Text {
  "<defs><path id='{id}' d='{smil.final_value(stroke.path)}'>"
    + "{smil.animations(stroke.path, ending)}</path></defs>"
    + stroke.pens.map(pen => traced(id, pen)).join("")
}

fn traced(id: Str, pen: Pen) -> Text {
  "<use href='#{id}' fill='none' stroke='{pen.color}' stroke-width='{pen.width}' "
    + "stroke-dasharray='{pen.dashes else "none"}' stroke-linecap='{pen.cap()}'/>"
}
