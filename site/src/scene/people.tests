import ../measuring { Bounds, art_polygons, made_solid, placed, sprites, strokes }

test "a body's tiles stand on its hips, or sit on the ground" (
  person: Person,
  pairing: Pairing,
  conditions: Conditions,
  time: Time,
) {
  // The helpers would pass over a courier who's fading, or out of sight.
  drawn = pieces(person, pairing, conditions, time).map(it => made_solid(it, even_if_hidden: true))
  body = sprites(drawn, "person")[0]
  corners = art_polygons(body.art).flat_map(tile => tile.corners)
  bounds = Bounds(corners.map(corner => placed(corner, body.pose)))
  expect body.art.value.all(layer => layer.is_laid(body.progress))
  expect bounds.has(body.pose.at) and bounds.top < body.pose.at.y - 550.0
  expect bounds.right - bounds.left > 250.0
  if strokes(drawn, "leg").is_empty() { expect bounds.bottom.is_near(6_600.0, 15.0) }
  expect strokes(drawn, "hand").map(hand => hand[1]) == strokes(drawn, "arm").map(arm => arm[2])
}
