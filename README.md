# Words Across the Gorge

An animated mosaic poster maker. A phrase that you want to let go of hangs across a gorge as a gray,
fraying bridge. It carries a golden cord over, a new phrase is woven above it, and only then is it
cut loose.

It's after Q'eswachaka, the grass bridge over the Apurímac River in Peru, which the Quechua
communities of Huinchiri, Chaupibanda, Choccayhua and Ccollana Quehue renew each year. The poster
shows only work: twisting cord, carrying, hauling, tying and cutting. It isn't a record of how they
do it. The banks' two levels, for one, are there so that both phrases can be read at once.

## Using it

    stet run --watch    # serves it at http://127.0.0.1:8080
    stet release        # writes the site to site/dist

- Type the two phrases, and press **Weave it across**. Each can have 24 characters: A to Z, most
  accents, digits, common punctuation and ♥. Other scripts have no tiles, and the page says so.
- Set the wind, the slack and the light. You can pause, move along the timeline and zoom in.
- **Save the animated poster** downloads an SVG of about 2 MB, which plays in a browser with no script.
  Like the page, it ends with the new words swaying, unless you've set the story to repeat.
- **Let this one go next** makes the new phrase the old one, ready for another.
- The address holds the phrases, wind, slack and light, so you can send it to a friend. That also puts
  the phrases in your browser's history, and the site's host sees them when that address is loaded.

It's written in Stet, whose pages are experimental. The page and its saved files have been tried only
in Chromium.

## The rules

These are proved of the model in site/src/rules, for every millisecond of the story, every wind and
slack, and every phrase that's accepted.

- **The banks are always joined.** The old bridge stands until the new cables are tight and woven from
  end to end. By the story's end it's gone, and the new one is whole.
- **Letters stay readable.** They run in order between the banks, with gaps, in tiles no narrower than
  1/240 of the poster. No bridge is ever steeper than 31 degrees. From the first knot until the cut,
  the new footway is clear above the old handrail.
- **No person ever falls.** Everyone stands on a bank, on the old footway before the cut, or on a woven
  part of the new one. Nobody is on the old bridge once the cutting starts. The weavers meet, and
  never pass each other.

Drawing that model is only tested. Tests check every tenth of a second, at the extremes of wind and
slack, that a drawn bridge joins the banks and that every foot has ground under it. Page tests read the
SVG back at chosen moments, to see that letters hang upright between handrail and footway. The old
letters tumble once they're cut loose, and aren't meant to be read after that.

Also only tested are the alphabet, which text is accepted, smooth movement, the dip and shudder, the
caption, the controls and the saved file. That file is sampled 20 times a second and thinned to
keyframes, and test/saved_poster.mjs plays it in Chromium and compares it with the page.

    stet prove --thorough
    stet test --thorough --scripts

## The code

Each frame is a function of the phrases, the wind, the slack and the time. The page and the saved file
are both made from those frames.

| In site/src | |
|-|-|
| rules/ | The story, the bridges, the phrases and the crew's places, with their claims |
| drawing/ | Points, colors, tile laying, and the pieces that a frame is made of |
| scene/ | The artwork, which poster.stet puts together |
| saving/ | Records the frames, and writes them as an animated SVG |
| the rest | The page's state and views |

The page uses Stet's look, icons, toasts and extra/zoomable. It leaves widgets/range_slider, which is
for two thumbs, and uses the browser's own sliders.
