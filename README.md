# Words Across the Gorge

This web page makes an animated mosaic poster from two phrases: one that you want to let go of, and one
to take its place. The old phrase hangs across a gorge as a gray, fraying bridge. A courier carries a
golden cord over it, weavers tie the new phrase above it, and only then is the old one cut loose.

It's after Q'eswachaka, the grass bridge over the Apurímac River in Peru, which the Quechua communities
of Huinchiri, Chaupibanda, Choccayhua and Ccollana Quehue renew each year. The poster shows only work:
twisting cord, carrying, hauling, tying and cutting. It isn't a record of how they do it. The banks' two
levels, for one, are there so that both phrases can be read at once.

**Nobody has checked the communities' names against a source, and every poster carries them. The page
and its saved files have been tried only in Chromium.**

## Make a poster

You need Stet, whose pages are experimental, and Node 22.15 or later. Run this in the project's folder:

    stet run --watch

1. Open http://127.0.0.1:8080.
2. Under "A phrase to let go of", replace the text with `I am not good enough`.
3. Under "A phrase to take its place", replace it with `One day at a time`.
4. Press **Weave it across**, and the story plays for 50 seconds.
5. Press **Save the animated poster**. The browser downloads `one-day-at-a-time-bridge.svg`, which plays
   when you open it in a browser.

Before you save, you can set the wind, the slack and the light, and have the story repeat. You can also
pause, move along the timeline and zoom in. To show a friend, send them the page's address. To host the
page yourself, run `stet release`, which writes the site to site/dist.

## What is proved, and what is only tested

Stet proves rules about a model that says where the bridges, the letters and the people are. For every
moment, wind, slack and phrase, the banks are always joined, no person ever falls, and hanging letters
are large, in order and clear of the other phrase. It also proves that the rows spell the phrase, that a
repeating story fades gently back to its start, and that the page writes to no browser storage but the
tab's own. [The proved rules](#the-proved-rules) says exactly what each of those covers.

Everything else is only tested. That includes the artwork, the controls, links and reloads, and that the
page and the saved file draw what the model says. Nothing checks that the work is shown without ceremony.

These two commands run all the proofs and tests. The scripts in test/ are skipped without Chromium.

    stet prove --thorough
    stet test --thorough --scripts

## The exact rules

Lengths are in units, and the poster is 12,000 wide.

### The alphabet

Every visible character is either woven, accent and all, or the phrase is refused with the reason.

| What | Which |
|-|-|
| Letters, woven as capitals | A to Z, Ł and Ø |
| Accents above, one on any of A to Z | grave À, acute É, circumflex Ô, tilde Ñ, macron Ū, breve Ă Ğ, dot Ż, diaeresis Ü, ring Å, double acute Ő Ű, caron Š |
| Or one tail below | cedilla Ç, ogonek Ę, comma Ș Ț |
| Digits | 0 to 9 |
| Signs | `. , ' " ! ¡ ? ¿ : ; - + / ( ) & % ♥` and the space |
| Woven as several characters, which all count | Æ as AE, Œ as OE, … as three dots, and any letter whose capital is several of the above, such as ß as SS and ﬁ as FI |
| Woven as a plain sign | ‘ ’ ʼ ´ and \` as the apostrophe, “ ” „ « and » as the double quote, – and — as the hyphen, and ❤ as ♥ |

A digit or a sign takes an accent too. Anything else but the bar, `|`, is refused by name. That includes
a letter with two accents, such as Ệ, an accent on Ł, Ø, Æ or Œ, and an accent that's wider than its
letter, as in Ĩ and Ĭ. Invisible characters are ignored, and a run of spaces counts as one.

### Rows

- Each phrase has one or two rows of up to 24 characters. It stays on one if it fits and has no bar.
- A longer phrase breaks at a space, which belongs to neither row. Of the spaces that let both rows fit,
  it takes the one that makes their counts closest, and in a tie the top row is the longer. It never
  breaks inside a word or at a hyphen. If no space will do, it's refused with its count.
- A bar chooses the break, anywhere in a phrase of any length. The bar and any spaces beside it aren't
  woven or counted.
- A character with no tiles is refused first. Then come more than one bar, an empty row, and a row of
  over 24, top first. A refusal keeps the last good bridge, rows and all.
- The rows carry through the address, **Let this one go next**, **Undo** and the saved poster. Its name,
  and the descriptions for screen readers, have one space for the break.

### The buttons

- **Let this one go next** makes the new phrase the old one, ready for another.
- **Undo** is then offered, whatever you type in the new field, until you use it, edit the old field,
  weave or reload. Enter weaves nothing while a field is blank or refused, so Undo then stays.
- Undo restores both fields as they were just before the latest press, with their bridges and the
  address. It leaves the settings as they are.
- After you press either of those two, no other working button lies in any part of the place that it had,
  at any width from 320 to 1,920 pixels. Undo's place is left empty while it's away, and on a narrow
  screen the labels take two lines.
- No button covers the poster, zoomed in or not.

### Playing and repeating

With Repeat off, the story ends with the new words swaying. With it on, whether by the switch or by a link,
a return of four seconds follows the story in every round. So nothing jumps, appears or vanishes as the
poster starts over.

| From | In the return |
|-|-|
| 50 s | The gray bridge fades back in with its words, and the courier fades from the far bank. |
| 51.4 s | The golden bridge fades away. |
| 52.8 s | The courier fades in at the start with the cord, and the rope on that bank is lowered to hand height. |

- Each fade takes over a second, and a bridge fades as one, with its letters hanging. The landscape and
  the credit don't fade, and the wind and the river go on. A round's last frame is its first, to within
  2 units.
- With Repeat on, the timeline runs to 54 s, and can be paused in the return, whose narration is "The
  story begins again." At 50 s exactly, the poster is still the finished one.
- During the return, turning Repeat off goes back to 50 s. **Start again** and **Weave it across** go to
  the start from anywhere, and so does an edit to the old field at any time after 37.5 s.
- Any edit to the new field, woven or refused, goes to 44 s from anywhere earlier and to 50 s from the
  return. With Repeat on it also pauses the story, so the phrase never fades while you type it. Play,
  **Start again** and **Weave it across** set it going again. No other typing pauses it.

### The saved file

- It's an SVG that plays with no script, and holds or repeats as the page does. Saved files have run from
  1.8 to 3.6 MB, and are to stay under 5 MB.
- In a browser that asks for less motion, it shows the finished poster, wholly still. So does a viewer
  that can't animate.
- It keeps the rules for the bridges, letters and people to within about a pixel, and nothing in it
  that's over 1% opaque jumps in the return.
- It's sampled 20 times a second and thinned to keyframes, so it smooths over anything quicker. Between
  two samples, whatever hits the river can lag by about 65 units, and a quick arm by 40.

### Links and reloads

- The address holds the phrases and all the settings, and follows a change within 400 ms. That puts the
  phrases in your browser's history, and the site's host sees them when that address is loaded.
- Of a field with over 200 bytes, the address holds just the bridge's phrase. The same goes for a refused
  field, if it and that phrase come to over 320. An old link whose field was refused for its length, or
  for a bar, now weaves it if it divides into two rows.
- An address that's opened in a new tab, or a different one in this tab, shows just what it holds.
- A reload brings back both fields exactly as typed, with their messages, their bridges and the settings,
  however soon it follows a change. Loading the very address that the tab is showing counts as a reload,
  once that address has followed the last change. So does trying again after a reload has failed.
- For that, each change is stored at once in the tab's session storage. Beyond the address, nothing that
  you type is sent anywhere, or stored anywhere else, and there are no cookies. A browser may hold on to
  that storage to reopen a closed tab, but the page doesn't show it then, and writes over it.
- Each field can have at least 100,000 characters. The only limit is the browser's room, which in Chromium
  is about 5 million plain letters for the two together. Past that, or in a browser that won't let the page
  store anything, a reload shows what the address holds.

### The artwork

- The old words are gray and the new ones golden. In every light, their contrast is at least 7 with their
  grout, and 3 with the landscape. The credit names the communities, fits the poster and stands out.
- The tiles read as what was typed. A hanging letter is upright, and nothing hides it. The old letters
  tumble once they're cut loose, and aren't meant to be read after that.
- Each bridge has its own number of rows. Two rows have tiles of the same size, and a middle cord between
  them that falls when they do.
- Each letter is knotted to the line above it and the line below, by its own tiles and not by its mark.
  In a window of 1280 by 800, a tail is at least 7 pixels deep and 4 above its line, and an accent is at
  least 3 below its own.
- The courier holds the cord and the handrail, and passes the cord from hand to hand. The teams hold the
  ropes. The weavers reach from handrail to footway, and both rows' letters and the netting appear at
  their hands as they move inward. Once it's tied from bank to bank, they walk back to their banks.
- The cutters' blades reach every line, and both are in the old footway as it parts. The cutters stand up
  afterward. Nobody is behind a letter for the two seconds before the cut.
- Everyone stands or sits on stone or a footway, and no limb is stretched. Those who stand wear pale blue
  trousers, which are far from skin in hue and have a contrast of 3 with the rock behind them.
- Movement is smooth, and no footway lurches under anyone.

### The proved rules

All but the last are proved of the model in site/src/rules, for every millisecond of the story and its
return. The proofs don't rule out a panic: an index or a sum that the compiler can't prove safe is
checked at run time.

- **The banks are always joined.** The courier is across before the new cables leave the bank. The
  weaving grows from the banks, and never comes undone before the return. The old bridge stands until
  the new one is tight and woven from end to end, and it's cut by the story's end. In the return, one
  bridge or the other is always whole.
- **No person ever falls.** Everyone stands on their own level: on a bank, on the old footway before the
  cutting starts, or on a woven part of the new one. Nobody leaps along the way while they can be seen,
  and the weavers meet without passing each other. From two seconds before the cut until the new bridge
  has faded, everyone is on a bank, back from its edge.
- **Letters are large and in order, however they sag.** Each row is centered between the banks, with gaps
  between its letters. A column of tiles is at least 50 units wide, and a capital is over 3% of the
  poster's height, or 4% on one row. A hanging bridge is nowhere steeper than about 31 degrees, and each
  letter follows its slope to within 10 units.
- **The phrases and their rows never touch.** From the first knot until the cut, and again in the return,
  the new footway is clear above the old handrail. However a bridge hangs, a letter's room is at least
  70 units above the middle of the line under it, and as far below the one over it. Two rows are at least
  140 apart. That a letter's tiles, with any accent or tail, fit its room is only tested.
- **The rows spell the phrase.** A phrase is accepted exactly when it isn't blank, every character but a
  bar has tiles, and it fits one row or divides as "Rows" says. It breaks where that says. Each character
  gets its own letter, in order, and only the spaces or bar at the break are left out. All this is of the
  text once it's been tidied. The tidying (capitals, spaces, quotes, ligatures and invisible characters),
  what counts as one character, which characters have tiles, and the reason for a refusal are only tested.
- **The return is gentle, and ends at the start.** A round takes 54 s, and playing with Repeat off never
  reaches the return. After 50 s, the old bridge fades wholly in and the new one wholly out. Of the
  people, only the courier fades. No fade takes less than a second, and at 54 s everyone stands where
  they started. That their poses, the ropes, the sway and the river also end as they start is only tested.
- **The page's code writes to no browser storage but the tab's session storage.** This proof doesn't
  cover cookies.

## The code

Each frame is a function of the phrases, the wind, the slack and the time. The page and the saved file
are both made from those frames.

| In site/src | What it holds |
|-|-|
| rules/ | The model and its claims. Before you make anything move, read looping.stet and rewind.stet. |
| drawing/ | Points, colors, tile laying, and the pieces that a frame is made of. |
| scene/ | The artwork, which poster.stet puts together. |
| saving/ | The recording of the frames, and the writing of the animated SVG. |
| design.stet, studio.stet | The five choices that make a poster, and the ones being worked on. |
| editing.stet, download.stet | What the form's controls do, including Undo and Save. |
| address.stet, reloading.stet | The links, and what's stored for a reload. |
| app.stet, controls.stet, picture.stet, player.stet | The views, and the story's clock. |

Each .tests file is named for the code or the subject that it tests. Five hold only helpers: using.tests
works the page, reading.tests reads its SVG, samples.tests has weather and phrases, and measuring.tests
and frame_rules.tests check frames. The scripts in test/ try the built page and its files in Chromium.

The page uses Stet's look, icons, toasts and extra/zoomable. It leaves widgets/range_slider, which is
for two thumbs, and uses the browser's own sliders. Undo is a plain button, since a toast's could be
dismissed while it still has to be offered. A reload's snapshot goes straight to Storage, and not through
storage.slot, since it's read just once and has to be removed if there's no room to replace it.
