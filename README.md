# Words Across the Gorge

An animated mosaic poster maker. A phrase that you want to let go of hangs across a gorge as a gray,
fraying bridge. It carries a golden cord over, a new phrase is woven above it, and only then is it
cut loose.

It's after Q'eswachaka, the grass bridge over the Apurímac River in Peru, which the Quechua
communities of Huinchiri, Chaupibanda, Choccayhua and Ccollana Quehue renew each year. The poster
shows only work: twisting cord, carrying, hauling, tying and cutting. It isn't a record of how they
do it. The banks' two levels, for one, are there so that both phrases can be read at once. Those who stand
wear pale blue trousers, so that their legs stand out from the rock and don't look bare.

Nobody has checked the communities' names against a source, and every poster carries them.

## Using it

    stet run --watch    # serves it at http://127.0.0.1:8080
    stet release        # writes the site to site/dist

- Type the two phrases, and press **Weave it across**. Each can have one or two rows of 24 characters,
  from the alphabet below.
- Set the wind, the slack and the light. You can pause, move along the timeline and zoom in. No button
  covers the poster.
- **Save the animated poster** downloads an SVG of about 2 to 3.5 MB, which plays in a browser with no script.
  Like the page, it ends with the new words swaying, unless you've set the story to repeat. In a browser
  that asks for less motion, either kind shows the finished poster, wholly still.
- **Let this one go next** makes the new phrase the old one, ready for another. **Undo** is then offered,
  whatever you type in the new field, until you use it, edit the old field, weave or reload. It restores
  both fields as they were just before the latest press, with their bridges and the address, and leaves
  the settings as they are. Enter weaves nothing while a field is blank or refused, so Undo then stays.
- After you press either of those two, no other working button lies in any part of the place that it had on
  the page. Undo's place is left empty while it's away, and on a narrow screen the labels take two lines.
- The address holds the phrases and all the settings, so you can send it to a friend. That also puts
  the phrases in your browser's history, and the site's host sees them when that address is loaded.
  It follows a change within 400 ms. Of a field with over 200 bytes, it holds just the bridge's phrase.
  The same goes for a refused field, if it and that phrase come to over 320. An old link whose field
  was refused for its length, or for a bar, now weaves it if it divides into two rows.
- A reload brings back both fields exactly as typed, with their messages, their bridges and the settings,
  however soon it follows a change. See "Reloading".

It's written in Stet, whose pages are experimental. The page and its saved files have been tried only
in Chromium.

## Reloading

- Each change is kept at once in the tab's session storage. Beyond the address, nothing that you type is
  sent anywhere, or stored anywhere else. A browser may hold on to that storage so that it can reopen a
  closed tab, but the page doesn't show it then, and writes over it.
- An address that's opened in a new tab, or a different one in this tab, shows just what it holds. Loading
  the very address that the tab is showing counts as a reload, once that address has followed the last
  change. So does trying again after a reload has failed.
- Each field can have at least 100,000 characters. The only limit is the browser's room, which in Chromium
  is about 5 million plain letters for the two together. Past that, or in a browser that won't let the page
  keep anything, a reload shows what the address holds.

## Repeating

The story takes 50 seconds. With Repeat on, a return of four more follows it in every round, on the page
and in the saved poster, so the poster never jumps as it starts over. Links that repeat get it too.

| From | In the return |
|-|-|
| 50 s | The gray bridge fades back in with its words, and the courier fades from the far bank. |
| 51.4 s | The golden bridge fades away. It waits for the gray one, so that the banks are always joined. |
| 52.8 s | The courier fades in at the start with the cord, and the rope on that bank is lowered to hand height. |

- Each fade takes over a second. The landscape and the credit don't fade, and the wind and the river go on.
- The timeline runs to 54 s, and can be paused in the return, whose narration is "The story begins again."
  At 50 s exactly, the poster is still the finished one.
- During the return, turning Repeat off goes back to 50 s. Typing in the old phrase's field goes to the
  start, as do **Start again** and **Weave it across**.
- Any edit to the new phrase's field, woven or refused, goes to 44 s from anywhere earlier and to 50 s from
  the return. With Repeat on it also pauses the story, so the phrase never fades while you type it. Play,
  **Start again** and **Weave it across** set it going again. No other typing pauses it.

## Two rows

- A phrase of up to 24 characters stays on one row, unless it has a bar.
- A longer one breaks at a space, which belongs to neither row. Of the spaces that let both rows fit, it
  takes the one that makes their counts closest, and in a tie the top row is the longer. It never breaks
  inside a word or at a hyphen. If no space will do, it's refused with its count.
- A bar, `|`, chooses the break, anywhere in a phrase of any length. The bar and any spaces beside it
  aren't woven or counted.
- A character with no tiles is refused first. Then come more than one bar, an empty row, and a row of
  over 24, top first. A refusal keeps the last good bridge, rows and all.
- The rows carry through the address, **Let this one go next**, **Undo** and the saved poster. Its name,
  and the descriptions for screen readers, have one space for the break.

Each bridge has its own number of rows. Two hang centered, in tiles of the same size, with a middle cord
between them, and their capitals are at least 3% of the poster's height. Each letter is knotted to the
line above it and the line below. Hands reach what they hold, tie or cut, and no arm is stretched.

The weavers tie both rows as they move inward, and then walk back to their banks. Both phrases hang with
nobody behind them for at least two seconds before the old one falls, with its rows and its middle cord.

## The alphabet

Every visible character is either woven, accent and all, or the phrase is refused with the reason.

| What | Which |
|-|-|
| Letters, woven as capitals | A to Z, Ł and Ø |
| Accents above, one on any of A to Z | grave À, acute É, circumflex Ô, tilde Ñ, macron Ū, breve Ă Ğ, dot Ż, diaeresis Ü, ring Å, double acute Ő Ű, caron Š |
| Or one tail below | cedilla Ç, ogonek Ę, comma Ș Ț |
| Digits | 0 to 9 |
| Signs | `. , ' " ! ¡ ? ¿ : ; - + / ( ) & % ♥` and the space |
| Woven as several characters, which all count | Æ as AE, Œ as OE, … as three dots, and any letter whose capital is several of the above, such as ß as SS and ﬁ as FI |
| Woven as a plain sign | ‘ ’ ʼ ´ and \` as the apostrophe, “ ” „ « and » as the double quote, – and — as the hyphen, and ❤ as ♥ |

A digit or a sign takes an accent too, if you manage to type one on it.

Anything else but the bar is refused by name. That includes a letter with two accents, such as Ệ, an accent on Ł, Ø,
Æ or Œ, and an accent that's wider than its letter, as in Ĩ and Ĭ. Invisible characters, which come with
pasted text, are ignored, and a run of spaces counts as one.

## The rules

### Proved

These are proved of the model in site/src/rules, which says where the bridges, the letters and the people
are. They hold for every millisecond of the story and its return, every wind and slack, and every phrase.
Lengths are in units, and the poster is 12,000 wide.

That the page and the saved file draw what the model says is only tested. So are the letters' shapes,
and that each one's tiles, with any accent or tail, fit the room that the model gives it. The proofs
don't rule out a panic: an index or a sum that the compiler can't prove safe is checked at run time.

- **The banks are always joined.** The courier is across before the new cables leave the bank. The
  weaving grows from the banks, and never comes undone before the return. The old bridge stands until
  the new one is tight and woven from end to end, and it's cut by the story's end. In the return, one
  bridge or the other is always whole.
- **The return is gentle, and ends at the start.** A round takes 54 s, and playing with Repeat off never
  reaches the return. After 50 s, the old bridge fades wholly in and the new one wholly out. Of the
  people, only the courier fades. Each fade takes at least a second, and at 54 s everyone stands where
  they started. That their poses, the ropes, the sway and the river also end as they start is only tested.
- **Letters are large and in order, however they sag.** Each row is centered between the banks, with gaps
  between its letters. A column of tiles is at least 50 units wide, and a capital is over 3% of the
  poster's height, or 4% on one row. A hanging bridge is nowhere steeper than about 31 degrees, and each
  letter follows its slope to within 10 units. That letters stand out in color, and that nothing hides
  them, are only tested.
- **The phrases and their rows never touch.** From the first knot until the cut, and again in the return,
  the new footway is clear above the old handrail. However a bridge hangs, a letter's room is at least
  70 units above the middle of the line under it, and as far below the one over it. Two rows are at least
  140 apart.
- **The rows spell the phrase.** A phrase is accepted exactly when it isn't blank, every character but a
  bar has tiles, and it fits one row or divides as "Two rows" says. It breaks where that says. Each
  character gets its own letter, in order, and only the spaces or bar at the break are left out. So no
  word is split without a bar. All this is of the text once it's been tidied. The tidying (capitals,
  spaces, quotes, ligatures and invisible characters), what counts as one character, which characters
  have tiles, and the reason given for a refusal are only tested.
- **No person ever falls.** Everyone stands on their own level: on a bank, on the old footway before the
  cutting starts, or on a woven part of the new one. Nobody leaps along the way while they can be seen,
  and the weavers meet without passing each other. From two seconds before the cut until the new bridge
  has faded, everyone is on a bank, back from its edge. That a footway doesn't lurch under them is only
  tested.

One more is proved of the page itself: **its code writes to no browser storage but the tab's session
storage.** That says nothing of cookies, of which it sets none. What it keeps, when it brings that back,
and the rules for pausing, Undo and the buttons' places are only tested.

### Only tested

| What | Where | When |
|-|-|-|
| A drawn bridge joins the banks, its letters hang upright, every body stands or sits on something, and no limb is stretched | frame_rules.tests, scene/poster.tests and people.tests | In all four pairings of rows, each tenth of a second at the extremes of wind and slack, and generated frames |
| Two full rows are tied from both ends, all before the cut, and fall with their middle cord | scene/poster.tests | On either bridge and both, in a gale |
| Each bridge fades as one, and hangs with its letters as it does. A round's last frame is its first, to within 2 units, and nothing jumps, appears or vanishes on the way | scene/returning.tests | Every 5 or 10 ms of the return, in one row and two, and generated wind and slack |
| The timeline, the narration, Repeat and the fields treat the return as this page says | player.tests and test/repeating.mjs | Playing and paused, over two rounds |
| The new phrase never fades by itself after an edit, which pauses the story only with Repeat on | player.tests | Five kinds of edit at six moments, playing and paused |
| Trousers are far from skin in hue, have a contrast of 3 with the rock behind them, and show in a screenshot | scene/coloring.tests and test/on_screen.mjs | At 47 s, in each light |
| There's stone where people stand | scene/banks.tests | At dawn |
| Nothing visible is dropped: it's woven or refused, as the alphabet above says | rules/alphabet.tests | Every character in Unicode, and generated text |
| A phrase breaks, or is refused with the right reason, as a model written from this page says | rules/alphabet.tests, breaking.tests and controls.tests | Three words of every length, and generated text |
| The tiles read as what was typed | scene/spelling.tests | Every character and accent, and generated phrases |
| Letters are knotted to the lines above and below them | scene/knots.tests | The same |
| In a window of 1280 by 800, a tail is at least 7 pixels deep and 4 above its line, and an accent 3 below its own. A letter is tied by its own tiles, and not by its mark | scene/marks.tests | Every mark on each of A to Z, on one row and on each of two |
| The drawn bridge is tied from bank to bank before the cut, and its netting keeps up with the weavers | scene/knots.tests | Generated phrases, and through the weaving |
| Nothing hides a hanging letter | scene/covering.tests | Each second, more often after the cut, and generated frames |
| No part of anyone is behind a letter | scene/covering.tests | The two seconds before the cut |
| The old words are gray and the new golden. Their contrast is at least 7 with their grout, and 3 with the landscape | scene/coloring.tests | Every character, in every light |
| The courier holds the cord and the handrail, and passes the cord from hand to hand. The teams hold the ropes, the weavers reach from handrail to footway, letters appear at their hands, and the blades reach every line | scene/work.tests | Through each job, for one row and for two |
| Both blades are in the old footway as it parts, on the page and in the file. The cutters stand up afterward | scene/poster.tests, work.tests and saving/svg_file.tests | Across the range of wind and slack, and generated posters |
| The credit names the communities, fits the poster and stands out | scene/caption.tests | Every light |
| The saved file keeps the rules at the top of this table, to within about a pixel, and is under 5 MB | saving/svg_file.tests | Every 23 ms, every millisecond around the cut and the loops, and generated posters |
| The saved file returns as the page does, with no jump in anything over 1% opaque. A viewer that can't animate shows the finished poster | saving/svg_file.tests and test/repeating.mjs | In a gale, through the return, across both of its ends and in later rounds, with up to four full rows |
| The address opens the same page | studio.tests and rules/draft.tests | After each control is used, and generated text |
| A reload brings back the same page at once, and a link shows only what it holds | studio.tests, reloading.tests and rules/draft.tests | After each control is used, for each kind of field, in two tabs, and with storage full or damaged |
| The same, in the other ways that Chromium loads a page | test/reloading.mjs | Slow and failed reloads, Back, a tab that's opened from this one, the largest fields, and no storage |
| Undo restores the fields, the bridges and the address, and leaves the settings | studio.tests | Good, refused, blank and overlong fields |
| Undo stays while the next phrase is typed, and goes when this page says | studio.tests | Ten kinds of key and press, with that phrase woven, refused and blank |
| In Chromium, the file shows what the page does | test/saved_poster.mjs and two_rows_saved.mjs | Two posters, in each phase, between samples, and around the cut and the turns. Three with two full rows, at six moments |
| With less motion asked for, the file shows the story's end, and nothing moves | The same two, and test/on_screen.mjs | Holding and repeating posters |
| The letters, people and credit show in screenshots of the page and the file | test/on_screen.mjs | One poster as the weavers meet, and the letters of one with tails at 1280 by 800 |
| Two rows show in those screenshots, with their tails and accents, and everyone is on a bank | test/two_rows_on_screen.mjs | A second before the cut, at 1280 by 800, in each light, with no wind or slack and with the most |
| No working button takes the place of **Let this one go next** or **Undo** | test/buttons.mjs and app.tests | Every width from 320 to 1,920, with a mouse and a touch screen, and every tenth with other messages showing |
| No button covers the poster, zoomed in or not | app.tests | At 1280 by 800 and 390 by 844 |

Also only tested are smooth movement, the fraying, the dip and shudder, and the controls. Nothing checks
that the work is shown without ceremony, or that the communities' names are rightly spelled.

The old letters tumble once they're cut loose, and aren't meant to be read after that. The saved file is
sampled 20 times a second and thinned to keyframes, so it smooths over anything quicker. Between two
samples, whatever hits the river can lag by about 65 units of 12,000, and a quick arm by 40. The scripts
are skipped where there's no Chromium.

    stet prove --thorough
    stet test --thorough --scripts

## The code

Each frame is a function of the phrases, the wind, the slack and the time. The page and the saved file
are both made from those frames.

| In site/src | |
|-|-|
| rules/ | The story, the bridges, the phrases, their rows and the crew's places, with their claims |
| drawing/ | Points, colors, tile laying, and the pieces that a frame is made of |
| scene/ | The artwork, which poster.stet puts together |
| saving/ | Records the frames, and writes them as an animated SVG |
| the rest | The page's state and views |

The page uses Stet's look, icons, toasts and extra/zoomable. It leaves widgets/range_slider, which is
for two thumbs, and uses the browser's own sliders. Undo is a plain button, since a toast's could be
dismissed while it still has to be offered. What's kept for a reload goes straight to Storage, and not
through storage.slot, since it's read just once and has to be removed if there's no room to replace it.
