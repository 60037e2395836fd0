# Reviews

The owner has answered all six of the questions below, and README.md gives the rules as they now are.

## 2027-01-08, of b80f92f

**No bug found.** This review looked where the one below didn't, in the released page and its saved files,
in Chromium.

### Tried

- **Against the page before the ticket** (d02d558): apart from the legs, three posters were drawn exactly
  alike at 166 moments of the first 50 seconds, and a file saved with Repeat off was the same line for line.
- **Changing earlier choices:** 560 random edits, slides, seeks and undos in one tab. After every eighth, its
  poster and form matched those of a new tab at the same address. Also Back, with the browser's cache of
  pages turned off.
- **Touch and keys:** seven sizes of phone and tablet, drags of the timeline that are canceled or end where
  they began, and tabbing through every control. Also forced colors, doubled text, and the credit in a
  wider font.
- **A saved poster inside another page,** as an image, an object and a background. It played in each, and was
  wholly still with less motion asked for. Left to play as an image, one repeated for two rounds and
  another held.
- **On a wall:** the largest file ran at 49 frames a second or more, at up to 3840 by 2160. The page ran at
  60, and still kept time on a processor slowed six times, at 11 to 16.
- **The story before the return,** in frames 16 ms apart, with one row over two and two over one, in a gale.
  No person, rope or letter jumped: the longest step was 89 units of 12,000.

### For the owner to decide

The five questions below are still open. This one is small, and loses nothing.

1. **Should Undo keep clear of the finger on a touch screen?** At 390 by 844, tap the right end of "Let this
   one go next". That button drops to a second line and Undo takes the spot, so a second tap there after
   half a second undoes the first. A quick double tap doesn't. Undo lands there at 360, 412, 932 and 1,024
   pixels wide too.

## 2027-01-08, of 54ead73

**No bug found.** The built page and its saved files were tried in Chromium.

### Tried

- **Controls,** by real clicks and keys: the timeline's ends, Repeat and typing during the return, dead
  keys, double clicks on "Let this one go next" and Undo, going away and back, zoom, and windows from 320
  to 1,920 pixels wide.
- **Text:** 38 odd phrases, each followed by a reload, with bars, ligatures, loose accents, invisible
  characters, markup and the limits of a row. Also a paste of 1 MB, and broken or hand-edited links.
- **Saving:** twice running, with an edit during the save, and offline and then online. The largest file
  was 3.6 MB, and the slowest save took 7 s. Files matched the page between samples in the return, and
  with their clocks set a day and a week on. With two rows, an arm lagged by at most 22 units.
- **The proved rules,** read off the built page at 348 moments of each of three posters, at the extremes
  of wind and slack. The banks were joined, every foot was on stone or a footway, the bridges were at
  least 455 units apart, and no letter sloped by over 29 degrees.
- **Repeating:** nothing jumped in the return, in frames 4 ms apart. A saved file didn't stall as it
  started over, and the page's memory stayed level over three rounds.

### For the owner to decide

These are known, and none breaks a rule as it's written. Each could cost a user something.

1. **Should typing the new phrase pause a repeating poster?** With Repeat on, play to 52 s and add "!" to
   the new phrase. It goes to 50 s, as the ticket asks, but plays straight on. The words just typed are
   gone in 3 s, and aren't whole again for over half a minute. Each further key snaps it back to 50 s.
2. **Should Undo outlast the first key?** "Let this one go next" puts the cursor in the new field. One key
   there takes Undo away, and the phrase that was let go of is then in neither the address nor the
   browser's Back.
3. **Should a reload say what it dropped?** Type 201 of "x" over "base", and reload. The field reads
   "BASE", with no message, so a long paste that was being cut down is lost. A reload within 400 ms of an
   edit loses that edit too.
4. **Who will check the communities' names?** Every poster carries them, and there's no source here.
5. **Must it play in other browsers?** Only Chromium is here, so a poster for a wall is untried in Firefox
   and Safari.
