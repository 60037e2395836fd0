#!/usr/bin/env node
// Looks at the pixels of the built page and of a saved file. The other tests read shapes, which a
// style, a clip or another layer could hide.
import assert from "node:assert/strict";
import { setTimeout as sleep } from "node:timers/promises";
import { press, seekFile, seekPage, setPhrases, setWindAndSlack, toggleRepeat } from "./support/controls.mjs";
import { checkLetters, laptop, measure } from "./support/pixels.mjs";
import { screenshot, withPage } from "./support/poster.mjs";

// The weavers have just met, and both phrases hang.
const bothPhrases = 33000;

const largeWindow = { width: 2000, height: 1600 };

// It takes a large window for the credit's strokes to fill whole pixels.
async function checkPixels(browser, tab, oldWords, newWords) {
  const seen = await tab.run(measure, await screenshot(browser, tab, largeWindow));
  checkLetters(seen, oldWords, newWords);

  // A standing body has 79 tiles, and an arm, a rope or a letter can be in front of some.
  assert.equal(seen.people.filter((tiles) => tiles >= 20).length, 14);

  assert.match(seen.credit.map((line) => line.words).join(" "), /Apurímac.*Quechua communities/);
  for (const line of seen.credit) {
    assert.ok(line.fits, `"${line.words}" runs off the poster`);
    assert.ok(line.inkedShare > 0.03 && line.inkedShare < 0.4, `"${line.words}" can't be seen`);
  }
}

await withPage(async ({ browser, page, save }) => {
  // The example is saved once holding, and once repeating.
  for (let saves = 0; saves < 2; saves++) {
    const playing = await save("we-hold-each-other-bridge.svg");
    await playing.run(seekFile, 0);
    const start = await playing.run(measure, await screenshot(browser, playing, laptop));
    checkLetters(start, "I MUST DO IT ALONE", "");

    const still = await save("we-hold-each-other-bridge.svg", { lessMotion: true });
    const onOpening = await screenshot(browser, still, laptop);
    await sleep(5000);
    assert.ok(await screenshot(browser, still, laptop) === onOpening, "the poster moved");
    await checkPixels(browser, still, "", "WE HOLD EACH OTHER");
    await page.run(toggleRepeat);
  }

  await page.run(setPhrases, "Fear", "Love");
  await page.run(seekPage, bothPhrases);
  await checkPixels(browser, page, "FEAR", "LOVE");

  const file = await save("love-bridge.svg");
  await file.run(seekFile, bothPhrases);
  await checkPixels(browser, file, "FEAR", "LOVE");

  // Every tile of a tail shows without zooming.
  const tails = "SĄ SA SIĘ SIE ŞU SU";
  await page.run(setPhrases, tails.toLowerCase(), tails.toLowerCase());
  await page.run(seekPage, 38800);
  for (const amount of [0, 100]) {
    await page.run(setWindAndSlack, amount);
    const saved = await save("są-sa-się-sie-şu-su-bridge.svg");
    await saved.run(seekFile, 38800);
    for (const tab of [page, saved]) {
      checkLetters(await tab.run(measure, await screenshot(browser, tab, laptop)), tails, tails);
    }
  }

  // All ten who stand show their trousers, though a hand, a rope or the other leg hides a part.
  await page.run(seekPage, 47000);
  for (const light of ["Dawn", "Noon", "Dusk"]) {
    await page.run(press, light);
    const { legs } = await page.run(measure, await screenshot(browser, page, laptop));
    assert.equal(legs.filter((points) => points >= 5).length, 20, `${legs} at ${light}`);
  }
});
