#!/usr/bin/env node
// Reads two rows, with their tails and accents, back from screenshots of the page and the file.
import assert from "node:assert/strict";
import { press, seekFile, seekPage, setPhrases, setWindAndSlack } from "./support/controls.mjs";
import { checkLetters, laptop, measure } from "./support/pixels.mjs";
import { screenshot, withPage } from "./support/poster.mjs";

const words = "SĄ SA SIĘ ŞU SU ÉL EL ÑO NO Ü U";
const aSecondBeforeTheFall = 38800;

// A tile is under 3 pixels deep here. On a slope, the pixel at its middle can take in some grout, so
// the whole pixel of its own color may be the next nearest.
const nearestPixels = [-0.5, 0.5];

// Runs in the browser. The file's still has people too, but isn't displayed, so they have no size.
function countPeopleOnBanks() {
  const toPoster = document.querySelector(".person").ownerSVGElement.getScreenCTM().inverse();
  return [...document.querySelectorAll(".person")].filter((person) => {
    const { x, width } = person.getBoundingClientRect();
    const middle = new DOMPoint(x + width / 2).matrixTransform(toPoster).x;
    return width > 0 && (middle < 2200 || middle > 9800);
  }).length;
}

await withPage(async ({ browser, page, save }) => {
  const typed = "są sa się şu su | él el ño no ü u";
  await page.run(setPhrases, typed, typed);
  await page.run(seekPage, aSecondBeforeTheFall);

  for (const amount of [0, 100]) {
    await page.run(setWindAndSlack, amount);
    for (const light of ["Dawn", "Noon", "Dusk"]) {
      await page.run(press, light);
      const file = await save("są-sa-się-şu-su-él-el-ño-no-ü-u-bridge.svg", { hasTwoRows: true });
      await file.run(seekFile, aSecondBeforeTheFall);
      for (const tab of [page, file]) {
        const picture = await screenshot(browser, tab, laptop);
        checkLetters(await tab.run(measure, picture, nearestPixels), words, words);
        assert.equal(await tab.run(countPeopleOnBanks), 14);
      }
    }
  }
});
