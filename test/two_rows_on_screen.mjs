#!/usr/bin/env node
// Reads two rows, with their tails and accents, back from screenshots of the page and the file.
import assert from "node:assert/strict";
import { checkLetters, laptop, measure } from "./support/pixels.mjs";
import { chooseLight, screenshot, seekFile, setField, withPage } from "./support/poster.mjs";

const words = "SĄ SA SIĘ ŞU SU ÉL EL ÑO NO Ü U";
const aSecondBeforeTheFall = 38800;

// A tile is under 3 pixels deep here. On a slope, the pixel at its middle can take in some grout, so
// the whole pixel of its own color may be the next nearest.
const nearestPixels = [-0.5, 0.5];

// Runs in the browser. The file's still has people too, but isn't displayed, so they have no size.
function countPeopleOnBanks() {
  const toPoster = document.querySelector(".person").ownerSVGElement.getScreenCTM().inverse();
  return [...document.querySelectorAll(".person")].filter((person) => {
    const { x, width } = person.getBoundingClientRect();
    const middle = new DOMPoint(x + width / 2).matrixTransform(toPoster).x;
    return width > 0 && (middle < 2200 || middle > 9800);
  }).length;
}

await withPage(async ({ browser, page, save }) => {
  for (const field of ["#old-phrase", "#new-phrase"]) {
    await page.run(setField, field, "są sa się şu su | él el ño no ü u");
  }
  await page.run(setField, ".transport input", aSecondBeforeTheFall);

  for (const amount of [0, 100]) {
    await page.run(setField, "[aria-label=Wind]", amount);
    await page.run(setField, "[aria-label=Slack]", amount);
    for (const light of ["Dawn", "Noon", "Dusk"]) {
      await page.run(chooseLight, light);
      const file = await save("są-sa-się-şu-su-él-el-ño-no-ü-u-bridge.svg", { sizeLimit: 5_000_000 });
      await file.run(seekFile, aSecondBeforeTheFall);
      for (const tab of [page, file]) {
        const picture = await screenshot(browser, tab, laptop);
        checkLetters(await tab.run(measure, picture, nearestPixels), words, words);
        assert.equal(await tab.run(countPeopleOnBanks), 14);
      }
    }
  }
});
