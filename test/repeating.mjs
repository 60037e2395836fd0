#!/usr/bin/env node
// In Chromium, a saved poster that repeats returns to its start as the page does, in every round.
import assert from "node:assert/strict";
import { seekPage, setPhrases, setWindAndSlack, toggleRepeat } from "./support/controls.mjs";
import { laptop, measure } from "./support/pixels.mjs";
import { fullRows, screenshot, withPage } from "./support/poster.mjs";
import { compare, compareStill } from "./support/shapes.mjs";

const round = 54000;

const aroundTheSeams = [49990, 50000, 50010, 53990, round + 10];
const throughTheFades = [50075, 50700, 51400, 52100, 52775, 52875, 53400];

// Runs in the browser.
function readTimeline() {
  const { value, max } = document.querySelector(".transport input");
  return `${value} of ${max}`;
}

await withPage(async ({ browser, page, save }) => {
  await page.run(toggleRepeat);
  await page.run(setWindAndSlack, 100);

  const example = await save("we-hold-each-other-bridge.svg");
  for (const time of [...aroundTheSeams, ...throughTheFades, 61000, 106100, 115000]) {
    await compare(page, time % round, example, time);
  }

  // The browser's own slider follows the end of the timeline.
  await page.run(seekPage, 53900);
  assert.equal(await page.run(readTimeline), "53900 of 54000");
  await page.run(toggleRepeat);
  assert.equal(await page.run(readTimeline), "50000 of 50000");
  await page.run(toggleRepeat);
  assert.equal(await page.run(readTimeline), "50000 of 54000");

  await page.run(setPhrases, fullRows, fullRows);
  const [fileName, options] = [`${fullRows.replace(" ", "-")}-bridge.svg`, { hasTwoRows: true }];
  const largest = await save(fileName, options);
  for (const time of [50700, 52100, 500, 54500]) await compare(page, time % round, largest, time);
  const seen = await largest.run(measure, await screenshot(browser, largest, laptop));
  assert.deepEqual([seen.oldLetters.length, seen.newLetters.length], [48, 0]);
  await compareStill(page, save, fileName, options);
});
