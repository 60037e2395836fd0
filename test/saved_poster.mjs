#!/usr/bin/env node
// Saves posters from the built page, plays the files in Chromium, and checks that they show the same
// shapes in the same places and the same order as the page does.
import assert from "node:assert/strict";
import { setPhrases, setWindAndSlack, toggleRepeat } from "./support/controls.mjs";
import { fullRows, withPage } from "./support/poster.mjs";
import { compare, compareStill, countAnimations, readBackdrop } from "./support/shapes.mjs";

const oneTimeInEachPhase = [0, 6000, 13100, 15500, 19000, 27300, 33200, 35000, 38300, 40700, 47000];

// The file is sampled every 50 ms, and the cut comes at 39,800.
const betweenSamples = [725, 6025, 13125, 15525, 19025, 35025, 38325, 40725, 47025];
const aroundTheCut = [39750, 39799, 39800, 39801, 39825, 39850, 39875, 39900];

// The courier and the weavers turn around at 12,275, 33,275 and 37,275.
const aroundTheTurns = [12270, 12280, 33270, 33280, 37270, 37280];

// The crossing, the hauling, halfway through the weaving, the cut, the fall and the end.
const twoRowTimes = [6000, 19000, 27500, 39799, 40700, 50000];

async function checkOneRow({ page, save }) {
  await page.run(setPhrases, "ñ&".repeat(12), "abcdefghijklmnopqrstuvwx");
  await page.run(setWindAndSlack, 100);
  const times = [...oneTimeInEachPhase, ...betweenSamples, ...aroundTheCut, ...aroundTheTurns];

  const largest = await save("abcdefghijklmnopqrstuvwx-bridge.svg");
  assert.deepEqual(await largest.run(readBackdrop), await page.run(readBackdrop));
  for (const time of times) await compare(page, time, largest, time);
  await compare(page, 46000, largest, 58000);
  assert.ok(await largest.run(countAnimations) > 0);
  assert.equal(await largest.run(() => document.querySelectorAll("script").length), 0);
  await compareStill(page, save, "abcdefghijklmnopqrstuvwx-bridge.svg");

  await page.run(toggleRepeat);
  const repeating = await save("abcdefghijklmnopqrstuvwx-bridge.svg");
  await compare(page, 8000, repeating, 62000);
  await compareStill(page, save, "abcdefghijklmnopqrstuvwx-bridge.svg");

  // In still air the most is thinned away, and short phrases leave the most netting.
  await page.run(setPhrases, "No", "Yes!");
  await page.run(setWindAndSlack, 0);
  const calm = await save("yes-bridge.svg");
  for (const time of times) await compare(page, time, calm, time);
  await compareStill(page, save, "yes-bridge.svg");
}

// Two full rows hang on either bridge, and then on both.
async function checkTwoRows({ page, save }) {
  await page.run(setWindAndSlack, 100);
  for (const [oldWords, newWords] of [[fullRows, "yes"], ["yes", fullRows], [fullRows, fullRows]]) {
    await page.run(setPhrases, oldWords, newWords);
    const [fileName, options] = [`${newWords.replace(" ", "-")}-bridge.svg`, { hasTwoRows: true }];
    const file = await save(fileName, options);
    for (const time of twoRowTimes) await compare(page, time, file, time);
    await compareStill(page, save, fileName, options);
  }
}

for (const check of [checkOneRow, checkTwoRows]) await withPage(check);
