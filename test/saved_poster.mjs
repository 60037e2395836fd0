#!/usr/bin/env node
// Saves posters from the built page, plays the files in Chromium, and checks that they show the same
// shapes in the same places and the same order as the page does.
import assert from "node:assert/strict";
import { setPhrases, setWindAndSlack, toggleRepeat } from "./support/controls.mjs";
import { withPage } from "./support/poster.mjs";
import { compare, compareStill, countAnimations, readBackdrop } from "./support/shapes.mjs";

const oneTimeInEachPhase = [0, 6000, 13100, 15500, 19000, 27300, 33200, 35000, 38300, 40700, 47000];

// The file is sampled every 50 ms, and the cut comes at 39,800.
const betweenSamples = [725, 6025, 13125, 15525, 19025, 35025, 38325, 40725, 47025];
const aroundTheCut = [39750, 39799, 39800, 39801, 39825, 39850, 39875, 39900];

// The courier and the weavers turn around at 12,275, 33,275 and 37,275.
const aroundTheTurns = [12270, 12280, 33270, 33280, 37270, 37280];

await withPage(async ({ page, save }) => {
  await page.run(setPhrases, "ñ&".repeat(12), "abcdefghijklmnopqrstuvwx");
  await page.run(setWindAndSlack, 100);
  const times = [...oneTimeInEachPhase, ...betweenSamples, ...aroundTheCut, ...aroundTheTurns];

  const largest = await save("abcdefghijklmnopqrstuvwx-bridge.svg");
  assert.deepEqual(await largest.run(readBackdrop), await page.run(readBackdrop));
  for (const time of times) await compare(page, time, largest, time);
  await compare(page, 46000, largest, 58000);
  assert.ok(await largest.run(countAnimations) > 0);
  assert.equal(await largest.run(() => document.querySelectorAll("script").length), 0);
  await compareStill(page, save, "abcdefghijklmnopqrstuvwx-bridge.svg");

  await page.run(toggleRepeat);
  const repeating = await save("abcdefghijklmnopqrstuvwx-bridge.svg");
  await compare(page, 8000, repeating, 62000);
  await compareStill(page, save, "abcdefghijklmnopqrstuvwx-bridge.svg");

  // In still air the most is thinned away, and short phrases leave the most netting.
  await page.run(setPhrases, "No", "Yes!");
  await page.run(setWindAndSlack, 0);
  const calm = await save("yes-bridge.svg");
  for (const time of times) await compare(page, time, calm, time);
  await compareStill(page, save, "yes-bridge.svg");
});
