#!/usr/bin/env node
// Saves posters from the built page, plays the files in Chromium, and checks that they show the same
// shapes in the same places and the same order as the page does.
import assert from "node:assert/strict";
import { seekFile, setField, withPage } from "./support/poster.mjs";

const oneTimeInEachPhase = [0, 6000, 13100, 15500, 19000, 27300, 33200, 35000, 38300, 40700, 47000];

// The file is sampled every 50 ms, and the cut comes at 39,800.
const betweenSamples = [725, 6025, 13125, 15525, 19025, 35025, 38325, 40725, 47025];
const aroundTheCut = [39750, 39799, 39800, 39801, 39825, 39850, 39875, 39900];

// The courier and the weavers turn around at 12,275, 33,275 and 37,275.
const aroundTheTurns = [12270, 12280, 33270, 33280, 37270, 37280];

// The next three run in the browser.
function readBackdrop() {
  const paths = document.querySelector("text").parentNode.parentNode.querySelectorAll("path");
  return [...paths].map((path) => `${getComputedStyle(path).fill} ${path.getAttribute("d")}`);
}

function countAnimations() {
  const isDisplayed = (element) =>
    !element || (getComputedStyle(element).display !== "none" && isDisplayed(element.parentElement));
  return [...document.querySelectorAll("*")]
    .filter((it) => it instanceof SVGAnimationElement && isDisplayed(it.targetElement)).length;
}

function readShapes() {
  const svg = document.querySelector(".person").ownerSVGElement;
  const toPoster = svg.getScreenCTM().inverse();
  return [...svg.querySelectorAll("g[class] :is(path, use):not(defs *)")].map((shape) => {
    const { x, y, width, height } = shape.getBBox();
    const matrix = toPoster.multiply(shape.getScreenCTM());
    const corners = [new DOMPoint(x, y), new DOMPoint(x + width, y + height)]
      .map((corner) => corner.matrixTransform(matrix))
      .flatMap((corner) => [corner.x, corner.y]);
    let opacity = 1;
    for (let node = shape; node !== svg; node = node.parentNode) {
      const style = getComputedStyle(node);
      opacity *= style.display === "none" ? 0 : style.opacity;
    }
    const { fill, stroke, strokeWidth, strokeDasharray } = getComputedStyle(shape);
    const name = shape.closest("[class]").getAttribute("class");
    return { look: [name, fill, stroke, strokeWidth, strokeDasharray].join(), corners, opacity };
  });
}

// Fifteen poster units are about a pixel on a laptop. A loose tile stops dead at the river, and if
// that's between two samples, the file lags by up to a quarter of the 200 that it falls in one.
function areAlike(a, b, time) {
  const limit = a.look.startsWith("loose-tile") && time % 50 !== 0 ? 50 : 15;
  return a.look === b.look && Math.abs(a.opacity - b.opacity) < 0.03 &&
    a.corners.every((value, i) => Math.abs(value - b.corners[i]) < limit);
}

// A shape that's out of order counts as missing, since it could hide another.
function missingFrom(others, shapes, time) {
  let last = -1;
  return shapes.filter((shape) => {
    if (shape.opacity <= 0.03) return false;
    const found = others.findIndex((it, index) => index > last && areAlike(shape, it, time));
    last = Math.max(last, found);
    return found < 0;
  });
}

async function compare(page, pageTime, file, fileTime) {
  await page.run(setField, ".transport input", pageTime);
  await file.run(seekFile, fileTime);
  const [onPage, inFile] = [await page.run(readShapes), await file.run(readShapes)];
  assert.ok(onPage.length > 500);
  assert.deepEqual(missingFrom(inFile, onPage, fileTime), [], `shapes are missing at ${fileTime}`);
  assert.deepEqual(missingFrom(onPage, inFile, fileTime), [], `shapes are added at ${fileTime}`);
}

// With less motion asked for, the file shows the story's end at any time, and animates none of it.
async function compareStill(page, save, fileName) {
  const still = await save(fileName, { lessMotion: true });
  for (const time of [0, 27300, 40700, 58000]) await compare(page, 50000, still, time);
  assert.deepEqual(await still.run(readBackdrop), await page.run(readBackdrop));
  assert.equal(await still.run(countAnimations), 0);
}

await withPage(async ({ page, save }) => {
  await page.run(setField, "#old-phrase", "ñ&".repeat(12));
  await page.run(setField, "#new-phrase", "abcdefghijklmnopqrstuvwx");
  await page.run(setField, "[aria-label=Wind]", 100);
  await page.run(setField, "[aria-label=Slack]", 100);
  const times = [...oneTimeInEachPhase, ...betweenSamples, ...aroundTheCut, ...aroundTheTurns];

  const largest = await save("abcdefghijklmnopqrstuvwx-bridge.svg");
  assert.deepEqual(await largest.run(readBackdrop), await page.run(readBackdrop));
  for (const time of times) await compare(page, time, largest, time);
  await compare(page, 46000, largest, 58000);
  assert.ok(await largest.run(countAnimations) > 0);
  assert.equal(await largest.run(() => document.querySelectorAll("script").length), 0);
  await compareStill(page, save, "abcdefghijklmnopqrstuvwx-bridge.svg");

  await page.run(() => document.querySelector("[role=switch]").click());
  const repeating = await save("abcdefghijklmnopqrstuvwx-bridge.svg");
  await compare(page, 8000, repeating, 58000);
  await compareStill(page, save, "abcdefghijklmnopqrstuvwx-bridge.svg");

  // In still air the most is thinned away, and short phrases leave the most netting.
  await page.run(setField, "#old-phrase", "No");
  await page.run(setField, "#new-phrase", "Yes!");
  await page.run(setField, "[aria-label=Wind]", 0);
  await page.run(setField, "[aria-label=Slack]", 0);
  const calm = await save("yes-bridge.svg");
  for (const time of times) await compare(page, time, calm, time);
  await compareStill(page, save, "yes-bridge.svg");
});
