#!/usr/bin/env node
// Saves the largest poster from the built page, plays the file in Chromium, and checks that it shows
// the same shapes in the same places as the page does.
import assert from "node:assert/strict";
import { existsSync, mkdtempSync, rmSync, statSync, writeFileSync } from "node:fs";
import { tmpdir } from "node:os";
import { join } from "node:path";
import { executable, launch, serve, until } from "./support/chromium.mjs";

const oneTimeInEachPhase = [0, 6000, 13100, 15500, 19000, 27300, 34000, 36400, 42000, 47000];

// The next three run in the browser.
async function setField(selector, value) {
  const field = document.querySelector(selector);
  field.value = value;
  field.dispatchEvent(new Event("input", { bubbles: true }));
  await new Promise((resolve) => requestAnimationFrame(() => setTimeout(resolve)));
}

async function seekFile(time) {
  document.documentElement.pauseAnimations();
  document.documentElement.setCurrentTime(time / 1000);
  await new Promise((resolve) => requestAnimationFrame(() => setTimeout(resolve)));
}

function readShapes() {
  const svg = document.querySelector(".person").ownerSVGElement;
  const toPoster = svg.getScreenCTM().inverse();
  return [...svg.querySelectorAll("g[class] :is(path, use):not(defs *)")].map((shape) => {
    const { x, y, width, height } = shape.getBBox();
    const matrix = toPoster.multiply(shape.getScreenCTM());
    const corners = [new DOMPoint(x, y), new DOMPoint(x + width, y + height)]
      .map((corner) => corner.matrixTransform(matrix))
      .flatMap((corner) => [corner.x, corner.y]);
    let opacity = 1;
    for (let node = shape; node !== svg; node = node.parentNode) {
      opacity *= getComputedStyle(node).opacity;
    }
    const { fill, stroke, strokeWidth, strokeDasharray } = getComputedStyle(shape);
    const name = shape.closest("[class]").getAttribute("class");
    return { look: [name, fill, stroke, strokeWidth, strokeDasharray].join(), corners, opacity };
  });
}

// Fifteen poster units are about a pixel on a laptop.
function areAlike(a, b) {
  return a.look === b.look && Math.abs(a.opacity - b.opacity) < 0.03 &&
    a.corners.every((value, i) => Math.abs(value - b.corners[i]) < 15);
}

function missingFrom(others, shapes) {
  return shapes.filter((shape) => shape.opacity > 0.03 && !others.some((it) => areAlike(shape, it)));
}

async function compare(page, pageTime, file, fileTime) {
  await page.run(setField, ".transport input", pageTime);
  await file.run(seekFile, fileTime);
  const [onPage, inFile] = [await page.run(readShapes), await file.run(readShapes)];
  assert.ok(onPage.length > 500);
  assert.deepEqual(missingFrom(inFile, onPage), [], `the file lacks shapes at ${fileTime}`);
  assert.deepEqual(missingFrom(onPage, inFile), [], `the file has extra shapes at ${fileTime}`);
}

async function saveAndOpen(browser, page, downloadPath) {
  await browser.send("Browser.setDownloadBehavior", { behavior: "allow", downloadPath });
  await page.run(() => document.querySelector(".save").click());
  const path = join(downloadPath, "abcdefghijklmnopqrstuvwx-bridge.svg");
  await until(() => existsSync(path));
  assert.ok(statSync(path).size < 3_000_000);
  return browser.open(`file://${path}`, ".person");
}

if (!executable) {
  writeFileSync(process.env.SKIP_FILE, "Chromium isn't installed.");
  process.exit(0);
}

const folder = mkdtempSync(join(tmpdir(), "gorge-"));
const browser = launch(join(folder, "profile"));
try {
  const page = await browser.open(await serve(process.env.SITE), ".person");
  await page.run(setField, "#old-phrase", "ñ&".repeat(12));
  await page.run(setField, "#new-phrase", "abcdefghijklmnopqrstuvwx");
  await page.run(setField, "[aria-label=Wind]", 100);
  await page.run(setField, "[aria-label=Slack]", 100);

  const holding = await saveAndOpen(browser, page, join(folder, "holding"));
  for (const time of oneTimeInEachPhase) await compare(page, time, holding, time);
  await compare(page, 46000, holding, 58000);

  await page.run(() => document.querySelector("[role=switch]").click());
  const repeating = await saveAndOpen(browser, page, join(folder, "repeating"));
  await compare(page, 8000, repeating, 58000);
} finally {
  await browser.close();
  rmSync(folder, { recursive: true, maxRetries: 5 });
}
