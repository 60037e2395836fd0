#!/usr/bin/env node
// Looks at the pixels of the built page and of a saved file. The other tests read shapes, which a
// style, a clip or another layer could hide.
import assert from "node:assert/strict";
import { setTimeout as sleep } from "node:timers/promises";
import { screenshot, seekFile, setField, withPage } from "./support/poster.mjs";

// The weavers have just met, and both phrases hang.
const bothPhrases = 33000;

const largeWindow = { width: 2000, height: 1600 };
const laptop = { width: 1280, height: 800 };

// The tiles in each letter, counted by hand.
const tileCounts = {
  A: 18, Ą: 21, C: 13, D: 18, E: 18, Ę: 21, F: 14, H: 17, I: 11, L: 11,
  M: 18, N: 19, O: 16, R: 18, S: 15, Ş: 19, T: 11, U: 15, V: 13, W: 18,
};
const tilesIn = (words) => [...words.replaceAll(" ", "")].map((letter) => tileCounts[letter]);

// Runs in the browser, and measures what a screenshot of it shows.
async function measure(screenshot) {
  const bytes = Uint8Array.from(atob(screenshot), (character) => character.charCodeAt(0));
  const image = await createImageBitmap(new Blob([bytes]));
  const canvas = new OffscreenCanvas(image.width, image.height).getContext("2d");
  canvas.drawImage(image, 0, 0);
  const pixels = canvas.getImageData(0, 0, image.width, image.height).data;

  const fillOf = (element) => getComputedStyle(element).fill.match(/\d+/g).slice(0, 3).map(Number);
  const shows = (color, { x, y }) => {
    const start = 4 * (Math.floor(y) * image.width + Math.floor(x));
    return color.every((channel, i) => Math.abs(pixels[start + i] - channel) <= 8);
  };

  // Counts the squares, other than grout and thin cords, whose middles show in their own color.
  const tilesSeen = (piece) => [...piece.querySelectorAll("path")].flatMap((path) => {
    const color = fillOf(path);
    return path.getAttribute("d").match(/M[^Z]+/g).filter((outline) => {
      const [left, top, , nextTop, right, bottom] = outline.match(/-?\d+/g).map(Number);
      const middle = new DOMPoint((left + right) / 2, (top + bottom) / 2);
      const isTile = top === nextTop && right - left >= 40 && Math.max(...color) > 30;
      return isTile && shows(color, middle.matrixTransform(path.getScreenCTM()));
    });
  }).length;

  const readLine = (text) => {
    const { x, y, width, height } = text.getBBox();
    const [box, ink] = [text.getBoundingClientRect(), fillOf(text)];
    let inked = 0;
    for (let row = box.top; row < box.bottom; row++) {
      for (let column = box.left; column < box.right; column++) {
        if (shows(ink, { x: column, y: row })) inked++;
      }
    }
    return {
      words: text.textContent,
      fits: x > 0 && y > 0 && x + width < 12000 && y + height < 12000,
      inkedShare: inked / (box.width * box.height),
    };
  };

  const isDrawn = (element) => {
    if (!element) return true;
    const { display, opacity } = getComputedStyle(element);
    return display !== "none" && opacity > 0 && isDrawn(element.parentElement);
  };

  const all = (selector) => [...document.querySelectorAll(selector)].filter(isDrawn);
  return {
    oldLetters: all(".old-letter").map(tilesSeen),
    newLetters: all(".new-letter").map(tilesSeen),
    people: all(".person").map(tilesSeen),
    credit: all("text").map(readLine),
  };
}

function checkLetters(seen, oldWords, newWords) {
  assert.deepEqual(seen.oldLetters, tilesIn(oldWords));
  assert.deepEqual(seen.newLetters, tilesIn(newWords));
}

// It takes a large window for the credit's strokes to fill whole pixels.
async function checkPixels(browser, tab, oldWords, newWords) {
  const seen = await tab.run(measure, await screenshot(browser, tab, largeWindow));
  checkLetters(seen, oldWords, newWords);

  // A standing body has 61 tiles, and an arm, a rope or a letter can be in front of some.
  assert.equal(seen.people.filter((tiles) => tiles >= 20).length, 14);

  assert.match(seen.credit.map((line) => line.words).join(" "), /Apurímac.*Quechua communities/);
  for (const line of seen.credit) {
    assert.ok(line.fits, `"${line.words}" runs off the poster`);
    assert.ok(line.inkedShare > 0.03 && line.inkedShare < 0.4, `"${line.words}" can't be seen`);
  }
}

await withPage(async ({ browser, page, save }) => {
  // The example is saved once holding, and once repeating.
  for (let saves = 0; saves < 2; saves++) {
    const playing = await save("we-hold-each-other-bridge.svg");
    await playing.run(seekFile, 0);
    const start = await playing.run(measure, await screenshot(browser, playing, laptop));
    checkLetters(start, "I MUST DO IT ALONE", "");

    const still = await save("we-hold-each-other-bridge.svg", { lessMotion: true });
    const onOpening = await screenshot(browser, still, laptop);
    await sleep(5000);
    assert.ok(await screenshot(browser, still, laptop) === onOpening, "the poster moved");
    await checkPixels(browser, still, "", "WE HOLD EACH OTHER");
    await page.run(() => document.querySelector("[role=switch]").click());
  }

  await page.run(setField, "#old-phrase", "Fear");
  await page.run(setField, "#new-phrase", "Love");
  await page.run(setField, ".transport input", bothPhrases);
  await checkPixels(browser, page, "FEAR", "LOVE");

  const file = await save("love-bridge.svg");
  await file.run(seekFile, bothPhrases);
  await checkPixels(browser, file, "FEAR", "LOVE");

  // Every tile of a tail shows without zooming.
  const tails = "SĄ SA SIĘ SIE ŞU SU";
  await page.run(setField, "#old-phrase", tails.toLowerCase());
  await page.run(setField, "#new-phrase", tails.toLowerCase());
  await page.run(setField, ".transport input", 34000);
  for (const amount of [0, 100]) {
    await page.run(setField, "[aria-label=Wind]", amount);
    await page.run(setField, "[aria-label=Slack]", amount);
    const saved = await save("są-sa-się-sie-şu-su-bridge.svg");
    await saved.run(seekFile, 34000);
    for (const tab of [page, saved]) {
      checkLetters(await tab.run(measure, await screenshot(browser, tab, laptop)), tails, tails);
    }
  }
});
