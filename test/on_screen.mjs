#!/usr/bin/env node
// Looks at the pixels of the built page and of a saved file. The other tests read shapes, which a
// style, a clip or another layer could hide.
import assert from "node:assert/strict";
import { setTimeout as sleep } from "node:timers/promises";
import { press, seekFile, seekPage, setPhrases, setWindAndSlack, toggleRepeat } from "./support/controls.mjs";
import { checkLetters, laptop, measure } from "./support/pixels.mjs";
import { screenshot, withPage } from "./support/poster.mjs";

// The weavers have just met, and both phrases hang.
const bothPhrases = 33000;
const aSecondBeforeTheFall = 38800;

const everyLight = ["Dawn", "Noon", "Dusk"];
const largeWindow = { width: 2000, height: 1600 };

// It takes a large window for the credit's strokes to fill whole pixels.
async function checkPixels(browser, tab, oldWords, newWords) {
  const seen = await tab.run(measure, await screenshot(browser, tab, largeWindow));
  checkLetters(seen, oldWords, newWords);

  // A standing body has 79 tiles, and an arm, a rope or a letter can be in front of some.
  assert.equal(seen.people.filter((tiles) => tiles >= 20).length, 14);

  assert.match(seen.credit.map((line) => line.words).join(" "), /Apurímac.*Quechua communities/);
  for (const line of seen.credit) {
    assert.ok(line.fits, `"${line.words}" runs off the poster`);
    assert.ok(line.inkedShare > 0.03 && line.inkedShare < 0.4, `"${line.words}" can't be seen`);
  }
}

// The example is saved once holding, and once repeating.
async function checkLessMotion({ browser, page, save }) {
  for (let saves = 0; saves < 2; saves++) {
    const playing = await save("we-hold-each-other-bridge.svg");
    await playing.run(seekFile, 0);
    const start = await playing.run(measure, await screenshot(browser, playing, laptop));
    checkLetters(start, "I MUST DO IT ALONE", "");

    const still = await save("we-hold-each-other-bridge.svg", { lessMotion: true });
    const onOpening = await screenshot(browser, still, laptop);
    await sleep(5000);
    assert.ok(await screenshot(browser, still, laptop) === onOpening, "the poster moved");
    await checkPixels(browser, still, "", "WE HOLD EACH OTHER");
    await page.run(toggleRepeat);
  }
}

async function checkBothPhrases({ browser, page, save }) {
  await page.run(setPhrases, "Fear", "Love");
  await page.run(seekPage, bothPhrases);
  await checkPixels(browser, page, "FEAR", "LOVE");

  const file = await save("love-bridge.svg");
  await file.run(seekFile, bothPhrases);
  await checkPixels(browser, file, "FEAR", "LOVE");
}

const markedPhrases = [
  {
    typed: "są sa się sie şu su",
    woven: "SĄ SA SIĘ SIE ŞU SU",
    fileName: "są-sa-się-sie-şu-su-bridge.svg",
    hasTwoRows: false,
    lights: ["Dawn"],
    offsets: [0],
  },
  {
    typed: "są sa się şu su | él el ño no ü u",
    woven: "SĄ SA SIĘ ŞU SU ÉL EL ÑO NO Ü U",
    fileName: "są-sa-się-şu-su-él-el-ño-no-ü-u-bridge.svg",
    hasTwoRows: true,
    lights: everyLight,

    // A tile is under 3 pixels deep here. On a slope, the pixel at its middle can take in some grout,
    // so the whole pixel of its own color may be the next nearest.
    offsets: [-0.5, 0.5],
  },
];

// Runs in the browser. The file's still has people too, but isn't displayed, so they have no size.
function countPeopleOnBanks() {
  const toPoster = document.querySelector(".person").ownerSVGElement.getScreenCTM().inverse();
  return [...document.querySelectorAll(".person")].filter((person) => {
    const { x, width } = person.getBoundingClientRect();
    const middle = new DOMPoint(x + width / 2).matrixTransform(toPoster).x;
    return width > 0 && (middle < 2200 || middle > 9800);
  }).length;
}

// Every tile of a tail or an accent shows without zooming, and nobody is behind the letters.
async function checkMarks({ browser, page, save }) {
  for (const { typed, woven, fileName, hasTwoRows, lights, offsets } of markedPhrases) {
    await page.run(setPhrases, typed, typed);
    await page.run(seekPage, aSecondBeforeTheFall);
    for (const amount of [0, 100]) {
      await page.run(setWindAndSlack, amount);
      for (const light of lights) {
        await page.run(press, light);
        const file = await save(fileName, { hasTwoRows });
        await file.run(seekFile, aSecondBeforeTheFall);
        for (const tab of [page, file]) {
          const picture = await screenshot(browser, tab, laptop);
          checkLetters(await tab.run(measure, picture, offsets), woven, woven);
          assert.equal(await tab.run(countPeopleOnBanks), 14);
        }
      }
    }
  }
}

// All ten who stand show their trousers, though a hand, a rope or the other leg hides a part.
async function checkTrousers({ browser, page }) {
  await page.run(setWindAndSlack, 100);
  await page.run(seekPage, 47000);
  for (const light of everyLight) {
    await page.run(press, light);
    const { legs } = await page.run(measure, await screenshot(browser, page, laptop));
    assert.equal(legs.filter((points) => points >= 5).length, 20, `${legs} at ${light}`);
  }
}

for (const check of [checkLessMotion, checkBothPhrases, checkMarks, checkTrousers]) await withPage(check);
