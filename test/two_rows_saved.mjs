#!/usr/bin/env node
// With two full rows on either bridge or both, a saved file and its still show what the page does.
import { setPhrases, setWindAndSlack } from "./support/controls.mjs";
import { fullRows, withPage } from "./support/poster.mjs";
import { compare, compareStill } from "./support/shapes.mjs";

// The crossing, the hauling, halfway through the weaving, the cut, the fall and the end.
const times = [6000, 19000, 27500, 39799, 40700, 50000];

await withPage(async ({ page, save }) => {
  await page.run(setWindAndSlack, 100);
  for (const [oldWords, newWords] of [[fullRows, "yes"], ["yes", fullRows], [fullRows, fullRows]]) {
    await page.run(setPhrases, oldWords, newWords);
    const [fileName, options] = [`${newWords.replace(" ", "-")}-bridge.svg`, { hasTwoRows: true }];
    const file = await save(fileName, options);
    for (const time of times) await compare(page, time, file, time);
    await compareStill(page, save, fileName, options);
  }
});
