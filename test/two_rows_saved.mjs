#!/usr/bin/env node
// With two full rows on either bridge or both, a saved file and its still show what the page does.
import { setField, withPage } from "./support/poster.mjs";
import { compare, compareStill } from "./support/shapes.mjs";

const fullRows = `${"w".repeat(24)} ${"m".repeat(24)}`;

// The crossing, the hauling, halfway through the weaving, the cut, the fall and the end.
const times = [6000, 19000, 27500, 39799, 40700, 50000];

await withPage(async ({ page, save }) => {
  await page.run(setField, "[aria-label=Wind]", 100);
  await page.run(setField, "[aria-label=Slack]", 100);
  for (const [oldWords, newWords] of [[fullRows, "yes"], ["yes", fullRows], [fullRows, fullRows]]) {
    await page.run(setField, "#old-phrase", oldWords);
    await page.run(setField, "#new-phrase", newWords);
    const [fileName, options] = [`${newWords.replace(" ", "-")}-bridge.svg`, { sizeLimit: 5_000_000 }];
    const file = await save(fileName, options);
    for (const time of times) await compare(page, time, file, time);
    await compareStill(page, save, fileName, options);
  }
});
