#!/usr/bin/env node
// In Chromium, at every width, no working button takes the place of "Let this one go next" or Undo
// when that's pressed.
import assert from "node:assert/strict";
import { until } from "./support/chromium.mjs";
import { press, seekPage, setField } from "./support/controls.mjs";
import { withPage } from "./support/poster.mjs";

const everyWidth = Array.from({ length: 1601 }, (_, step) => 320 + step);
const someWidths = everyWidth.filter((width) => width % 10 === 0);

// Messages come and go with a press, and move whatever is under them. Each row has the old field as
// "Let this one go next" is pressed, and the new one as Undo is. The tallest message quotes one character.
const [twoLines, tallest] = ["x".repeat(10_000), "ᄀ".repeat(300)];
const entries = [
  [twoLines, "Love", everyWidth],
  ["Fear", twoLines, someWidths],
  ["Fear", tallest, someWidths],
  [tallest, "", someWidths],
];

// The next two run in the browser. The page is in a frame, which is far quicker to resize than a window.
function addFrame() {
  // At this height, a second line in a message is enough to give the page a scroll bar.
  document.body.innerHTML = "<iframe src='/' style='height: 725px; border: 0'></iframe>";
}

// For each width, where the working buttons are on the page.
function measure(widths) {
  const [frame, page] = [document.querySelector("iframe"), frames[0]];

  // The artwork moves nothing else, and laying it out would take most of the time.
  for (const layer of page.document.querySelectorAll(".poster svg")) layer.style.display = "none";
  return widths.map((width) => {
    frame.style.width = `${width}px`;
    return [...page.document.querySelectorAll("button:enabled, [role=switch]")].map((button) => {
      const { left, right, top, bottom } = button.getBoundingClientRect();
      const label = button.ariaLabel ?? button.textContent;
      return { label, left, right, top: top + page.scrollY, bottom: bottom + page.scrollY };
    });
  });
}

const overlap = (a, b) => a.left < b.right && b.left < a.right && a.top < b.bottom && b.top < a.bottom;

await withPage(async ({ browser, page }) => {
  const site = await page.run(() => location.href);
  await browser.send("Page.navigate", { url: "about:blank" }, page.sessionId);

  // Any document of the site will do to hold the frame.
  const holder = await browser.open(`${site}icon.svg`, "body", { lessMotion: true });

  async function expectClear(label, widths, situation) {
    const before = await holder.run(measure, widths);
    await holder.run(press, label);
    const after = await holder.run(measure, widths);
    for (const [step, buttons] of after.entries()) {
      const place = before[step].find((button) => button.label === label);
      const intruder = buttons.find((button) => button.label !== label && overlap(button, place));
      const complaint = `At ${widths[step]} pixels, ${situation}, "${intruder?.label}" is where "${label}" was.`;
      assert.ok(!intruder, complaint);
    }
  }

  for (const device of ["a mouse", "a touch screen"]) {
    await browser.send("Emulation.setTouchEmulationEnabled", { enabled: device !== "a mouse" }, holder.sessionId);
    await holder.run(addFrame);
    await until(() => holder.run(() => !!frames[0].document.querySelector("#new-phrase")));
    assert.equal(await holder.run(() => frames[0].matchMedia("(pointer: coarse)").matches), device !== "a mouse");
    for (const [i, [oldText, newText, widths]] of entries.entries()) {
      const situation = `with ${device} and entry ${i}`;
      await holder.run(setField, "#old-phrase", oldText);

      // The longest narration gives way to the first one.
      await holder.run(seekPage, 39000);
      await expectClear("Let this one go next", widths, situation);
      await holder.run(setField, "#new-phrase", newText);
      await expectClear("Undo", widths, situation);
    }
  }
});
