#!/usr/bin/env node
// In Chromium, at every width, no working button takes the place of "Let this one go next" or Undo
// when that's pressed.
import assert from "node:assert/strict";
import { until } from "./support/chromium.mjs";
import { withPage } from "./support/poster.mjs";

const [narrowest, widest] = [320, 1920];

// These have no message, a long one, and one that quotes a single character of any length. Messages
// come and go with a press, and move whatever is under them.
const entries = ["Fear", "a|b|c", "ᄀ".repeat(300)];

// The next four run in the browser. The page is in a frame, which is far quicker to resize than a window.
function addFrame() {
  document.body.innerHTML = "<iframe src='/' style='height: 740px; border: 0'></iframe>";
}

function type(selector, value) {
  const field = frames[0].document.querySelector(selector);
  field.value = value;
  for (const name of ["input", "change"]) field.dispatchEvent(new Event(name, { bubbles: true }));
  return new Promise((resolve) => requestAnimationFrame(() => setTimeout(resolve)));
}

function press(label) {
  const buttons = [...frames[0].document.querySelectorAll("button")];
  buttons.find((button) => button.textContent === label).click();
  return new Promise((resolve) => requestAnimationFrame(() => setTimeout(resolve)));
}

// For each width, where the working buttons are on the page.
function measure(from, to) {
  const [frame, page] = [document.querySelector("iframe"), frames[0]];
  return Array.from({ length: to - from + 1 }, (_, step) => {
    frame.style.width = `${from + step}px`;
    return [...page.document.querySelectorAll("button:enabled, [role=switch]")].map((button) => {
      const { left, right, top, bottom } = button.getBoundingClientRect();
      const label = button.ariaLabel ?? button.textContent;
      return { label, left, right, top: top + page.scrollY, bottom: bottom + page.scrollY };
    });
  });
}

const overlap = (a, b) => a.left < b.right && b.left < a.right && a.top < b.bottom && b.top < a.bottom;

await withPage(async ({ browser, page }) => {
  const site = await page.run(() => location.href);
  await browser.send("Page.navigate", { url: "about:blank" }, page.sessionId);

  // Any document of the site will do to hold the frame.
  const holder = await browser.open(`${site}icon.svg`, "body", { lessMotion: true });

  async function expectClear(label, situation) {
    const before = await holder.run(measure, narrowest, widest);
    await holder.run(press, label);
    const after = await holder.run(measure, narrowest, widest);
    for (const [step, buttons] of after.entries()) {
      const place = before[step].find((button) => button.label === label);
      const intruder = buttons.find((button) => button.label !== label && overlap(button, place));
      const complaint = `At ${narrowest + step} pixels, ${situation}, "${intruder?.label}" is where "${label}" was.`;
      assert.ok(!intruder, complaint);
    }
  }

  for (const device of ["a mouse", "a touch screen"]) {
    await browser.send("Emulation.setTouchEmulationEnabled", { enabled: device !== "a mouse" }, holder.sessionId);
    await holder.run(addFrame);
    await until(() => holder.run(() => !!frames[0].document.querySelector("#new-phrase")));
    assert.equal(await holder.run(() => frames[0].matchMedia("(pointer: coarse)").matches), device !== "a mouse");
    for (const [i, entry] of entries.entries()) {
      const situation = `with ${device} and entry ${i}`;
      await holder.run(type, "#old-phrase", entry);

      // The longest narration gives way to the first one.
      await holder.run(type, ".transport input", 39000);
      await expectClear("Let this one go next", situation);
      await holder.run(type, "#new-phrase", entries.at(i - 1));
      await expectClear("Undo", situation);
    }
  }
});
