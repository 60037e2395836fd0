#!/usr/bin/env node
// In Chromium, what was typed outlasts a reload however it comes about, and gets into no link.
import assert from "node:assert/strict";
import { network, until } from "./support/chromium.mjs";
import { setField, setPhrases } from "./support/controls.mjs";
import { withPage } from "./support/poster.mjs";

const example = "I must do it alone";
const tooLong = "x".repeat(201);

// The next three run in the browser.
function readFields() {
  return [...document.querySelectorAll(".phrase input")].map((field) => field.value);
}

function typeAndLeave(text, way) {
  // This doesn't wait for the edit to be drawn.
  setField("#new-phrase", text);
  if (way === "reload") location.reload();
  else location.assign(location.href);
}

function refuseStorage() {
  const get = () => {
    throw new DOMException("Access is denied.", "SecurityError");
  };
  for (const name of ["sessionStorage", "localStorage"]) Object.defineProperty(window, name, { get });
}

await withPage(async ({ browser, page }) => {
  const site = await page.run(() => location.href);
  const send = (method, params) => browser.send(method, params, page.sessionId);
  const address = () => page.run(() => location.href);
  const expectFields = async (...wanted) => assert.deepEqual(await page.run(readFields), wanted);

  // Takes the step, and waits until another document shows this element.
  async function leave(step, selector = "#new-phrase") {
    const before = await page.run(() => performance.timeOrigin);
    await step();
    const hasArrived = (left, wanted) => performance.timeOrigin !== left && !!document.querySelector(wanted);
    await until(() => page.run(hasArrived, before, selector).catch(() => false));
  }

  const reload = (selector) => leave(() => send("Page.reload"), selector);
  const visit = (query, selector) => leave(() => send("Page.navigate", { url: site + query }), selector);

  async function pasteOverBase() {
    await visit("?new=base");
    await page.run(setField, "#new-phrase", tooLong);
    await until(async () => (await address()).includes("new=BASE"));
  }

  // The reload starts in the same instant as the edit. It's slow, so the old page's address changes
  // while the earlier one is being fetched.
  for (const delay of [0, 1000]) {
    network.delay = delay;
    await leave(() => page.run(typeAndLeave, `Fresh${delay}`, "reload"));
    network.delay = 0;
    await expectFields(example, `Fresh${delay}`);
    await until(async () => (await address()).includes(`new=Fresh${delay}&`));
  }

  // The link is opened again before the address has moved on from it.
  await visit("?new=Trust");
  await leave(() => page.run(typeAndLeave, "Mine", "link"));
  await expectFields(example, "Trust");

  // A reload fails, and is tried again. Then the same happens to a link.
  await pasteOverBase();
  for (const [fail, wanted] of [[() => reload("body"), tooLong], [() => visit("?new=Trust", "body"), "Trust"]]) {
    network.isDown = true;
    await fail();
    network.isDown = false;
    await reload();
    await expectFields(example, wanted);
  }

  // Back shows the page as it was left, after another has used the tab.
  await pasteOverBase();
  await visit("?new=Trust");
  await leave(() => page.run(() => history.back()));
  await expectFields(example, tooLong);
  await reload();
  await expectFields(example, tooLong);

  // The address is opened afresh, from another site.
  const withoutThePaste = await address();
  await leave(() => send("Page.navigate", { url: "about:blank" }), "body");
  await leave(() => send("Page.navigate", { url: withoutThePaste }));
  await expectFields(example, "BASE");

  // A tab that this one opens starts with a copy of its storage.
  await pasteOverBase();
  const opened = { expression: "void (window.other = open(location.href))", userGesture: true };
  await send("Runtime.evaluate", opened);
  const readOther = () => page.run(() => window.other.document.querySelector("#new-phrase")?.value);
  await until(readOther);
  assert.equal(await readOther(), "BASE");
  await page.run(() => window.other.close());

  // These are the largest fields that README.md promises, in the characters that take the most room.
  const largest = ["\u0001".repeat(100_000), '😀"\\橋'.repeat(25_000)];
  await page.run(setPhrases, ...largest);
  await reload();
  await expectFields(...largest);

  await send("Page.enable");
  await send("Page.addScriptToEvaluateOnNewDocument", { source: `(${refuseStorage})()` });
  await pasteOverBase();
  await reload();
  await expectFields(example, "BASE");
});
