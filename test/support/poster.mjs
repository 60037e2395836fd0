// Works the built page, and opens the files that it saves.
import assert from "node:assert/strict";
import { existsSync, mkdtempSync, rmSync, statSync, writeFileSync } from "node:fs";
import { tmpdir } from "node:os";
import { join } from "node:path";
import { executable, launch, serve, until } from "./chromium.mjs";

// The next three run in the browser.
export function chooseLight(label) {
  [...document.querySelectorAll("button")].find((button) => button.textContent === label).click();
}

export async function setField(selector, value) {
  const field = document.querySelector(selector);

  // The timeline would otherwise snap to a tenth of a second.
  if (field.type === "range") field.step = 1;
  field.value = value;
  field.dispatchEvent(new Event("input", { bubbles: true }));
  await new Promise((resolve) => requestAnimationFrame(() => setTimeout(resolve)));
}

export async function seekFile(time) {
  document.documentElement.pauseAnimations();
  document.documentElement.setCurrentTime(time / 1000);
  await new Promise((resolve) => requestAnimationFrame(() => setTimeout(resolve)));
}

// A PNG, in base64, of the tab in a window of this size.
export async function screenshot(browser, tab, size) {
  const screen = { ...size, deviceScaleFactor: 1, mobile: false };
  await browser.send("Emulation.setDeviceMetricsOverride", screen, tab.sessionId);
  const nextFrame = () => new Promise(requestAnimationFrame);
  for (let frames = 0; frames < 3; frames++) await tab.run(nextFrame);
  return (await browser.send("Page.captureScreenshot", {}, tab.sessionId)).data;
}

// Calls `check` with the browser, the page, and a function that saves the poster and opens it.
export async function withPage(check) {
  if (!executable) {
    writeFileSync(process.env.SKIP_FILE, "Chromium isn't installed.");
    return;
  }

  const folder = mkdtempSync(join(tmpdir(), "gorge-"));
  const browser = launch(join(folder, "profile"));
  try {
    const page = await browser.open(await serve(process.env.SITE), ".person");
    const save = async (fileName, { sizeLimit = 3_000_000, ...wishes } = {}) => {
      const downloadPath = mkdtempSync(join(folder, "saved-"));
      await browser.send("Browser.setDownloadBehavior", { behavior: "allow", downloadPath });
      await page.run(() => document.querySelector(".save").click());
      const path = join(downloadPath, fileName);
      await until(() => existsSync(path));
      assert.ok(statSync(path).size < sizeLimit);
      return browser.open(`file://${path}`, ".person", wishes);
    };
    await check({ browser, page, save });
  } finally {
    await browser.close();
    rmSync(folder, { recursive: true, maxRetries: 5 });
  }
}
