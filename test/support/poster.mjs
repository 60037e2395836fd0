// Opens the built page, and the files that it saves.
import assert from "node:assert/strict";
import { existsSync, mkdtempSync, rmSync, statSync, writeFileSync } from "node:fs";
import { tmpdir } from "node:os";
import { join } from "node:path";
import { executable, launch, serve, until } from "./chromium.mjs";
import { nextFrame, press } from "./controls.mjs";

// The longest phrase, in the widest letters.
export const fullRows = `${"w".repeat(24)} ${"m".repeat(24)}`;

// No file may reach 5 MB, and the largest seen is 3.6. With one row on each bridge there are half as
// many letters, and the largest seen is 2.9. The lower limit catches such a file growing by mistake.
const sizeLimit = (hasTwoRows) => (hasTwoRows ? 5_000_000 : 3_000_000);

// A PNG, in base64, of the tab in a window of this size.
export async function screenshot(browser, tab, size) {
  const screen = { ...size, deviceScaleFactor: 1, mobile: false };
  await browser.send("Emulation.setDeviceMetricsOverride", screen, tab.sessionId);
  for (let frames = 0; frames < 3; frames++) await tab.run(nextFrame);
  return (await browser.send("Page.captureScreenshot", {}, tab.sessionId)).data;
}

// Calls `check` with the browser, the page, and a function that saves the poster and opens it.
export async function withPage(check) {
  if (!executable) {
    writeFileSync(process.env.SKIP_FILE, "Chromium isn't installed.");
    return;
  }

  const folder = mkdtempSync(join(tmpdir(), "gorge-"));
  const browser = launch(join(folder, "profile"));
  try {
    const page = await browser.open(await serve(process.env.SITE), ".person");
    const save = async (fileName, { hasTwoRows = false, ...wishes } = {}) => {
      const downloadPath = mkdtempSync(join(folder, "saved-"));
      await browser.send("Browser.setDownloadBehavior", { behavior: "allow", downloadPath });
      await page.run(press, "Save the animated poster");
      const path = join(downloadPath, fileName);
      await until(() => existsSync(path));
      assert.ok(statSync(path).size < sizeLimit(hasTwoRows));
      return browser.open(`file://${path}`, ".person", wishes);
    };
    await check({ browser, page, save });
  } finally {
    await browser.close();
    rmSync(folder, { recursive: true, maxRetries: 5 });
  }
}
