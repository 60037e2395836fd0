// Just enough of a web server and of the DevTools protocol to drive the built page.
import { spawn, spawnSync } from "node:child_process";
import { once } from "node:events";
import { readFile } from "node:fs/promises";
import { createServer } from "node:http";
import { extname, join } from "node:path";
import * as controls from "./controls.mjs";

export const executable = [process.env.CHROME, process.env.CHROME_PATH, "chromium", "google-chrome"]
  .find((name) => name && spawnSync(name, ["--version"]).status === 0);

// A script can change these, to make the server slow or unreachable.
export const network = { delay: 0, isDown: false };

export async function serve(folder) {
  const server = createServer(async (request, response) => {
    if (network.isDown) return request.socket.destroy();
    await new Promise((resolve) => setTimeout(resolve, network.delay));
    const path = request.url.split("?")[0].replace(/^\/$/, "/index.html");
    const body = await readFile(join(folder, path)).catch(() => null);
    const type = extname(path) === ".js" ? "text/javascript" : "text/html";
    response.writeHead(body ? 200 : 404, { "content-type": type }).end(body);
  });
  await once(server.listen(0, "127.0.0.1").unref(), "listening");
  return `http://127.0.0.1:${server.address().port}/`;
}

export async function until(condition) {
  for (let tries = 0; tries < 600; tries++) {
    if (await condition()) return;
    await new Promise((resolve) => setTimeout(resolve, 100));
  }
  throw new Error(`Gave up waiting for ${condition}`);
}

export function launch(profile) {
  const flags = ["--headless", "--remote-debugging-pipe", `--user-data-dir=${profile}`];

  // Chromium's own sandbox can't run as root, as it would have to in a container.
  if (process.getuid?.() === 0) flags.push("--no-sandbox");
  const child = spawn(executable, flags, { stdio: ["ignore", "ignore", "ignore", "pipe", "pipe"] });
  const waiting = [];
  let unread = "";
  child.stdio[4].setEncoding("utf8").on("data", (chunk) => {
    const messages = (unread + chunk).split("\0");
    unread = messages.pop();
    for (const reply of messages.map((text) => JSON.parse(text))) waiting[reply.id - 1]?.(reply);
  });

  async function send(method, params, sessionId) {
    const { result, error } = await new Promise((resolve) => {
      const id = waiting.push(resolve);
      child.stdio[3].write(JSON.stringify({ id, method, params, sessionId }) + "\0");
    });
    const failure = error ?? result.exceptionDetails;
    if (failure) throw new Error(JSON.stringify(failure));
    return result;
  }

  // Opens a window, and waits for an element in it. The result's `run` calls a function there,
  // with those of controls.mjs in scope.
  async function open(url, selector, { lessMotion = false } = {}) {
    const { targetId } = await send("Target.createTarget", { url: "about:blank", newWindow: true });
    const { sessionId } = await send("Target.attachToTarget", { targetId, flatten: true });
    const run = async (code, ...values) => {
      const expression = `(() => {
        ${Object.values(controls).join("\n")}
        return (${code})(...${JSON.stringify(values)});
      })()`;
      const options = { expression, awaitPromise: true, returnByValue: true };
      return (await send("Runtime.evaluate", options, sessionId)).result.value;
    };
    const wish = { name: "prefers-reduced-motion", value: lessMotion ? "reduce" : "no-preference" };
    await send("Emulation.setEmulatedMedia", { features: [wish] }, sessionId);
    await send("Page.navigate", { url }, sessionId);
    const isReady = (wanted) => document.readyState === "complete" && !!document.querySelector(wanted);
    await until(() => run(isReady, selector));
    return { run, sessionId };
  }

  async function close() {
    send("Browser.close");
    await once(child, "exit");
  }

  return { send, open, close };
}
