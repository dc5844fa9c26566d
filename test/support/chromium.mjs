// Drives the built site in Chromium, for what Stet's page tests can't set up: forced colors, a slow
// processor, and tabs that really run side by side.
import { spawn } from "node:child_process";
import { mkdtempSync, readFileSync, rmSync } from "node:fs";
import { createServer } from "node:http";
import { tmpdir } from "node:os";
import { extname, join } from "node:path";
import { setTimeout as sleep } from "node:timers/promises";

const types = { ".html": "text/html", ".js": "text/javascript", ".css": "text/css", ".svg": "image/svg+xml" };

async function serve(site) {
  const server = createServer((request, response) => {
    const path = new URL(request.url, "http://127.0.0.1").pathname;
    const file = join(site, path === "/" ? "index.html" : path);
    try {
      const body = readFileSync(file);
      response.writeHead(200, { "content-type": types[extname(file)] ?? "application/octet-stream" }).end(body);
    } catch {
      response.writeHead(404).end();
    }
  });
  await new Promise(listening => server.listen(0, "127.0.0.1", listening));
  return server;
}

// Returns a function that sends a DevTools command down Chromium's pipe, and waits for its answer.
function connect(chromium) {
  const waiting = new Map();
  let unread = "", count = 0;
  chromium.stdio[4].setEncoding("utf8").on("data", data => {
    const messages = (unread + data).split("\0");
    unread = messages.pop();
    for (const message of messages.map(it => JSON.parse(it))) waiting.get(message.id)?.(message);
  });
  return (method, params, sessionId) => new Promise((resolve, reject) => {
    waiting.set(++count, ({ result, error }) => error ? reject(Error(`${method}: ${error.message}`)) : resolve(result));
    chromium.stdio[3].write(JSON.stringify({ id: count, method, params, sessionId }) + "\0");
  });
}

class Tab {
  constructor(send, origin) { Object.assign(this, { send, origin }); }

  // Calls a function in the page.
  async run(code, ...args) {
    const expression = `(${code})(...${JSON.stringify(args)})`;
    const { result, exceptionDetails } =
      await this.send("Runtime.evaluate", { expression, returnByValue: true, awaitPromise: true });
    if (exceptionDetails) throw Error(result.description);
    return result.value;
  }

  async waitFor(selector) {
    for (const end = Date.now() + 60_000; Date.now() < end; await sleep(20)) {
      if (await this.run(it => document.querySelector(it) !== null, selector)) return;
    }
    throw Error(`the page never showed ${selector}`);
  }

  async visit(address) {
    await this.send("Page.navigate", { url: this.origin + address });
    await this.waitFor("#board");
  }

  async press(key) {
    for (const type of ["keyDown", "keyUp"]) await this.send("Input.dispatchKeyEvent", { type, key });
  }

  resize(width, height, deviceScaleFactor = 1) {
    return this.send("Emulation.setDeviceMetricsOverride", { width, height, deviceScaleFactor, mobile: false });
  }

  setMedia(features) {
    return this.send("Emulation.setEmulatedMedia", {
      features: Object.entries(features).map(([name, value]) => ({ name, value })),
    });
  }
}

// Calls `test` with `asNewPlayer(count, play)`, which gives `play` that many blank tabs. They share
// an empty storage.
export async function withChromium(test) {
  const server = await serve(process.env.SITE ?? "site/tmp/site");
  const profile = mkdtempSync(join(tmpdir(), "one-wrench-"));
  const chromium = spawn(
    process.env.CHROME_PATH ?? "chromium",
    ["--headless", "--no-sandbox", "--remote-debugging-pipe", `--user-data-dir=${profile}`],
    { stdio: ["ignore", "ignore", "ignore", "pipe", "pipe"] },
  );
  const exited = new Promise(done => chromium.on("exit", done));
  const send = connect(chromium);

  async function asNewPlayer(count, play) {
    const { browserContextId } = await send("Target.createBrowserContext");
    const tabs = [];
    while (tabs.length < count) {
      const { targetId } = await send("Target.createTarget", { url: "about:blank", browserContextId, newWindow: true });
      const { sessionId } = await send("Target.attachToTarget", { targetId, flatten: true });
      const tab = new Tab((method, params) => send(method, params, sessionId), `http://127.0.0.1:${server.address().port}`);
      await tab.resize(1280, 800);
      tabs.push(tab);
    }
    await play(...tabs);
    await send("Target.disposeBrowserContext", { browserContextId });
  }

  try {
    await test(asNewPlayer);
  } finally {
    send("Browser.close");
    await exited;
    server.close();
    rmSync(profile, { recursive: true, force: true, maxRetries: 5 });
  }
}
