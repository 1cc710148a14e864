// Serves the built site and drives it in Chromium, for what a page test can't set up or measure.
import { spawn } from "node:child_process";
import { once } from "node:events";
import { existsSync, mkdtempSync, readFileSync, rmSync } from "node:fs";
import { createServer } from "node:http";
import { tmpdir } from "node:os";
import { extname, join } from "node:path";

const types = { ".html": "text/html", ".js": "text/javascript", ".mjs": "text/javascript" };

// Chromium 156 can wait for ever for one tile of a frame, when a tall window is made short on a busy
// machine. It does so even on a copy of the page with no script. These make each layer a single tile.
const untiled = ["--max-untiled-layer-width=4096", "--max-untiled-layer-height=4096"];

async function serve(site) {
  const server = createServer((request, response) => {
    const path = new URL(request.url, "http://page").pathname;
    const file = join(site, path === "/" ? "index.html" : path);
    if (!existsSync(file)) return response.writeHead(404).end();
    response.writeHead(200, { "content-type": types[extname(file)] ?? "" }).end(readFileSync(file));
  }).listen(0, "127.0.0.1");
  await once(server, "listening");
  return server;
}

// Calls `use` with a blank tab, and then ends the browser and the server.
export async function withTab(use) {
  const server = await serve(process.env.SITE);
  const origin = `http://127.0.0.1:${server.address().port}`;

  const profile = mkdtempSync(join(tmpdir(), "cart-"));
  const flags = ["--headless", "--remote-debugging-pipe", `--user-data-dir=${profile}`, ...untiled];
  if (process.getuid() === 0) flags.push("--no-sandbox"); // Root can't have Chromium's sandbox.
  const stdio = ["ignore", "ignore", "pipe", "pipe", "pipe"];
  const chromium = spawn("chromium", flags, { stdio, timeout: 240_000 });

  let complaints = "", isDone = false;
  chromium.stderr.on("data", (text) => (complaints += text));
  chromium.on("exit", () => {
    rmSync(profile, { recursive: true, force: true, maxRetries: 5 });
    if (!isDone) throw new Error(`Chromium ended early or ran out of time:\n${complaints}`);
  });

  const waiting = new Map();
  let unread = "", lastId = 0;
  chromium.stdio[4].setEncoding("utf8").on("data", (text) => {
    const messages = (unread + text).split("\0");
    unread = messages.pop();
    for (const message of messages.map((one) => JSON.parse(one))) {
      waiting.get(message.id ?? message.method)?.(message);
    }
  });

  const next = (key) => new Promise((resolve) => waiting.set(key, resolve));
  async function call(method, params, sessionId) {
    chromium.stdio[3].write(JSON.stringify({ id: ++lastId, method, params, sessionId }) + "\0");
    const reply = await next(lastId);
    if (reply.error) throw new Error(`${method}: ${reply.error.message}`);
    return reply.result;
  }

  const { targetId } = await call("Target.createTarget", { url: "about:blank" });
  const { sessionId } = await call("Target.attachToTarget", { targetId, flatten: true });
  const send = (method, params) => call(method, params, sessionId);

  // Runs the body of an async function in the page, and returns its result.
  async function run(code) {
    const expression = `(async () => { ${code} })()`;
    const reply = await send("Runtime.evaluate", { expression, awaitPromise: true, returnByValue: true });
    if (reply.exceptionDetails) throw new Error(reply.exceptionDetails.exception.description);
    return reply.result.value;
  }

  async function visit(address) {
    const loaded = next("Page.loadEventFired");
    await send("Page.navigate", { url: origin + address });
    await loaded;
  }

  try {
    await send("Page.enable");
    await use({ send, run, visit });
  } finally {
    server.close();
    server.closeAllConnections();
    isDone = true;
    call("Browser.close");
  }
}

// Page code that returns the milliseconds from `start` until the page has drawn the selector.
export const drawn = (selector, start) => `
  while (!document.querySelector("${selector}")) {
    if (performance.now() - ${start} > 20000) throw new Error("${selector} never showed");
    await new Promise(requestAnimationFrame);
  }
  await new Promise((done) => requestAnimationFrame(() => setTimeout(done)));
  return performance.now() - ${start};`;
