#!/usr/bin/env node
// Times the built site in Chromium: the codes that take longest to dig, and a save of 500 wild mines.
// A page test can't, since its clock is simulated. Each time is the least of five, so that a busy
// machine doesn't fail it.
import { spawn } from "node:child_process";
import { once } from "node:events";
import { existsSync, mkdtempSync, readFileSync, rmSync } from "node:fs";
import { createServer } from "node:http";
import { tmpdir } from "node:os";
import { extname, join } from "node:path";

// To find these again, run `stet eval site/src/wild.stet --cost` on `dig_wild` of each code.
const slowestCodes = ["S-4627", "M-6180", "L-2599"];
const mostToOpen = 1000;
const mostAddedBySave = 100;

const types = { ".html": "text/html", ".js": "text/javascript", ".mjs": "text/javascript" };
const server = createServer((request, response) => {
  const path = new URL(request.url, "http://page").pathname;
  const file = join(process.env.SITE, path === "/" ? "index.html" : path);
  if (!existsSync(file)) return response.writeHead(404).end();
  response.writeHead(200, { "content-type": types[extname(file)] ?? "" }).end(readFileSync(file));
}).listen(0, "127.0.0.1");
await once(server, "listening");
const origin = `http://127.0.0.1:${server.address().port}`;

const profile = mkdtempSync(join(tmpdir(), "speed-"));
const flags = ["--headless", "--remote-debugging-pipe", `--user-data-dir=${profile}`];
if (process.getuid() === 0) flags.push("--no-sandbox"); // Root can't have Chromium's sandbox.
const stdio = ["ignore", "ignore", "pipe", "pipe", "pipe"];
const chromium = spawn("chromium", flags, { stdio, timeout: 240_000 });

let complaints = "", isDone = false;
chromium.stderr.on("data", (text) => (complaints += text));
chromium.on("exit", () => {
  rmSync(profile, { recursive: true, force: true, maxRetries: 5 });
  if (!isDone) throw new Error(`Chromium ended early or ran out of time:\n${complaints}`);
});

const waiting = new Map();
let unread = "", lastId = 0;
chromium.stdio[4].setEncoding("utf8").on("data", (text) => {
  const messages = (unread + text).split("\0");
  unread = messages.pop();
  for (const message of messages.map((one) => JSON.parse(one))) {
    waiting.get(message.id ?? message.method)?.(message.result ?? message);
  }
});

const next = (key) => new Promise((resolve) => waiting.set(key, resolve));
function send(method, params, sessionId) {
  chromium.stdio[3].write(JSON.stringify({ id: ++lastId, method, params, sessionId }) + "\0");
  return next(lastId);
}

const { targetId } = await send("Target.createTarget", { url: "about:blank" });
const { sessionId } = await send("Target.attachToTarget", { targetId, flatten: true });
await send("Page.enable", {}, sessionId);

async function run(code) {
  const expression = `(async () => { ${code} })()`;
  const reply = await send("Runtime.evaluate", { expression, awaitPromise: true }, sessionId);
  if (reply.exceptionDetails) throw new Error(reply.exceptionDetails.exception.description);
  return reply.result.value;
}

// Returns the milliseconds from `start` until the page has drawn the selector.
const drawn = (selector, start) => `
  while (!document.querySelector("${selector}")) {
    if (performance.now() - ${start} > 20000) throw new Error("${selector} never showed");
    await new Promise(requestAnimationFrame);
  }
  await new Promise((done) => requestAnimationFrame(() => setTimeout(done)));
  return performance.now() - ${start};`;

async function open(code) {
  const loaded = next("Page.loadEventFired");
  await send("Page.navigate", { url: `${origin}/?mine=${code}` }, sessionId);
  await loaded;
  return run(drawn(".chamber", 0));
}

const click = (target, shown) =>
  run(`const start = performance.now(); document.querySelector("${target}").click(); ${drawn(shown, "start")}`);

async function timesIn(code, mines) {
  const shoves = ["empty", "sand", "iron"].flatMap((ballast) =>
    [5, 20, 35, 50, 60].map((strength) => ({ strength, ballast })));
  const entries = Array.from({ length: mines }, (_, i) => [`L-${i + 1}`, { shoves, best: 15, first: 20 }]);
  const save = JSON.stringify({ attempts: Object.fromEntries(entries) });
  const least = {};
  const note = (step, ms) => (least[step] = Math.min(least[step] ?? Infinity, Math.round(ms)));
  for (let round = 0; round < 5; round++) {
    await run(`localStorage.progress = ${JSON.stringify(save)}; localStorage.muted = true;`);
    note("open", await open(code));
    note("shove", await click("#shove", ".rolling"));
    note("skip", await click("[aria-label=Weaker]", ".ranges"));
    note("list", await click(".level", ".mine"));
    const kept = await run("return Object.keys(JSON.parse(localStorage.progress).attempts).length");
    if (kept !== mines + 1) throw new Error(`the save has ${kept} mines`);
  }

  console.log(`${code} with ${mines} mines saved, in ms:`, least);
  return least;
}

try {
  await open("S-1");

  // Ten mines fill the list, so any time over theirs comes from the size of the save.
  const [few, many] = [await timesIn("M-8", 10), await timesIn("M-8", 500)];
  for (const step of ["shove", "skip", "list"]) {
    if (many[step] - few[step] > mostAddedBySave) throw new Error(`500 mines slow the ${step}`);
  }

  for (const code of slowestCodes) {
    if ((await timesIn(code, 500)).open > mostToOpen) throw new Error(`${code} is slow to open`);
  }
} finally {
  server.close();
  server.closeAllConnections();
  isDone = true;
  send("Browser.close");
}
