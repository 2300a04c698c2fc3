#!/usr/bin/env node
// A browser may wipe its canvases while she's away in her painting program, and then leaves it to
// the page to paint them again. A page test has no step that wipes one, so this drives Chromium.
import { spawn } from "node:child_process";
import { once } from "node:events";
import { mkdtempSync, readFileSync, rmSync } from "node:fs";
import { createServer } from "node:http";
import { tmpdir } from "node:os";
import { join } from "node:path";

const screens = {
  "the form": "",
  "the first question": "?layers=lines.flats.background&picks=start",
  "a later question": "?layers=lines.flats.background&picks=start.complete.fringe",
  "the fix": "?layers=lines.flats.background&picks=start.complete.fringe.gaps",
  "a later round": "?layers=lines.flats.background&picks=start.complete.fringe.gaps.changed",
};

// This runs in the page. It returns how many canvases there are, and those that didn't come back.
async function wipeCanvases() {
  const pause = () => new Promise((resolve) => setTimeout(resolve, 100));
  const canvases = () => [...document.querySelectorAll("canvas")];
  const pixels = (canvas) => {
    const pen = new OffscreenCanvas(canvas.width, canvas.height).getContext("2d");
    pen.drawImage(canvas, 0, 0);
    return pen.getImageData(0, 0, canvas.width, canvas.height).data;
  };
  const isBlank = (canvas) => pixels(canvas).every((byte) => byte === 0);
  while (canvases().length === 0 || canvases().some(isBlank)) await pause();

  const before = canvases().map(pixels);
  for (const canvas of canvases()) {
    canvas.dispatchEvent(new Event("contextlost", { cancelable: true }));
    canvas.getContext("2d").reset();
    canvas.dispatchEvent(new Event("contextrestored"));
  }

  for (let tries = 0; tries < 50 && canvases().some(isBlank); tries++) await pause();
  const lost = canvases().filter((canvas, i) =>
    pixels(canvas).some((byte, at) => byte !== before[i][at]),
  );
  return { count: before.length, lost: lost.map((canvas) => canvas.ariaLabel ?? "a layer") };
}

const server = createServer((request, response) => {
  const path = request.url.split("?")[0];
  try {
    const body = readFileSync(join(process.env.SITE, path === "/" ? "index.html" : path));
    response.setHeader("content-type", path.endsWith(".js") ? "text/javascript" : "text/html");
    response.end(body);
  } catch {
    response.writeHead(404).end();
  }
}).listen(0, "127.0.0.1");
await once(server, "listening");
const site = `http://127.0.0.1:${server.address().port}/`;

// Chromium keeps its sandbox, unless the page tests have been told to do without it too.
const profile = mkdtempSync(join(tmpdir(), "lost-canvases-"));
const flags = ["--headless", "--remote-debugging-pipe", `--user-data-dir=${profile}`];
const chromium = spawn(
  process.env.CHROME_PATH ?? process.env.CHROME ?? "chromium",
  process.env.STET_NO_BROWSER_SANDBOX === "1" ? [...flags, "--no-sandbox"] : flags,
  { stdio: ["ignore", "ignore", "pipe", "pipe", "pipe"] },
);
chromium.stderr.resume();
process.on("exit", () => chromium.kill());
setTimeout(() => {
  throw new Error("The page wasn't drawn in two minutes.");
}, 120_000).unref();

// Each message on the pipe is JSON, and ends in a zero byte. A reply has its request's id.
let unread = "";
chromium.stdio[4].setEncoding("utf8").on("data", (text) => {
  const messages = (unread + text).split("\0");
  unread = messages.pop();
  for (const message of messages.map((json) => JSON.parse(json))) {
    chromium.emit(`devtools ${message.id ?? message.method}`, message);
  }
});

let latestId = 0;
async function ask(method, params = {}, sessionId) {
  const id = ++latestId;
  chromium.stdio[3].write(JSON.stringify({ id, method, params, sessionId }) + "\0");
  const [reply] = await once(chromium, `devtools ${id}`);
  if (reply.error ?? reply.result.exceptionDetails) throw new Error(JSON.stringify(reply));
  return reply.result;
}

const { targetId } = await ask("Target.createTarget", { url: "about:blank" });
const { sessionId } = await ask("Target.attachToTarget", { targetId, flatten: true });
await ask("Page.enable", {}, sessionId);
for (const [name, query] of Object.entries(screens)) {
  const loaded = once(chromium, "devtools Page.loadEventFired");
  await ask("Page.navigate", { url: site + query }, sessionId);
  await loaded;

  const call = { expression: `(${wipeCanvases})()`, awaitPromise: true, returnByValue: true };
  const { count, lost } = (await ask("Runtime.evaluate", call, sessionId)).result.value;
  console.log(`${name}: ${count - lost.length} of ${count} canvases came back`);
  for (const label of lost) console.log(`  lost: ${label}`);
  if (lost.length > 0) process.exitCode = 1;
}

// Chromium's helpers outlive it, and write to the profile. They share its stderr, so "close" waits
// for them too.
chromium.kill();
await once(chromium, "close");
server.close();
rmSync(profile, { recursive: true, force: true, maxRetries: 10 });
