// Drives the built site in Chromium, for the scripts beside this file.
import assert from "node:assert/strict";
import { spawn } from "node:child_process";
import { once } from "node:events";
import { mkdtempSync, readFile, rmSync } from "node:fs";
import { createServer } from "node:http";
import { tmpdir } from "node:os";
import { extname, join } from "node:path";

const types = { ".html": "text/html", ".js": "text/javascript", ".css": "text/css" };
const server = createServer((request, response) => {
  const path = request.url === "/" ? "index.html" : request.url;
  readFile(join(process.env.SITE, path), (error, body) => {
    response.writeHead(error ? 404 : 200, { "content-type": types[extname(path)] ?? "text/plain" });
    response.end(body);
  });
}).listen(0, "127.0.0.1");
await once(server, "listening");

const profile = mkdtempSync(join(tmpdir(), "road-pen-"));
const chromium = spawn(
  process.env.CHROME_PATH ?? process.env.CHROME ?? "chromium",
  ["--headless", "--no-sandbox", "--remote-debugging-pipe", `--user-data-dir=${profile}`],
  { stdio: ["ignore", "ignore", "ignore", "pipe", "pipe"], timeout: 300_000 },
);

// Chromium's DevTools protocol is JSON, with a zero byte after each message.
const waiting = new Map();
let unread = "", lastId = 0, sessionId;
chromium.stdio[4].setEncoding("utf8").on("data", (text) => {
  const messages = text.split("\0");
  messages[0] = unread + messages[0];
  unread = messages.pop();
  for (const message of messages.map((it) => JSON.parse(it))) waiting.get(message.id ?? message.method)?.(message);
});

export async function send(method, params = {}) {
  chromium.stdio[3].write(JSON.stringify({ id: ++lastId, method, params, sessionId }) + "\0");
  const { result, error } = await new Promise((resolve) => waiting.set(lastId, resolve));
  assert.ifError(error?.message);
  return result;
}

export async function inPage(action, ...values) {
  const expression = `(${action})(...${JSON.stringify(values)})`;
  const reply = await send("Runtime.evaluate", { expression, awaitPromise: true, returnByValue: true });
  assert.ifError(reply.exceptionDetails?.exception.description);
  return reply.result.value;
}

const drawn = () => inPage(() => new Promise((done) => requestAnimationFrame(() => setTimeout(done))));

// Presses the mouse at the first place, and lets go at the last.
export async function sweep(places, button = "left") {
  const mouse = (type, [x, y]) => send("Input.dispatchMouseEvent", { type, x, y, button, clickCount: 1 });
  await mouse("mousePressed", places[0]);
  for (const place of places.slice(1)) await mouse("mouseMoved", place);
  await mouse("mouseReleased", places.at(-1));
  await drawn();
}

const middleOf = (name) => inPage((name) => {
  const control = [...document.querySelectorAll("button, label")].find((it) => (it.ariaLabel ?? it.textContent) === name);
  const box = control.getBoundingClientRect();
  return [box.x + box.width / 2, box.y + box.height / 2];
}, name);

export const click = async (...names) => { for (const name of names) await sweep([await middleOf(name)]) };
export const drag = async (from, to) => sweep([await middleOf(from), await middleOf(to)]);

// Where some places on the mat are on the screen.
export const onScreen = (corners) => inPage((corners) => corners.map(([x, y]) => {
  const place = new DOMPoint(x, y).matrixTransform(document.querySelector("#mat").getScreenCTM());
  return [place.x, place.y];
}), corners);

export const draw = async (...corners) => sweep(await onScreen(corners));

// Takes the steps on a first visit, and then closes the browser.
export async function visit(steps) {
  try {
    const { targetId } = await send("Target.createTarget", { url: "about:blank" });
    ({ sessionId } = await send("Target.attachToTarget", { targetId, flatten: true }));
    await send("Page.enable");
    await send("Emulation.setDeviceMetricsOverride", { width: 1280, height: 900, deviceScaleFactor: 1, mobile: false });
    const loaded = new Promise((resolve) => waiting.set("Page.loadEventFired", resolve));
    await send("Page.navigate", { url: `http://127.0.0.1:${server.address().port}/` });
    await loaded;
    await drawn();
    await steps();
  } finally {
    chromium.kill();
    await once(chromium, "close");
    server.close();
    rmSync(profile, { recursive: true, force: true, maxRetries: 5 });
  }
}
