#!/usr/bin/env node
// Prints the built site to PDF in Chromium. A page test has print styles, but no sheets of paper.
import assert from "node:assert/strict";
import { spawn } from "node:child_process";
import { once } from "node:events";
import { mkdtempSync, readFile, rmSync } from "node:fs";
import { createServer } from "node:http";
import { tmpdir } from "node:os";
import { extname, join } from "node:path";

const types = { ".html": "text/html", ".js": "text/javascript", ".css": "text/css" };
const server = createServer((request, response) => {
  const path = request.url === "/" ? "index.html" : request.url;
  readFile(join(process.env.SITE, path), (error, body) => {
    response.writeHead(error ? 404 : 200, { "content-type": types[extname(path)] ?? "text/plain" });
    response.end(body);
  });
}).listen(0, "127.0.0.1");
await once(server, "listening");

const profile = mkdtempSync(join(tmpdir(), "road-pen-"));
const chromium = spawn(
  process.env.CHROME_PATH ?? process.env.CHROME ?? "chromium",
  ["--headless", "--no-sandbox", "--remote-debugging-pipe", `--user-data-dir=${profile}`],
  { stdio: ["ignore", "ignore", "ignore", "pipe", "pipe"], timeout: 300_000 },
);

// Chromium's DevTools protocol is JSON, with a zero byte after each message.
const waiting = new Map();
let unread = "", lastId = 0, sessionId;
chromium.stdio[4].setEncoding("utf8").on("data", (text) => {
  const messages = text.split("\0");
  messages[0] = unread + messages[0];
  unread = messages.pop();
  for (const message of messages.map((it) => JSON.parse(it))) waiting.get(message.id ?? message.method)?.(message);
});

async function send(method, params = {}) {
  chromium.stdio[3].write(JSON.stringify({ id: ++lastId, method, params, sessionId }) + "\0");
  const { result, error } = await new Promise((resolve) => waiting.set(lastId, resolve));
  assert.ifError(error?.message);
  return result;
}

async function inPage(action, ...values) {
  const expression = `(${action})(...${JSON.stringify(values)})`;
  const reply = await send("Runtime.evaluate", { expression, awaitPromise: true, returnByValue: true });
  assert.ifError(reply.exceptionDetails?.exception.description);
  return reply.result.value;
}

const drawn = () => inPage(() => new Promise((done) => requestAnimationFrame(() => setTimeout(done))));

// Presses the mouse at the first place, and lets go at the last.
async function sweep(places) {
  const mouse = (type, [x, y]) => send("Input.dispatchMouseEvent", { type, x, y, button: "left", clickCount: 1 });
  await mouse("mousePressed", places[0]);
  for (const place of places.slice(1)) await mouse("mouseMoved", place);
  await mouse("mouseReleased", places.at(-1));
  await drawn();
}

const middleOf = (name) => inPage((name) => {
  const control = [...document.querySelectorAll("button, label")].find((it) => (it.ariaLabel ?? it.textContent) === name);
  const box = control.getBoundingClientRect();
  return [box.x + box.width / 2, box.y + box.height / 2];
}, name);

const click = async (...names) => { for (const name of names) await sweep([await middleOf(name)]) };
const drag = async (from, to) => sweep([await middleOf(from), await middleOf(to)]);

// The corners are in the mat's units.
const draw = async (...corners) => sweep(await inPage((corners) => corners.map(([x, y]) => {
  const place = new DOMPoint(x, y).matrixTransform(document.querySelector("#mat").getScreenCTM());
  return [place.x, place.y];
}), corners));

const papers = { A4: [8.27, 11.69], Letter: [8.5, 11] };

async function expectPages(wanted, what, names = Object.keys(papers)) {
  for (const name of names) {
    const [paperWidth, paperHeight] = papers[name];
    const { data } = await send("Page.printToPDF", { paperWidth, paperHeight, landscape: true });
    const pages = atob(data).match(/\/Type \/Page\b/g).length;
    assert.equal(pages, wanted, `${what} took ${pages} pages of ${name}`);
  }
}

// A sheet leaves out what's far from it. That mustn't change a pixel, so each is compared with
// itself after the screen's whole town has been put in its frame.
async function expectSameAsScreen(names) {
  await send("Emulation.setEmulatedMedia", { media: "print" });
  for (const name of names) {
    const shot = async (isSwapped) => {
      await inPage((name, isSwapped) => {
        const page = document.querySelector(`[data-sheet=${name}]`);
        const town = document.querySelectorAll(".stage > svg:first-child > :not(.mat-shadow), #mat .bridge");
        if (isSwapped) page.querySelector(".picture").replaceChildren(...[...town].map((it) => it.cloneNode(true)));
        page.scrollIntoView();
      }, name, isSwapped);
      return (await send("Page.captureScreenshot")).data;
    };
    assert.ok((await shot(false)) === (await shot(true)), `${name} isn't what the screen shows`);
  }
  await send("Emulation.setEmulatedMedia", { media: "" });
}

async function drawBigTown() {
  let seed = 1;
  const below = (limit) => (seed = (seed * 48271) % 2147483647) % limit;
  await click("Blank mat");
  for (let stroke = 0; stroke < 100; stroke++) {
    await click(["Lane", "Lane", "Lane", "Avenue", "Avenue", "Highway"][stroke % 6]);
    const [x, y] = [2000 + below(10_400), 2000 + below(5600)];
    const nearby = () => [x - 2000 + below(4000), y - 2000 + below(4000)];
    await draw(nearby(), [x, y], nearby());
  }
}

// The middles of the buildings, on the screen.
const buildings = (selector) => inPage((selector) => [...document.querySelectorAll(selector)].map((house) => {
  const place = new DOMPoint(0, 0).matrixTransform(house.getScreenCTM());
  return [place.x, place.y];
}), selector);

const landmarks = () => buildings(".stage .house:has([href^='#landmark'])");

// They're made on every fifth house, and then a stroke shuffles the houses around some of them.
async function addLandmarks() {
  await click("Landmark");
  const houses = (await buildings(".stage .house")).filter((_, i) => i % 5 === 0);
  await timed(`Making ${houses.length} landmarks`, async () => {
    for (const [i, house] of houses.entries()) for (let tap = 0; tap <= i % 3; tap++) await sweep([house]);
  });
  assert.deepEqual(await landmarks(), houses);

  await click("Lane");
  await timed("A stroke among them", () => draw([3000, 3000], [11_000, 6500]));
  const left = await landmarks();
  assert.ok(left.length > houses.length / 2 && left.every((it) => houses.some((house) => `${house}` === `${it}`)));
}

async function timed(what, steps) {
  const start = performance.now();
  await steps();
  console.log(`${what}: ${Math.round(performance.now() - start)} ms`);
}

try {
  const { targetId } = await send("Target.createTarget", { url: "about:blank" });
  ({ sessionId } = await send("Target.attachToTarget", { targetId, flatten: true }));
  await send("Page.enable");
  await send("Emulation.setDeviceMetricsOverride", { width: 1280, height: 900, deviceScaleFactor: 1, mobile: false });
  const loaded = new Promise((resolve) => waiting.set("Page.loadEventFired", resolve));
  await send("Page.navigate", { url: `http://127.0.0.1:${server.address().port}/` });
  await loaded;
  await drawn();
  await click("Pause", "Print", "Game pieces");
  await expectPages(79, "The sample town");
  await click("Toy cars");
  await expectPages(1, "Too many sheets");
  await drag("K1", "N4");
  await expectPages(17, "One village");
  await click("4 sheets");
  await expectPages(4, "The whole mat");

  await click("Close", "Blank mat", "Print", "Game pieces");
  await expectPages(1, "No sheets");
  await click("J10", "J1", "Print the guide");
  await expectPages(2, "Two corners");

  await click("Close");
  await draw([2400, 4160], [5200, 4160]);
  await click("Print", "Toy cars", "Just the town");
  await expectPages(4, "A lane");
  await click("Print the guide");
  await expectPages(5, "A lane and the guide");

  await click("Close");
  await drawBigTown();
  await addLandmarks();
  await click("Print");
  await timed("In a town of 100 strokes, choosing Wide roads", () => click("Wide roads"));
  await timed("Dragging over 100 sheets", () => drag("F6", "O15"));
  await timed("Dropping one", () => click("J10"));
  await timed("Adding it again", () => click("J10"));
  await timed("Printing them", () => expectPages(101, "The most sheets", ["Letter"]));
  await expectSameAsScreen(["F6", "G12", "H8", "I14", "J10", "K7", "L11", "M9", "N13", "O15"]);
} finally {
  chromium.kill();
  await once(chromium, "close");
  server.close();
  rmSync(profile, { recursive: true, force: true, maxRetries: 5 });
}
