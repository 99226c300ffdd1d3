#!/usr/bin/env node
// Prints the built site to PDF in Chromium. A page test has print styles, but no sheets of paper.
import assert from "node:assert/strict";
import { click, drag, draw, inPage, send, sweep, visit } from "./chromium.mjs";

const papers = { A4: [8.27, 11.69], Letter: [8.5, 11] };

async function expectPages(wanted, what, names = Object.keys(papers)) {
  for (const name of names) {
    const [paperWidth, paperHeight] = papers[name];
    const { data } = await send("Page.printToPDF", { paperWidth, paperHeight, landscape: true });
    const pages = atob(data).match(/\/Type \/Page\b/g).length;
    assert.equal(pages, wanted, `${what} took ${pages} pages of ${name}`);
  }
}

// A sheet leaves out what's far from it. That mustn't change a pixel, so each is compared with
// itself after the screen's whole town has been put in its frame.
async function expectSameAsScreen(names) {
  await send("Emulation.setEmulatedMedia", { media: "print" });
  for (const name of names) {
    const shot = async (isSwapped) => {
      await inPage((name, isSwapped) => {
        const page = document.querySelector(`[data-sheet=${name}]`);
        const town = document.querySelectorAll(".stage > svg:first-child > :not(.mat-shadow), #mat .bridge");
        if (isSwapped) page.querySelector(".picture").replaceChildren(...[...town].map((it) => it.cloneNode(true)));
        page.scrollIntoView();
      }, name, isSwapped);
      return (await send("Page.captureScreenshot")).data;
    };
    assert.ok((await shot(false)) === (await shot(true)), `${name} isn't what the screen shows`);
  }
  await send("Emulation.setEmulatedMedia", { media: "" });
}

async function drawBigTown() {
  let seed = 1;
  const below = (limit) => (seed = (seed * 48271) % 2147483647) % limit;
  await click("Blank mat");
  for (let stroke = 0; stroke < 100; stroke++) {
    await click(["Lane", "Lane", "Lane", "Avenue", "Avenue", "Highway"][stroke % 6]);
    const [x, y] = [2000 + below(10_400), 2000 + below(5600)];
    const nearby = () => [x - 2000 + below(4000), y - 2000 + below(4000)];
    await draw(nearby(), [x, y], nearby());
  }
}

// The middles of the buildings, on the screen.
const buildings = (selector) => inPage((selector) => [...document.querySelectorAll(selector)].map((house) => {
  const place = new DOMPoint(0, 0).matrixTransform(house.getScreenCTM());
  return [place.x, place.y];
}), selector);

const landmarks = () => buildings(".stage .house:has([href^='#landmark'])");

// They're made on every fifth house, and then a stroke shuffles the houses around some of them.
async function addLandmarks() {
  await click("Landmark");
  const houses = (await buildings(".stage .house")).filter((_, i) => i % 5 === 0);
  await timed(`Making ${houses.length} landmarks`, async () => {
    for (const [i, house] of houses.entries()) for (let tap = 0; tap <= i % 3; tap++) await sweep([house]);
  });
  assert.deepEqual(await landmarks(), houses);

  await click("Lane");
  await timed("A stroke among them", () => draw([3000, 3000], [11_000, 6500]));
  const left = await landmarks();
  assert.ok(left.length > houses.length / 2 && left.every((it) => houses.some((house) => `${house}` === `${it}`)));
}

async function timed(what, steps) {
  const start = performance.now();
  await steps();
  console.log(`${what}: ${Math.round(performance.now() - start)} ms`);
}

await visit(async () => {
  await click("Pause", "Print", "Game pieces");
  await expectPages(79, "The sample town");
  await click("Toy cars");
  await expectPages(1, "Too many sheets");
  await drag("K1", "N4");
  await expectPages(17, "One village");
  await click("4 sheets");
  await expectPages(4, "The whole mat");

  await click("Close", "Blank mat", "Print", "Game pieces");
  await expectPages(1, "No sheets");
  await click("J10", "J1", "Print the guide");
  await expectPages(2, "Two corners");

  await click("Close");
  await draw([2400, 4160], [5200, 4160]);
  await click("Print", "Toy cars", "Just the town");
  await expectPages(4, "A lane");
  await click("Print the guide");
  await expectPages(5, "A lane and the guide");

  await click("Close");
  await drawBigTown();
  await addLandmarks();
  await click("Print");
  await timed("In a town of 100 strokes, choosing Wide roads", () => click("Wide roads"));
  await timed("Dragging over 100 sheets", () => drag("F6", "O15"));
  await timed("Dropping one", () => click("J10"));
  await timed("Adding it again", () => click("J10"));
  await timed("Printing them", () => expectPages(101, "The most sheets", ["Letter"]));
  await expectSameAsScreen(["F6", "G12", "H8", "I14", "J10", "K7", "L11", "M9", "N13", "O15"]);
});
