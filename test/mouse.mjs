#!/usr/bin/env node
// Drags with the mouse's right and middle buttons, which a page test can't do.
import assert from "node:assert/strict";
import { click, inPage, onScreen, sweep, visit } from "./chromium.mjs";

const viewBox = () => inPage(() => document.querySelector("#mat").getAttribute("viewBox").split(" ").map(Number));
const roadCount = () => inPage(() => document.querySelectorAll(".stage .asphalt path").length);

await visit(async () => {
  await click("Blank mat", "Lane", "Zoom in");
  const leftward = await onScreen([[8000, 4800], [7000, 4800]]);
  await sweep(leftward, "right");
  assert.deepEqual(await viewBox(), [3600, 2400, 7200, 4800]);

  await sweep(leftward, "middle");
  const [left, ...rest] = await viewBox();
  assert.ok(Math.abs(left - 4600) < 20, `the view starts at ${left}`);
  assert.deepEqual(rest, [2400, 7200, 4800]);
  assert.equal(await roadCount(), 0);

  // The same drag with the left button does draw.
  await sweep(leftward);
  assert.equal(await roadCount(), 1);
});
