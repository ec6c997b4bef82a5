#!/usr/bin/env node
// Turns the wheel with Ctrl held, over the built page. A page test's wheel carries no keys, so this
// drives Chromium itself, through its debugging pipe.
import assert from "node:assert/strict";
import { twoFrames, withChromium } from "./support/chromium.mjs";

const ctrl = 2;
const command = 4;

// The first second in view, and how many there are.
async function inView(page) {
  await page.ask(twoFrames);
  const box = await page.ask(`document.querySelector("svg.lock").getAttribute("viewBox")`);
  const [start, , seconds] = box.split(" ").map(Number);
  return { start, seconds };
}

// Turns the wheel a quarter of the way across the strip. `position` is exactly where, from 0 to 1,
// and `isKept` is whether the page kept the turn from the browser.
async function turnWheel(page, deltaY, modifiers) {
  const box = await page.ask(`document.querySelector(".surface").getBoundingClientRect().toJSON()`);
  const [x, y] = [Math.round(box.x + box.width / 4), Math.round(box.y + box.height / 2)];
  await page.ask(`void (window.turn = new Promise(done => addEventListener("wheel", done)))`);
  const turn = { type: "mouseWheel", x, y, deltaX: 0, deltaY, modifiers };
  await page.tell("Input.dispatchMouseEvent", turn);
  const isKept = await page.ask(`turn.then(event => event.defaultPrevented)`);
  return { position: (x - box.x) / box.width, isKept };
}

// The viewport is kept in milliseconds, so each turn may round by one or two.
function assertNear(actual, expected, what) {
  assert.ok(Math.abs(actual - expected) < 0.005, `${what} is ${actual}, and should be ${expected}`);
}

async function zoomsAboutThePointer(page, key) {
  const before = await inView(page);
  const { position, isKept } = await turnWheel(page, -100, key);
  const after = await inView(page);
  const secondUnder = view => view.start + position * view.seconds;
  assert.ok(after.seconds < 0.95 * before.seconds, "turning the wheel up didn't zoom in");
  assertNear(secondUnder(after), secondUnder(before), "the second under the pointer");
  assert.ok(isKept, "the browser would have zoomed the whole page too");

  await turnWheel(page, 100, key);
  const back = await inView(page);
  assertNear(back.start, before.start, "after zooming out again, the first second");
  assertNear(back.seconds, before.seconds, "after zooming out again, the time in view");
}

async function leavesAPlainTurnToThePage(page) {
  const before = await inView(page);
  const { isKept } = await turnWheel(page, 100, 0);
  assert.deepEqual(await inView(page), before);
  assert.ok(!isKept, "the page can't be scrolled with the pointer over the strip");
}

await withChromium(async open => {
  const page = await open("/");
  await zoomsAboutThePointer(page, ctrl);
  await zoomsAboutThePointer(page, command);
  await leavesAPlainTurnToThePage(page);
});
