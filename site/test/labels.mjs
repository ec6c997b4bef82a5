#!/usr/bin/env node
// Checks that nothing shows through a label in the picture, or covers it. A page test can't read an
// SVG's pixels, so this takes a picture of each label's place as it is, and another with its
// neighbors hidden.
import assert from "node:assert/strict";
import { press, reduceMotion, withChromium } from "./support/chromium.mjs";

const labels = `[...document.querySelectorAll(".pause text, .no-signal")]`;
const neighbors = `document.querySelectorAll(".trail, .hook, .pause text, .no-signal")`;

async function pictureOf(page, index) {
  const clip = await page.ask(`(({ x, y, width, height }) => (
    { x: x + scrollX + 1, y: y + scrollY + 1, width: width - 2, height: height - 2, scale: 1 }
  ))(${labels}[${index}].getBoundingClientRect())`);
  return (await page.tell("Page.captureScreenshot", { clip })).data;
}

// Returns the labels' words.
async function checkLabels(page, where) {
  const found = await page.ask(`${labels}.map(label => label.textContent)`);
  for (const [index, words] of found.entries()) {
    await page.ask(`document.querySelector(".scene").scrollIntoView()`);

    // The letters are left out of both, since Chromium may draw one a quarter of a pixel further along.
    await page.ask(`${labels}[${index}].style.fill = "transparent"`);
    const asShown = await pictureOf(page, index);
    await page.ask(`${neighbors}.forEach(it => { if (it !== ${labels}[${index}]) it.style.opacity = 0 })`);
    const alone = await pictureOf(page, index);
    await page.ask(`${neighbors}.forEach(it => { it.style.opacity = it.style.fill = "" })`);
    assert.ok(asShown === alone, `${where}, something is drawn across "${words}"`);
  }

  return found;
}

async function openShip(open, ship, width) {
  const page = await open(`/?ship=${ship}`, width);
  await reduceMotion(page);
  return page;
}

// Move 10 has a jam and then a wait for a truck, at nearly the same height.
async function checkTwoLabels(open, width) {
  const page = await openShip(open, 360, width);
  await press(page, "Total the whole shift");
  await press(page, "Move 10");
  assert.equal((await checkLabels(page, `On ship 360, ${width} pixels wide`)).length, 2);
}

// Tries the leg that each card opens, and the next few.
async function checkShip(open, ship, width) {
  const page = await openShip(open, ship, width);
  const found = [];
  for (const card of ["Truck waits", "Stoppages", "Reshuffles", "Not known"]) {
    await press(page, card);
    for (let step = 0; step < 4; step++) {
      found.push(...(await checkLabels(page, `On ship ${ship}, ${width} pixels wide`)));
      await press(page, "Later");
    }
  }

  return found;
}

await withChromium(async open => {
  const found = [];
  for (const width of [1280, 360]) {
    for (const ship of [1, 2, 3]) found.push(...(await checkShip(open, ship, width)));
    await checkTwoLabels(open, width);
  }

  for (const sort of ["Waited", "Stood still"]) {
    assert.ok(found.some(words => words.startsWith(sort)), `no label began with "${sort}"`);
  }
});
