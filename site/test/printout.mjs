#!/usr/bin/env node
// Prints the built page, and reads the sheets back. A page test has the print styles, but isn't
// parted into sheets, and always has background graphics.
import assert from "node:assert/strict";
import { press, reduceMotion, twoFrames, withChromium } from "./support/chromium.mjs";
import { contains, overlap, print, sheetWidth, sizeOf } from "./support/pdf.mjs";

// A PDF's marks have no names, so they're known by their shapes. A trace has some 10,000 points, and
// the strip's other lines have a few dozen at most.
const fewestPointsInTrace = 1000;

// Swing 133's arc has a point for each second, and no line of the scenery has as many as 40.
const fewestPointsInArc = 50;

// These are in points. A cursor's line is 1.5 wide, and the picture is 425, and half as high.
const widestCursor = 3;
const narrowestPicture = 400;

// The band that's level with a box, from `left` to the sheet's right edge.
const levelWith = ([, bottom, , top], left = 0) => [left, bottom, sheetWidth, top];

const isDark = ({ color }) => color !== null && 0.3 * color[0] + 0.6 * color[1] + 0.1 * color[2] < 0.35;
const isWhite = ({ color }) => color !== null && color.every(part => part === 1);
const wordsOn = marks => marks.filter(mark => mark.kind === "text").map(mark => mark.words).join(" ");

// The picture is drawn whole on one sheet, and nothing that's drawn after it lies on it.
function findPicture(sheets) {
  const holding = sheets.filter(marks => wordsOn(marks).includes("Truck lanes"));
  assert.equal(holding.length, 1, "the picture's quay isn't on exactly one sheet");
  const [marks] = holding;
  const frame = marks.find(mark => mark.words?.startsWith("Truck") && mark.words.endsWith("lanes")).clip;
  const { width, height } = sizeOf(frame);
  assert.ok(width > narrowestPicture && Math.abs(width - 2 * height) < 3, "the picture is cut");
  const own = marks.filter(mark => contains(frame, mark.clip));
  const later = marks.slice(marks.indexOf(own.at(-1)) + 1);
  assert.ok(!later.some(mark => overlap(mark.box, frame)), "something covers the picture");
  return new Set(own);
}

async function checkShip3(open) {
  const page = await open("/?ship=3&reasons=002908-meal_break");
  const sheets = await print(page, false);
  const [first] = sheets;
  const dark = wordsOn(sheets.flat().filter(isDark));
  for (const words of [
    "Stoppages +45m 42s Truck waits +15m 39s Reshuffles +11m 13s Not known +45s Crane travel +29s",
    "Terminal +17m 06s Ship +11m 13s Weather +0s Not settled +45m 29s",
    "Swing 133",
    "30m 00s", "Standing still 26m 38s",
  ]) assert.ok(dark.includes(words), `"${words}" isn't printed dark`);

  const picture = findPicture(sheets);
  const strip = first.filter(mark => !picture.has(mark));
  const traces = strip.filter(mark => mark.kind === "stroke" && mark.points > fewestPointsInTrace && isDark(mark));
  assert.equal(traces.length, 2, "the traces aren't both dark");
  const crossesTraces = ({ box }) => traces.every(trace => overlap(box, trace.clip));
  const cursors = strip.filter(mark => mark.kind === "fill" && sizeOf(mark.box).width < widestCursor && crossesTraces(mark));
  assert.equal(cursors.filter(isDark).length, 2, "the cursors' lines aren't both dark");

  // Moves 134 and 135 are loads, which are green. Their blocks are to the right of the track's name.
  const trackName = strip.find(mark => mark.words === "Move").box;
  const blocks = strip.filter(mark => mark.kind === "fill" && overlap(mark.box, levelWith(trackName, trackName[2])));
  assert.ok(blocks.filter(({ color }) => color?.[0] < 0.3 && color[1] > 0.7).length >= 2, "the moves have no blocks");
  assert.ok([...picture].some(mark => mark.kind === "stroke" && mark.points > fewestPointsInArc && !isDark(mark)), "there's no arc");

  // A reason is on the same line as when its stop began.
  const stops = await page.ask(`[...document.querySelectorAll(".stops select")]
    .map(select => [select.ariaLabel.slice(-8), select.selectedOptions[0].textContent])`);
  assert.equal(stops.length, 49);
  for (const [began, reason] of stops) {
    const lines = sheets.flatMap(marks => marks.filter(mark => mark.words === began)
      .map(({ box }) => wordsOn(marks.filter(mark => isDark(mark) && overlap(mark.box, levelWith(box))))));
    assert.ok(lines.some(line => line.includes(reason)), `the stop at ${began} isn't printed with ${reason}`);
  }
}

// Outside the picture, all text is dark on white, and none is cut, covered, crossed or on other text.
function checkSheets(sheets) {
  const picture = findPicture(sheets);
  for (const marks of sheets.map(all => all.filter(mark => !picture.has(mark)))) {
    for (const [index, text] of marks.entries()) {
      if (!text.words) continue;
      const meets = mark => mark.parts === 1 && mark.kind === "fill" && overlap(mark.box, text.box) && overlap(mark.clip, text.box);
      const under = marks.slice(0, index).findLast(meets);
      const over = marks.slice(index + 1).find(mark => meets(mark) || (mark.words && overlap(mark.box, text.box)));
      assert.ok(isDark(text), `"${text.words}" isn't dark`);
      assert.ok(under === undefined || (isWhite(under) && contains(under.box, text.box)), `"${text.words}" isn't on white`);
      assert.ok(over === undefined, `something is drawn on "${text.words}"`);
      assert.ok(contains(text.clip, text.box), `"${text.words}" is cut`);
    }
  }
}

// The list waits a moment after the typing before it searches.
async function searchFor(page, typed) {
  await page.ask(`document.querySelector("[type=search]").focus(), document.execCommand("insertText", false, "${typed}")`);
  await page.ask(`new Promise(done => setTimeout(done, 700)).then(() => ${twoFrames})`);
}

// Each step is a button's name, or has what's `typed` into the search.
async function checkView(open, address, steps) {
  const page = await open(address);
  await reduceMotion(page);
  for (const step of steps) await (step.typed ? searchFor(page, step.typed) : press(page, step));

  // The hook has to be in the same place in both printouts.
  await page.ask(`document.querySelector("[aria-label=Pause]")?.click(), ${twoFrames}`);
  const [plain, withGraphics] = [await print(page, false), await print(page, true)];
  try {
    for (const sheets of [plain, withGraphics]) checkSheets(sheets);
    const inked = sheets => JSON.stringify(sheets.map(marks => marks.filter(mark => !isWhite(mark))));
    assert.ok(inked(plain) === inked(withGraphics), "background graphics change what's printed");
    assert.match(wordsOn(plain.flat()), /Name Kind Route Began Time Travel Truck wait Standing No signal/);
  } catch (error) {
    assert.fail(`At ${address}, after ${JSON.stringify(steps)}: ${error.message}`);
  }
}

// These have the list's widest rows, a notice, an open filter, and the cursors at the strip's ends.
const views = [
  ["/?ship=3", []],
  ["/?ship=1", ["Move 127", "Bring cursors here"]],
  ["/?ship=2&reasons=234325-ships_gear.b", ["Stoppages", "Filter by Kind"]],
  ["/?ship=3.", ["Whole shift", "Total the whole shift", { typed: "missing" }]],
  ["/?ship=4", ["Not known", "Zoom in", "Zoom in", "Zoom in"]],
  ["/?ship=215", ["Total the whole shift", "Standing", "Standing", "Zoom out"]],
  ["/?ship=999999", ["Truck waits", "Zoom in"]],
];

await withChromium(async open => {
  for (const [address, steps] of views) await checkView(open, address, steps);
  await checkShip3(open);
});
