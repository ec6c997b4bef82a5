#!/usr/bin/env node
// Turns the wheel with Ctrl held, over the built page. A page test's wheel carries no keys, so this
// drives Chromium itself, through its debugging pipe.
import assert from "node:assert/strict";
import { spawn } from "node:child_process";
import { once } from "node:events";
import fs from "node:fs";
import http from "node:http";
import os from "node:os";
import path from "node:path";
import { setTimeout as sleep } from "node:timers/promises";

const { SITE, SKIP_FILE, CHROME, CHROME_PATH, PATH } = process.env;
const ctrl = 2;
const command = 4;
const types = { ".html": "text/html", ".js": "text/javascript", ".css": "text/css" };

function findChromium() {
  const names = ["chromium", "chromium-browser", "google-chrome", "chrome-headless-shell"];
  const onPath = PATH.split(path.delimiter).flatMap(dir => names.map(name => path.join(dir, name)));
  return [CHROME_PATH, CHROME, ...onPath].find(file => file && fs.existsSync(file));
}

function serveSite() {
  return http.createServer((request, response) => {
    const { pathname } = new URL(request.url, "http://127.0.0.1");
    const file = path.join(SITE, pathname === "/" ? "index.html" : pathname);
    fs.readFile(file, (error, body) => {
      const type = types[path.extname(file)] ?? "application/octet-stream";
      response.writeHead(error ? 404 : 200, { "content-type": type }).end(body);
    });
  }).listen(0, "127.0.0.1");
}

// Chromium quits when the pipe closes, so it can't outlive this script. Its own sandbox doesn't
// start as root or in most containers, and it's only shown this page.
function startChromium(program, profile) {
  const flags = ["--headless", "--no-sandbox", "--disable-background-networking"];
  return spawn(program, [...flags, "--remote-debugging-pipe", `--user-data-dir=${profile}`], {
    stdio: ["ignore", "ignore", "ignore", "pipe", "pipe"],
  });
}

// Returns a function that sends one command and waits for its reply.
function connect(chromium) {
  const waiting = new Map();
  let unread = "";
  chromium.stdio[4].setEncoding("utf8").on("data", text => {
    const messages = (unread + text).split("\0");
    unread = messages.pop();
    for (const reply of messages.map(message => JSON.parse(message))) waiting.get(reply.id)?.(reply);
  });

  return async (method, params = {}, sessionId) => {
    const id = waiting.size + 1;
    const reply = new Promise(resolve => waiting.set(id, resolve));
    chromium.stdio[3].write(JSON.stringify({ id, method, params, sessionId }) + "\0");
    const { error, result } = await reply;
    assert.equal(error, undefined, `${method} failed: ${error?.message}`);
    return result;
  };
}

async function openPage(send, url) {
  const { targetId } = await send("Target.createTarget", { url: "about:blank" });
  const { sessionId } = await send("Target.attachToTarget", { targetId, flatten: true });
  const tell = (method, params) => send(method, params, sessionId);
  const ask = async expression => {
    const options = { expression, returnByValue: true, awaitPromise: true };
    const { result, exceptionDetails } = await tell("Runtime.evaluate", options);
    assert.equal(exceptionDetails, undefined, `${expression} threw`);
    return result.value;
  };

  const screen = { width: 1280, height: 800, deviceScaleFactor: 1, mobile: false };
  await tell("Emulation.setDeviceMetricsOverride", screen);
  await tell("Page.navigate", { url });
  while (!(await ask(`document.querySelector("svg.lock") !== null`))) await sleep(50);
  return { tell, ask };
}

const twoFrames = "new Promise(done => requestAnimationFrame(() => requestAnimationFrame(done)))";

// The first second in view, and how many there are.
async function inView(page) {
  await page.ask(twoFrames);
  const box = await page.ask(`document.querySelector("svg.lock").getAttribute("viewBox")`);
  const [start, , seconds] = box.split(" ").map(Number);
  return { start, seconds };
}

// Turns the wheel a quarter of the way across the strip. `position` is exactly where, from 0 to 1,
// and `isKept` is whether the page kept the turn from the browser.
async function turnWheel(page, deltaY, modifiers) {
  const box = await page.ask(`document.querySelector(".paper").getBoundingClientRect().toJSON()`);
  const [x, y] = [Math.round(box.x + box.width / 4), Math.round(box.y + box.height / 2)];
  await page.ask(`void (window.turn = new Promise(done => addEventListener("wheel", done)))`);
  const turn = { type: "mouseWheel", x, y, deltaX: 0, deltaY, modifiers };
  await page.tell("Input.dispatchMouseEvent", turn);
  const isKept = await page.ask(`turn.then(event => event.defaultPrevented)`);
  return { position: (x - box.x) / box.width, isKept };
}

// The viewport is kept in milliseconds, so each turn may round by one or two.
function assertNear(actual, expected, what) {
  assert.ok(Math.abs(actual - expected) < 0.005, `${what} is ${actual}, and should be ${expected}`);
}

async function zoomsAboutThePointer(page, key) {
  const before = await inView(page);
  const { position, isKept } = await turnWheel(page, -100, key);
  const after = await inView(page);
  const secondUnder = view => view.start + position * view.seconds;
  assert.ok(after.seconds < 0.95 * before.seconds, "turning the wheel up didn't zoom in");
  assertNear(secondUnder(after), secondUnder(before), "the second under the pointer");
  assert.ok(isKept, "the browser would have zoomed the whole page too");

  await turnWheel(page, 100, key);
  const back = await inView(page);
  assertNear(back.start, before.start, "after zooming out again, the first second");
  assertNear(back.seconds, before.seconds, "after zooming out again, the time in view");
}

async function leavesAPlainTurnToThePage(page) {
  const before = await inView(page);
  const { isKept } = await turnWheel(page, 100, 0);
  assert.deepEqual(await inView(page), before);
  assert.ok(!isKept, "the page can't be scrolled with the pointer over the strip");
}

const program = findChromium();
if (!program) {
  fs.writeFileSync(SKIP_FILE, "Chromium isn't installed.");
  process.exit(0);
}

setTimeout(() => assert.fail("Chromium didn't finish in two minutes"), 120_000).unref();
const profile = fs.mkdtempSync(path.join(os.tmpdir(), "ctrl-scroll-"));
const server = serveSite();
await once(server, "listening");
const chromium = startChromium(program, profile);
const closed = once(chromium, "close");
try {
  const page = await openPage(connect(chromium), `http://127.0.0.1:${server.address().port}/`);
  await zoomsAboutThePointer(page, ctrl);
  await zoomsAboutThePointer(page, command);
  await leavesAPlainTurnToThePage(page);
} finally {
  chromium.stdio[3].end();
  await closed;
  server.close();
  fs.rmSync(profile, { recursive: true, force: true, maxRetries: 10 });
}
