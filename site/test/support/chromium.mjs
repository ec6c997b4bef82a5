// Serves the built page, and drives Chromium through its debugging pipe.
import assert from "node:assert/strict";
import { spawn } from "node:child_process";
import { once } from "node:events";
import fs from "node:fs";
import http from "node:http";
import os from "node:os";
import path from "node:path";
import { setTimeout as sleep } from "node:timers/promises";

const { SITE, SKIP_FILE, CHROME, CHROME_PATH, PATH } = process.env;
const types = { ".html": "text/html", ".js": "text/javascript", ".css": "text/css" };

function findChromium() {
  const names = ["chromium", "chromium-browser", "google-chrome", "chrome-headless-shell"];
  const onPath = PATH.split(path.delimiter).flatMap(dir => names.map(name => path.join(dir, name)));
  return [CHROME_PATH, CHROME, ...onPath].find(file => file && fs.existsSync(file));
}

function serveSite() {
  return http.createServer((request, response) => {
    const { pathname } = new URL(request.url, "http://127.0.0.1");
    const file = path.join(SITE, pathname === "/" ? "index.html" : pathname);
    fs.readFile(file, (error, body) => {
      const type = types[path.extname(file)] ?? "application/octet-stream";
      response.writeHead(error ? 404 : 200, { "content-type": type }).end(body);
    });
  }).listen(0, "127.0.0.1");
}

// Chromium quits when the pipe closes, so it can't outlive this script. Its own sandbox doesn't
// start as root or in most containers, and it's only shown this page.
function startChromium(program, profile) {
  const flags = ["--headless", "--no-sandbox", "--disable-background-networking"];
  return spawn(program, [...flags, "--remote-debugging-pipe", `--user-data-dir=${profile}`], {
    stdio: ["ignore", "ignore", "ignore", "pipe", "pipe"],
  });
}

// Returns a function that sends one command and waits for its reply.
function connect(chromium) {
  const waiting = new Map();
  let unread = "";
  chromium.stdio[4].setEncoding("utf8").on("data", text => {
    const messages = (unread + text).split("\0");
    unread = messages.pop();
    for (const reply of messages.map(message => JSON.parse(message))) waiting.get(reply.id)?.(reply);
  });

  return async (method, params = {}, sessionId) => {
    const id = waiting.size + 1;
    const reply = new Promise(resolve => waiting.set(id, resolve));
    chromium.stdio[3].write(JSON.stringify({ id, method, params, sessionId }) + "\0");
    const { error, result } = await reply;
    assert.equal(error, undefined, `${method} failed: ${error?.message}`);
    return result;
  };
}

export const twoFrames = "new Promise(done => requestAnimationFrame(() => requestAnimationFrame(done)))";

// `tell` sends the page a debugging command, and `ask` gives the value of a script that's run in it.
async function openPage(send, url, width) {
  const { targetId } = await send("Target.createTarget", { url: "about:blank" });
  const { sessionId } = await send("Target.attachToTarget", { targetId, flatten: true });
  const tell = (method, params) => send(method, params, sessionId);
  const ask = async expression => {
    const options = { expression, returnByValue: true, awaitPromise: true };
    const { result, exceptionDetails } = await tell("Runtime.evaluate", options);
    assert.equal(exceptionDetails, undefined, `${expression} threw`);
    return result.value;
  };

  const screen = { width, height: 800, deviceScaleFactor: 1, mobile: false };
  await tell("Emulation.setDeviceMetricsOverride", screen);
  await tell("Page.navigate", { url });
  while (!(await ask(`document.querySelector("svg.lock") !== null`))) await sleep(50);
  return { tell, ask };
}

// The strip then jumps where it would glide, and the hook rests at the middle of each leg that's opened.
export async function reduceMotion(page) {
  const features = [{ name: "prefers-reduced-motion", value: "reduce" }];
  await page.tell("Emulation.setEmulatedMedia", { features });
}

// Presses the button with this name, and waits for the page to be drawn. A card's name ends with its
// time, so if no button has just this name, it takes the first whose name begins with it.
export async function press(page, name) {
  await page.ask(`(wanted => {
    const buttons = [...document.querySelectorAll("button")];
    const nameOf = button => button.ariaLabel ?? button.textContent;
    (buttons.find(it => nameOf(it) === wanted) ?? buttons.find(it => nameOf(it).startsWith(wanted))).click();
  })(${JSON.stringify(name)})`);
  await page.ask(twoFrames);
}

// Calls `check` with a function that opens an address in a new tab. With no Chromium, it skips the script.
export async function withChromium(check) {
  const program = findChromium();
  if (!program) return fs.writeFileSync(SKIP_FILE, "Chromium isn't installed.");

  setTimeout(() => assert.fail("Chromium didn't finish in two minutes"), 120_000).unref();
  const profile = fs.mkdtempSync(path.join(os.tmpdir(), "crane-strip-"));
  const server = serveSite();
  await once(server, "listening");
  const chromium = startChromium(program, profile);
  const closed = once(chromium, "close");
  try {
    const send = connect(chromium);
    const site = `http://127.0.0.1:${server.address().port}`;
    await check((address, width = 1280) => openPage(send, site + address, width));
  } finally {
    chromium.stdio[3].end();
    await closed;
    server.close();
    fs.rmSync(profile, { recursive: true, force: true, maxRetries: 10 });
  }
}
