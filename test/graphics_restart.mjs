#!/usr/bin/env node
// Crashes Chromium's graphics process under the built site, which a page test can't do.
import assert from "node:assert/strict";
import { spawn } from "node:child_process";
import { once } from "node:events";
import { mkdtempSync, readFileSync, rmSync } from "node:fs";
import { createServer } from "node:http";
import { tmpdir } from "node:os";
import { extname, join } from "node:path";
import { setTimeout as sleep } from "node:timers/promises";

const types = { ".html": "text/html", ".js": "text/javascript", ".css": "text/css" };
const server = createServer((request, response) => {
  const path = new URL(request.url, "http://127.0.0.1").pathname.replace(/\/$/, "/index.html");
  try {
    const body = readFileSync(join(process.env.SITE, path));
    response.writeHead(200, { "content-type": types[extname(path)] ?? "image/svg+xml" }).end(body);
  } catch {
    response.writeHead(404).end();
  }
}).listen(0, "127.0.0.1");
await once(server, "listening");

// Canvases are lost only if they're on a GPU, so this has one that's drawn in software.
const profile = mkdtempSync(join(tmpdir(), "golf-"));
const chromium = spawn(process.env.CHROME_PATH ?? process.env.CHROME ?? "chromium", [
  "--headless", "--no-sandbox", "--remote-debugging-pipe", `--user-data-dir=${profile}`,
  "--window-size=1000,750", "--enable-gpu", "--use-gl=angle", "--use-angle=swiftshader",
  "--enable-unsafe-swiftshader", "--ignore-gpu-blocklist", "--enable-gpu-rasterization",
  "--disable-gpu-process-crash-limit",
], { stdio: ["ignore", "ignore", "ignore", "pipe", "pipe"] });
process.on("exit", () => chromium.kill());
setTimeout(() => assert.fail("this has hung"), 300_000).unref();

const replies = new Map();
let unread = "";
chromium.stdio[4].setEncoding("utf8").on("data", text => {
  const messages = (unread + text).split("\0");
  unread = messages.pop();
  for (const message of messages.map(it => JSON.parse(it))) replies.get(message.id)?.(message);
});

async function call(method, params = {}, sessionId) {
  const id = replies.size + 1;
  chromium.stdio[3].write(JSON.stringify({ id, method, params, sessionId }) + "\0");
  const { result, error } = await new Promise(resolve => replies.set(id, resolve));
  assert.ifError(error);
  return result;
}

const { targetId } = await call("Target.createTarget", { url: "about:blank" });
const { sessionId } = await call("Target.attachToTarget", { targetId, flatten: true });
const send = (method, params) => call(method, params, sessionId);

// Runs a function in the page.
async function ask(question, ...args) {
  const expression = `(${question})(...${JSON.stringify(args)})`;
  const answer = await send("Runtime.evaluate", { expression, returnByValue: true, awaitPromise: true });
  assert.ifError(answer.exceptionDetails);
  return answer.result.value;
}

async function until(what, condition) {
  const deadline = Date.now() + 30_000;
  while (!(await condition())) {
    assert(Date.now() < deadline, `it never happened: ${what}`);
    await sleep(50);
  }
}

const text = id => ask(id => document.getElementById(id)?.textContent, id);
const ballStopped = () => until("the ball stops", async () => !(await text("advice")).endsWith("…"));

// A digest of each canvas in the page. It reads copies, since reading a canvas takes it off the GPU.
const pictures = () => ask(async () => {
  for (let i = 0; i < 2; i++) await new Promise(requestAnimationFrame);
  return [...document.querySelectorAll("canvas")].map(canvas => {
    const pen = new OffscreenCanvas(canvas.width, canvas.height).getContext("2d", { willReadFrequently: true });
    pen.drawImage(canvas, 0, 0);
    return pen.getImageData(0, 0, canvas.width, canvas.height).data.reduce((sum, byte) => (sum * 31 + byte) | 0, 0);
  });
});

const comesBack = expected =>
  until("every canvas is as it should be", async () => `${await pictures()}` == `${expected}`);

// Opens round 1 after these putts, or else as it was left.
async function open(shots) {
  const site = `http://127.0.0.1:${server.address().port}`;
  await send("Page.navigate", { url: `${site}/icon.svg` });
  const rounds = [{ number: 1, earlier: [], shots, marks: [] }];
  if (shots) await ask(save => localStorage.setItem("rounds", save), JSON.stringify({ rounds }));
  await send("Page.navigate", { url: `${site}/?round=1` });
  await until("the sheet is drawn", async () => await text("strokes") && (await pictures())[0] != 0);
}

// Places are in millimeters from the top left corner.
async function mouse(type, across, down) {
  const box = await ask(() => document.getElementById("sheet").getBoundingClientRect().toJSON());
  const [x, y] = [box.x + box.width * across / 300, box.y + box.height * down / 200];
  await send("Input.dispatchMouseEvent", { type, x, y, button: "left", clickCount: 1 });
}

// Holds a drag, and returns a function that lets it go.
async function hold(from, to) {
  await mouse("mousePressed", ...from);
  await mouse("mouseMoved", ...to);
  return () => mouse("mouseReleased", ...to);
}

function pull(degrees, percent) {
  const [angle, length] = [degrees * Math.PI / 180, 5 + 0.7 * percent];
  return hold([150, 100], [150 - length * Math.cos(angle), 100 - length * Math.sin(angle)]);
}

async function putt(degrees, percent) {
  await (await pull(degrees, percent))();
  await ballStopped();
}

async function press(key) {
  for (const type of ["keyDown", "keyUp"]) await send("Input.dispatchKeyEvent", { type, key });
}

// Returns once the page has been told. Chromium gives the canvases back about half a second later.
async function crash() {
  await ask(() => {
    window.lost = new Promise(resolve => addEventListener("contextlost", resolve, true));
  });
  await call("Browser.crashGpuProcess");
  await ask(async () => void await window.lost);
}

await open([]);
await press("w");
await (await hold([50, 50], [100, 50]))();
await press("p");
await putt(252, 84);
const atRest = await pictures();
assert.equal(atRest.filter(digest => digest != 0).length, 7, "the sheet and the key's six pictures");

const letGo = await pull(160.4, 12);
await crash();
await letGo();
assert.equal(await text("strokes"), "1", "a pull that's let go unseen adds no stroke");
await comesBack(atRest);

await putt(160.4, 12);
await putt(160.4, 12);
assert.equal(await text("strokes"), "3");
const holed = await pictures();
await open();
assert.deepEqual(holed, await pictures(), "the whole course shows, as it does after a reload");

// Each of these starts from a saved round, and calls `interrupt` at some point.
const [opening, tap] = [{ bearing: 2520, power: 84 }, { bearing: 1604, power: 12 }];
const situations = {
  async "the ball is rolling"(interrupt) {
    await open([]);
    await (await pull(252, 84))();
    await interrupt();
  },
  async "the sheet is warming"(interrupt) {
    await open([opening, tap]);
    await (await pull(160.4, 12))();
    await until("the ball drops", async () => !(await text("advice")).startsWith("The paper browns"));
    await interrupt();
  },
  async "the ball is holed"(interrupt) {
    await open([opening, tap, tap]);
    await interrupt();
  },
  async "the next sheet is opened meanwhile"(interrupt) {
    await open([opening, tap, tap]);
    await interrupt();
    await ask(() => document.querySelector("footer button").click());
  },
  async "the sheet changes size meanwhile"(interrupt) {
    await open([opening]);
    await interrupt();
    await ask(() => void (document.querySelector("main").style.width = "800px"));
  },
  // A canvas that's read often leaves the GPU. Aiming then has it painted from its layers.
  async "only the layers off the screen are on the GPU"(interrupt) {
    await open([opening]);
    await ask(() => {
      for (let i = 0; i < 10; i++) document.getElementById("sheet").getContext("2d").getImageData(0, 0, 1, 1);
    });
    await interrupt();
    await until("an aim shows", async () => {
      await press("ArrowUp");
      return (await text("advice")).startsWith("Power");
    });
    await press("Escape");
  },
};

for (const [name, play] of Object.entries(situations)) {
  console.log(`Every canvas ends up as it would with no crash, when ${name}.`);
  await play(() => {});
  await ballStopped();
  const expected = await pictures();
  await play(crash);
  await ballStopped();
  await comesBack(expected);
}

await call("Browser.close");
await once(chromium, "exit");
server.close();
rmSync(profile, { recursive: true, force: true, maxRetries: 5 });
