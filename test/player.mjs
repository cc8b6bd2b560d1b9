// Plays the built site in a Chromium whose graphics process can be crashed, which a page test's can't.
import assert from "node:assert/strict";
import { spawn } from "node:child_process";
import { once } from "node:events";
import { mkdtempSync, readFileSync, rmSync } from "node:fs";
import { createServer } from "node:http";
import { tmpdir } from "node:os";
import { extname, join } from "node:path";
import { setTimeout as sleep } from "node:timers/promises";

const types = { ".html": "text/html", ".js": "text/javascript", ".css": "text/css" };
const server = createServer((request, response) => {
  const path = new URL(request.url, "http://127.0.0.1").pathname.replace(/\/$/, "/index.html");
  try {
    const body = readFileSync(join(process.env.SITE, path));
    response.writeHead(200, { "content-type": types[extname(path)] ?? "image/svg+xml" }).end(body);
  } catch {
    response.writeHead(404).end();
  }
}).listen(0, "127.0.0.1");
await once(server, "listening");

// Canvases are lost only if they're on a GPU, so this has one that's drawn in software.
const profile = mkdtempSync(join(tmpdir(), "golf-"));
const chromium = spawn(process.env.CHROME_PATH ?? process.env.CHROME ?? "chromium", [
  "--headless", "--no-sandbox", "--remote-debugging-pipe", `--user-data-dir=${profile}`,
  "--window-size=520,600", "--enable-gpu", "--use-gl=angle", "--use-angle=swiftshader",
  "--enable-unsafe-swiftshader", "--ignore-gpu-blocklist", "--enable-gpu-rasterization",
  "--disable-gpu-process-crash-limit",
], { stdio: ["ignore", "ignore", "ignore", "pipe", "pipe"] });
process.on("exit", () => chromium.kill());
setTimeout(() => assert.fail("this has hung"), 300_000).unref();

const replies = new Map();
let unread = "";
chromium.stdio[4].setEncoding("utf8").on("data", text => {
  const messages = (unread + text).split("\0");
  unread = messages.pop();
  for (const message of messages.map(it => JSON.parse(it))) replies.get(message.id)?.(message);
});

async function call(method, params = {}, sessionId) {
  const id = replies.size + 1;
  chromium.stdio[3].write(JSON.stringify({ id, method, params, sessionId }) + "\0");
  const { result, error } = await new Promise(resolve => replies.set(id, resolve));
  assert.ifError(error);
  return result;
}

const { targetId } = await call("Target.createTarget", { url: "about:blank" });
const { sessionId } = await call("Target.attachToTarget", { targetId, flatten: true });
const send = (method, params) => call(method, params, sessionId);

// Runs a function in the page.
export async function ask(question, ...args) {
  const expression = `(${question})(...${JSON.stringify(args)})`;
  const answer = await send("Runtime.evaluate", { expression, returnByValue: true, awaitPromise: true });
  assert.ifError(answer.exceptionDetails);
  return answer.result.value;
}

export async function until(what, condition) {
  const deadline = Date.now() + 30_000;
  while (!(await condition())) {
    assert(Date.now() < deadline, `it never happened: ${what}`);
    await sleep(50);
  }
}

export const text = id => ask(id => document.getElementById(id)?.textContent, id);
export const ballStopped = () => until("the ball stops", async () => !(await text("advice")).endsWith("…"));

// A digest of each canvas in the page. It reads copies, since reading a canvas takes it off the GPU.
export const pictures = () => ask(async () => {
  for (let i = 0; i < 2; i++) await new Promise(requestAnimationFrame);
  return [...document.querySelectorAll("canvas")].map(canvas => {
    const pen = new OffscreenCanvas(canvas.width, canvas.height).getContext("2d", { willReadFrequently: true });
    pen.drawImage(canvas, 0, 0);
    return pen.getImageData(0, 0, canvas.width, canvas.height).data.reduce((sum, byte) => (sum * 31 + byte) | 0, 0);
  });
});

export const comesBack = expected =>
  until("every canvas is as it should be", async () => `${await pictures()}` == `${expected}`);

// Opens round 1 after these putts, or else as it was left.
export async function open(shots) {
  const site = `http://127.0.0.1:${server.address().port}`;
  await send("Page.navigate", { url: `${site}/icon.svg` });
  const rounds = [{ number: 1, earlier: [], shots, marks: [] }];
  if (shots) await ask(save => localStorage.setItem("rounds", save), JSON.stringify({ rounds }));
  await send("Page.navigate", { url: `${site}/?round=1` });
  await until("the sheet is drawn", async () => await text("strokes") && (await pictures())[0] != 0);
}

// Places are in millimeters from the top left corner.
async function mouse(type, across, down) {
  const box = await ask(() => document.getElementById("sheet").getBoundingClientRect().toJSON());
  const [x, y] = [box.x + box.width * across / 300, box.y + box.height * down / 200];
  await send("Input.dispatchMouseEvent", { type, x, y, button: "left", clickCount: 1 });
}

// Holds a drag, and returns a function that lets it go.
export async function hold(from, to) {
  await mouse("mousePressed", ...from);
  await mouse("mouseMoved", ...to);
  return () => mouse("mouseReleased", ...to);
}

export function pull(degrees, percent) {
  const [angle, length] = [degrees * Math.PI / 180, 5 + 0.7 * percent];
  return hold([150, 100], [150 - length * Math.cos(angle), 100 - length * Math.sin(angle)]);
}

export async function putt(degrees, percent) {
  await (await pull(degrees, percent))();
  await ballStopped();
}

export async function press(key) {
  for (const type of ["keyDown", "keyUp"]) await send("Input.dispatchKeyEvent", { type, key });
}

// Returns once the page has been told. Chromium gives the canvases back about half a second later.
export async function crash() {
  await ask(() => {
    window.lost = new Promise(resolve => addEventListener("contextlost", resolve, true));
  });
  await call("Browser.crashGpuProcess");
  await ask(async () => void await window.lost);
}

export async function close() {
  await call("Browser.close");
  await once(chromium, "exit");
  server.close();
  rmSync(profile, { recursive: true, force: true, maxRetries: 5 });
}
