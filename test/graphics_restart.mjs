#!/usr/bin/env node
// The sheet and the key come back by themselves after a graphics restart, and play goes on.
import assert from "node:assert/strict";
import { close, comesBack, crash, hold, open, pictures, press, pull, putt, text } from "./player.mjs";

await open([]);
await press("w");
await (await hold([50, 50], [100, 50]))();
await press("p");
await putt(252, 84);
const atRest = await pictures();
assert.equal(atRest.filter(digest => digest != 0).length, 7, "the sheet and the key's six pictures");

const letGo = await pull(160.4, 12);
await crash();
await letGo();
assert.equal(await text("strokes"), "1", "a pull that's let go unseen adds no stroke");
await comesBack(atRest);

await putt(160.4, 12);
await putt(160.4, 12);
assert.equal(await text("strokes"), "3");
const holed = await pictures();
await open();
assert.deepEqual(holed, await pictures(), "the whole course shows, as it does after a reload");

await close();
