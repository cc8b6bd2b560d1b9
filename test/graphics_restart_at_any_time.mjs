#!/usr/bin/env node
// Whatever is going on at a graphics restart, every canvas in the page comes back whole.
import { ask, ballStopped, close, comesBack, crash, open, pictures, press, pull, text, until } from "./player.mjs";

// Each of these starts from a saved round, and calls `interrupt` at some point.
const [opening, tap] = [{ bearing: 2520, power: 84 }, { bearing: 1604, power: 12 }];
const situations = {
  async "the ball is rolling"(interrupt) {
    await open([]);
    await (await pull(252, 84))();
    await interrupt();
  },
  async "the sheet is warming"(interrupt) {
    await open([opening, tap]);
    await (await pull(160.4, 12))();
    await until("the ball drops", async () => !(await text("advice")).startsWith("The paper browns"));
    await interrupt();
  },
  async "the ball is holed"(interrupt) {
    await open([opening, tap, tap]);
    await interrupt();
  },
  async "the next sheet is opened meanwhile"(interrupt) {
    await open([opening, tap, tap]);
    await interrupt();
    await ask(() => document.querySelector("footer button").click());
  },
  async "the sheet changes size meanwhile"(interrupt) {
    await open([opening]);
    await interrupt();
    await ask(() => void (document.querySelector("main").style.width = "400px"));
  },
  // A canvas that's read often leaves the GPU. Aiming then has it painted from its layers.
  async "only the layers off the screen are on the GPU"(interrupt) {
    await open([opening]);
    await ask(() => {
      for (let i = 0; i < 10; i++) document.getElementById("sheet").getContext("2d").getImageData(0, 0, 1, 1);
    });
    await interrupt();
    await until("an aim shows", async () => {
      await press("ArrowUp");
      return (await text("advice")).startsWith("Power");
    });
    await press("Escape");
  },
};

for (const [name, play] of Object.entries(situations)) {
  console.log(`Every canvas ends up as it would with no crash, when ${name}.`);
  await play(() => {});
  await ballStopped();
  const expected = await pictures();
  await play(crash);
  await ballStopped();
  await comesBack(expected);
}

await close();
