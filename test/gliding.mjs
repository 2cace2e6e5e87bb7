#!/usr/bin/env node
// A touch that only catches a gliding page mustn't change the plan. The browser marks such a touch
// as one that can't be prevented, which a page test has no way to send.
import assert from "node:assert/strict";
import { withTab } from "./support/chromium.mjs";

// Places in the picture's units.
const pipAsleep = [712, 232];
const boxFront = [480, 440];

await withTab(process.env.SITE, async ({ send, run }) => {
  async function touch(place, { isGliding }) {
    const point = await run(([x, y]) => {
      const room = document.querySelector("#playroom").getBoundingClientRect();
      return { x: room.x + (x * room.width) / 960, y: room.y + (y * room.width) / 960 };
    }, place);

    await send("Input.dispatchTouchEvent", { type: "touchStart", touchPoints: [point] });
    if (isGliding) {
      await run(() => document.querySelector("#playroom").dispatchEvent(new TouchEvent("touchstart", { cancelable: false })));
    }
    await send("Input.dispatchTouchEvent", { type: "touchEnd", touchPoints: [] });
  }

  const plan = () => run(async () => {
    await new Promise(requestAnimationFrame);
    return [...document.querySelectorAll(".playmate[aria-pressed=true], .toys select")].map((it) => it.ariaPressed ? it.ariaLabel : it.value).join(" ");
  });

  await send("Emulation.setDeviceMetricsOverride", { width: 390, height: 800, deviceScaleFactor: 1, mobile: true });
  await send("Emulation.setTouchEmulationEnabled", { enabled: true });
  assert.equal(await plan(), "Brutus Mabel Ziggy string box tunnel");

  for (const place of [pipAsleep, boxFront]) await touch(place, { isGliding: true });
  assert.equal(await plan(), "Brutus Mabel Ziggy string box tunnel");

  for (const place of [pipAsleep, boxFront]) await touch(place, { isGliding: false });
  assert.equal(await plan(), "Brutus Mabel Ziggy Pip string tunnel tunnel");
});
