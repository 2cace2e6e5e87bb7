#!/usr/bin/env node
// Reads every button off pictures of the page, in a light and a dark high-contrast theme. A page
// test can't force colors, so this drives Chromium itself.
import { withTab } from "./support/chromium.mjs";

const readable = 4.5;
const plainlyDifferent = 3;
const kittens = ["bully", "bruiser", "scamp", "dreamer", "runt"];

// This runs in the page. It gives each button's background, and the contrast of its faintest words.
async function measure(picture) {
  const bytes = Uint8Array.from(atob(picture), (letter) => letter.charCodeAt(0));
  const image = await createImageBitmap(new Blob([bytes]));
  const pen = new OffscreenCanvas(image.width, image.height).getContext("2d", { willReadFrequently: true });
  pen.drawImage(image, 0, 0);

  // The luminance of each pixel in a box, with the 0.05 that WCAG adds before it takes a ratio.
  function lights({ x, y, width, height }) {
    const { data } = pen.getImageData(...[x, y, width, height].map((length) => length * devicePixelRatio));
    const linear = (byte) => (byte <= 10 ? byte / 255 / 12.92 : ((byte / 255 + 0.055) / 1.055) ** 2.4);
    return Array.from({ length: data.length / 4 }, (_, i) =>
      0.2126 * linear(data[4 * i]) + 0.7152 * linear(data[4 * i + 1]) + 0.0722 * linear(data[4 * i + 2]) + 0.05);
  }

  const commonest = (values) => [...Map.groupBy(values, (it) => it)].sort((a, b) => b[1].length - a[1].length)[0][0];

  function contrastOf(words) {
    const range = new Range();
    range.selectNode(words);
    const pixels = lights(range.getClientRects()[0]);
    const paper = commonest(pixels);
    return pixels.reduce((most, ink) => Math.max(most, ink / paper, paper / ink), 1);
  }

  return [...document.querySelectorAll("button")].filter((button) => button.checkVisibility()).map((button) => ({
    name: button.ariaLabel || button.title || button.textContent.trim(),
    pressed: button.ariaPressed,
    background: commonest(lights(button.getBoundingClientRect())),
    contrast: Math.min(21, ...[button, ...button.querySelectorAll("*")]
      .flatMap((element) => [...element.childNodes])
      .filter((node) => node.nodeType === Node.TEXT_NODE && node.data.trim() !== "")
      .map(contrastOf)),
  }));
}

function expect(isTrue, complaint) {
  if (isTrue) return;
  console.error(complaint);
  process.exitCode = 1;
}

await withTab(process.env.SITE, async ({ send, run, load }) => {
  async function open(season) {
    await run((text) => localStorage.setItem("season", text), JSON.stringify(season));
    await load();
  }

  async function click(...names) {
    for (const name of names) {
      await run(async (name) => {
        [...document.querySelectorAll("button")].find((it) => (it.ariaLabel ?? it.textContent.trim()) === name).click();
        await new Promise(requestAnimationFrame);
        await Promise.allSettled(document.getAnimations().map((animation) => animation.finished));
      }, name);
    }
  }

  async function check(screen, chosenNames) {
    const { data } = await send("Page.captureScreenshot");
    const buttons = await run(measure, data);
    for (const { name, contrast } of buttons) {
      expect(contrast >= readable, `${screen}: "${name}" has a contrast of ${contrast.toFixed(2)}`);
    }

    const chosen = buttons.filter((button) => button.pressed === "true");
    const names = chosen.map((button) => button.name).join(", ");
    expect(names === chosenNames, `${screen}: the chosen buttons are ${names}`);
    for (const { name, background } of chosen) {
      const twin = buttons.find((other) =>
        other.pressed === "false" && Math.max(background / other.background, other.background / background) < plainlyDifferent);
      expect(!twin, `${screen}: "${name}" is chosen, but looks like "${twin?.name}"`);
    }
  }

  await send("Emulation.setDeviceMetricsOverride", { width: 1280, height: 1600, deviceScaleFactor: 2, mobile: false });
  for (const theme of ["light", "dark"]) {
    await send("Emulation.setEmulatedMedia", {
      features: [{ name: "forced-colors", value: "active" }, { name: "prefers-color-scheme", value: theme }],
    });

    await open({ litter_number: 1 });
    await check(`${theme}, day 1`, "Dumpling, Waffle, Pickle");
    await click("Sound", "Friendships", "Start day 1", "Pause", "Triple speed");
    await check(`${theme}, during a day`, "Sound, Triple speed, Dumpling, Waffle, Pickle, Crumb about Dumpling");

    // By now there are friends and grudges, and no sardines.
    await open({ litter_number: 0, plans: Array.from({ length: 10 }, (_, day) => ({ playmates: day < 3 ? [...kittens, "elder"] : kittens })) });
    await click("Friendships", "Send Brutus to the old hand");
    await check(`${theme}, adoption day`, "Pip about Brutus");
    await click("One more day", "Mabel");
    await check(`${theme}, the extra day`, "Brutus, Ziggy, Clover, Pip, Pip about Brutus");
  }
});
