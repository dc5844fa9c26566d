#!/usr/bin/env node
// Reads the screen's pixels with forced colors, light and dark. All text has to be easy to read, the
// gauge has to have its bar, and a star has to be solid just if it's earned, in the page's own colors too.
import { withChromium } from "./support/chromium.mjs";

// Runs in the page. `shots` are the screen as it is, and with its text left out.
async function faultsIn(shots, isForced) {
  const [shown, blank] = await Promise.all(shots.map(async shot => {
    const picture = await createImageBitmap(new Blob([Uint8Array.from(atob(shot), it => it.charCodeAt(0))]));
    const context = new OffscreenCanvas(picture.width, picture.height).getContext("2d");
    context.drawImage(picture, 0, 0);
    return context.getImageData(0, 0, picture.width, picture.height);
  }));

  // These two are as WCAG defines them.
  const luminance = (picture, x, y) => [0.2126, 0.7152, 0.0722].reduce((sum, weight, i) => {
    const [column, row] = [x, y].map(it => Math.floor(it * devicePixelRatio));
    const part = picture.data[4 * (row * picture.width + column) + i] / 255;
    return sum + weight * (part <= 0.04045 ? part / 12.92 : ((part + 0.055) / 1.055) ** 2.4);
  }, 0);
  const contrast = (a, b) => (Math.max(a, b) + 0.05) / (Math.min(a, b) + 0.05);

  // Each pixel in a box, with how well its text stands out from what's behind that.
  function inkIn(box) {
    const ink = [], step = 1 / devicePixelRatio;
    for (let y = box.top; y < box.bottom; y += step) {
      for (let x = box.left; x < box.right; x += step) {
        ink.push({ x, y, strength: contrast(luminance(shown, x, y), luminance(blank, x, y)) });
      }
    }
    return ink;
  }

  const faults = [];
  const rows = document.querySelectorAll(".stars");
  if (rows.length < 8) faults.push("the stars are missing");
  for (const row of rows) {
    const drawn = [...row.children].map(star => {
      const ink = inkIn(star.getBoundingClientRect()).filter(it => it.strength >= 2);
      if (ink.length === 0) return "faint";
      const [x, y] = ["x", "y"].map(axis => ink.reduce((sum, it) => sum + it[axis], 0) / ink.length);
      return contrast(luminance(shown, x, y), luminance(blank, x, y)) >= 2 ? "solid" : "hollow";
    });
    if (drawn.some((it, i) => it !== (i < parseInt(row.ariaLabel) ? "solid" : "hollow"))) {
      faults.push(`a row of ${row.ariaLabel} is drawn ${drawn.join(", ")}`);
    }
  }

  if (!isForced) return faults;

  const texts = document.createTreeWalker(document.body, NodeFilter.SHOW_TEXT), range = new Range();
  while (texts.nextNode()) {
    const text = texts.currentNode;
    range.selectNode(text);
    const box = range.getBoundingClientRect();
    if (!text.data.trim() || !box.width || box.bottom > innerHeight || text.parentElement.closest(".sr-only")) continue;
    if (!inkIn(box).some(it => it.strength >= 4.5)) faults.push(`"${text.data}" is hard to read`);
  }

  const bar = document.querySelector(".bar").getBoundingClientRect();
  const behind = luminance(shown, bar.left - 6, bar.top);
  const hasBar = [0.1, 0.5, 0.9].every(along => inkIn(new DOMRect(bar.left + along * bar.width, bar.top, 1, bar.height))
    .some(({ x, y }) => contrast(luminance(shown, x, y), behind) >= 3));
  if (!hasBar) faults.push("the gauge has no bar");
  return faults;
}

// Forced colors would override a transparent one, so each text is put in a hidden element.
function showText(isShown) {
  if (isShown) return document.querySelectorAll("hidden-text").forEach(it => it.replaceWith(...it.childNodes));
  for (const parent of document.querySelectorAll("body *")) {
    for (const text of [...parent.childNodes].filter(it => it instanceof Text && it.data.trim())) {
      const cover = document.createElement("hidden-text");
      cover.style.visibility = "hidden";
      text.replaceWith(cover);
      cover.append(text);
    }
  }
}

const looks = [
  { "forced-colors": "active", "prefers-color-scheme": "light" },
  { "forced-colors": "active", "prefers-color-scheme": "dark" },
  { "forced-colors": "none", "prefers-color-scheme": "dark" },
];

await withChromium(async asNewPlayer => {
  for (const look of looks) {
    await asNewPlayer(1, async tab => {
      async function check(scene) {
        const shots = [];
        for (const isShown of [false, true]) {
          await tab.run(showText, isShown);
          shots.unshift((await tab.send("Page.captureScreenshot", { optimizeForSpeed: true })).data);
        }
        for (const fault of new Set(await tab.run(faultsIn, shots, look["forced-colors"] === "active"))) {
          console.log(`${Object.values(look).join(", ")}, ${scene}: ${fault}`);
          process.exitCode = 1;
        }
      }

      // With less motion, a cut has no show to wait for.
      await tab.setMedia({ ...look, "prefers-reduced-motion": "reduce" });
      for (const [link, width, height] of [["70.0", 390, 800], ["44.0_gloves", 1280, 800]]) {
        await tab.resize(width, height, 2);
        await tab.visit(`/?wrench=handrail_0.0.0_0.${link}`);
        await tab.press("c");
        await tab.waitFor(".award");
        await check(`after cutting ${link}`);
        await tab.press("Escape");
        await tab.waitFor("#board");

        // The pointer brings a hover's colors.
        const { x, y } = await tab.run(() => document.querySelector(".nuts [aria-pressed=true]").getBoundingClientRect().toJSON());
        await tab.send("Input.dispatchMouseEvent", { type: "mouseMoved", x: x + 5, y: y + 5 });
        await check(`back at the bench with ${link}`);
        await tab.send("Input.dispatchMouseEvent", { type: "mouseMoved", x: 0, y: 0 });
      }
    });
  }
});
