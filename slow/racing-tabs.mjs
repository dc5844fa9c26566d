#!/usr/bin/env node
// Cuts a wrench while another tab is saving, in real time. Run `stet build` first.
import { setTimeout as sleep } from "node:timers/promises";
import { withChromium } from "../test/support/chromium.mjs";

const handrail = "/?wrench=handrail_0.0.0_0.30.0";
const plumbing = "/?wrench=plumbing_0.0.0_6.2.270_-15.11.172_2.20.271";

const stars = (tab, job) =>
  tab.run(job => document.querySelector(`[role=tab]:nth-of-type(${job}) .stars`).ariaLabel, job);

async function firstBest(tab) {
  await tab.press("Escape");
  await tab.run(() => document.querySelector("[role=tab]").click());
  await tab.waitFor("#board");
  return tab.run(() => document.querySelector(".best")?.textContent ?? "");
}

let tries = 0, losses = 0;

// Job 1 has to have its best, and each of the jobs three stars, in both tabs and after a reload.
async function check(title, tabs, jobs) {
  await sleep(300);
  const kept = [];
  for (const isReloaded of [false, true]) {
    for (const tab of tabs) {
      if (isReloaded) await tab.visit("/");
      for (const job of jobs) kept.push(await stars(tab, job) === "3 stars");
    }
    for (const tab of tabs) kept.push((await firstBest(tab)).includes("259.8 mm²"));
  }
  tries += 1;
  if (kept.includes(false)) { losses += 1; console.log(`A best was lost ${title}.`); }
}

// With less motion, a cut has no show to wait for.
async function setUp(tabs, rate) {
  for (const tab of tabs) {
    await tab.setMedia({ "prefers-reduced-motion": "reduce" });
    await tab.send("Emulation.setCPUThrottlingRate", { rate });
  }
}

await withChromium(async asNewPlayer => {
  for (const rate of [1, 4]) {
    for (let delay = 0; delay <= 300; delay += 20) {
      await asNewPlayer(2, async (first, second) => {
        await setUp([first, second], rate);
        await first.visit(handrail);
        await Promise.all([second.visit(plumbing), sleep(delay).then(() => first.press("c"))]);
        await first.waitFor(".award");
        await check(`${delay} ms into another tab's load, slowed ${rate} times`, [first, second], [1]);
      });
    }

    for (let delay = 0; delay <= 35; delay += 5) {
      await asNewPlayer(2, async (first, second) => {
        await setUp([first, second], rate);
        await first.visit(handrail);
        await second.visit(plumbing);
        await Promise.all([second.press("c"), sleep(delay).then(() => first.press("c"))]);
        for (const tab of [first, second]) await tab.waitFor(".award");
        await check(`in two cuts ${delay} ms apart, slowed ${rate} times`, [first, second], [1, 5]);
      });
    }
  }
});

console.log(`A best was lost in ${losses} of ${tries} tries.`);
process.exitCode = losses === 0 ? 0 : 1;
