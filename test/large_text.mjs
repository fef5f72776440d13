#!/usr/bin/env node
// A page test can't set the browser's font size, so this does.
import assert from "node:assert/strict";
import { withTab } from "./chromium.mjs";

// Runs in the page. Says what's wrong with each of these buttons, once it has been scrolled down to.
function faultsOf(selector) {
  const buttons = [...document.querySelectorAll(selector)];
  const faults = buttons.length === 0 ? [`nothing matches ${selector}`] : [];
  for (const button of buttons) {
    const name = button.textContent || button.ariaLabel;

    // A player can't scroll a box whose overflow is hidden, though scrollIntoView would.
    for (let box = button.parentElement; box; box = box.parentElement) {
      const isPage = box === document.documentElement;
      if (!isPage && !["auto", "scroll"].includes(getComputedStyle(box).overflowY)) continue;
      const { top, bottom } = button.getBoundingClientRect();
      const middle = (isPage ? 0 : box.getBoundingClientRect().top) + box.clientHeight / 2;
      box.scrollTop += (top + bottom) / 2 - middle;
    }

    // These are its middle and the middle of each side.
    const { x, y, width, height } = button.getBoundingClientRect();
    const points = [[width / 2, height / 2], [1.5, height / 2], [width - 1.5, height / 2], [width / 2, 1.5], [width / 2, height - 1.5]];
    const cover = points.map(([right, down]) => document.elementFromPoint(x + right, y + down))
      .find((hit) => !button.contains(hit));
    if (cover === null) faults.push(`${name} is off the screen`);
    else if (cover) faults.push(`${name} is under ${cover.localName} "${cover.textContent.slice(0, 20)}"`);
    else if (button.scrollWidth > button.clientWidth) faults.push(`${name} is narrower than its label`);
  }
  return faults;
}

const faults = [];
await withTab(async (tab) => {
  for (const text of [24, 20]) {
    await tab.send("Page.setFontSizes", { fontSizes: { standard: text } });
    for (const address of ["/", "/?puzzle=4"]) {
      await tab.visit(address);
      assert.equal(await tab.run(() => getComputedStyle(document.documentElement).fontSize), `${text}px`);
      for (const [width, height] of [[1280, 800], [1280, 700], [1200, 800], [850, 800], [821, 800], [390, 800], [320, 640]]) {
        await tab.resize(width, height);
        const found = await tab.run(faultsOf, ".controls button, .to-puzzles, .brief button");
        faults.push(...found.map((fault) => `${address}, ${text}-pixel text, ${width} by ${height}: ${fault}`));
      }
    }
  }
});

for (const fault of faults.slice(0, 40)) console.error(fault);
assert.equal(faults.length, 0, `${faults.length} buttons can't be pressed`);
