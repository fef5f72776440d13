#!/usr/bin/env node
// With text from 16 to 24 pixels, in windows from 320 to 1400 wide, every button can be seen whole
// and pressed. This is a script, since a page test can't set the browser's font size.
import assert from "node:assert/strict";
import { withTab } from "./chromium.mjs";

// Runs in the page. Says what's wrong with each button, once it has been scrolled down to.
function faultsOf(text) {
  const page = document.documentElement;
  const buttons = (document.querySelector("dialog[open]") ?? page).querySelectorAll("button");
  const faults = [];
  if (getComputedStyle(page).fontSize !== `${text}px`) faults.push("the text hasn't changed size");
  if (buttons.length === 0) faults.push("there are no buttons");
  if (page.scrollWidth > page.clientWidth) faults.push("the page scrolls sideways");
  for (const button of buttons) {
    const name = button.textContent || button.ariaLabel;

    // A player can't scroll a box whose overflow is hidden, though scrollIntoView would.
    for (let box = button.parentElement; box; box = box.parentElement) {
      const isPage = box === page;
      if (!isPage && !["auto", "scroll"].includes(getComputedStyle(box).overflowY)) continue;
      const { top, bottom } = button.getBoundingClientRect();
      const middle = (isPage ? 0 : box.getBoundingClientRect().top) + box.clientHeight / 2;
      box.scrollTop += (top + bottom) / 2 - middle;
    }

    // These are its middle and the middle of each side.
    const { x, y, width, height } = button.getBoundingClientRect();
    const points = [[width / 2, height / 2], [1.5, height / 2], [width - 1.5, height / 2], [width / 2, 1.5], [width / 2, height - 1.5]];
    const cover = points.map(([right, down]) => document.elementFromPoint(x + right, y + down))
      .find((hit) => !button.contains(hit));
    if (cover === null) faults.push(`${name} is off the screen`);
    else if (cover) faults.push(`${name} is under ${cover.localName} "${cover.textContent.slice(0, 20)}"`);
    else if (button.scrollWidth > button.clientWidth) faults.push(`${name} is narrower than its label`);
  }
  return faults;
}

const press = (tab, label) => tab.run((label) => {
  [...document.querySelectorAll("button")].find((button) => button.textContent === label).click();
}, label);

// Each gives an address, and the buttons to press there. Puzzle 3 has the longest name, and 4 the
// longest goal.
const scenes = {
  "the call": ["/"],
  "puzzle 3": ["/?puzzle=3"],
  "puzzle 4": ["/?puzzle=4"],
  "a solved puzzle": ["/?puzzle=1", "Chase a kink", "Ends together"],
  "the list": ["/", "Puzzles"],
  "the help": ["/", "How it works"],
};

let seed = 1;
function draw(least, most) {
  seed = (seed * 48271) % 2147483647;
  return least + (seed % (most - least + 1));
}

const windows = (text) => [
  [1280, 800], [1280, 700], [1200, 800], [850, 800], [821, 800], [390, 800], [320, 640],
  [320, 320], [1400, 320], [1400, 1000],
  // A layout has the least room just past the width at which it begins.
  ...[20, 25, 30, 51.25, 71.875]
    .flatMap((ems) => [Math.ceil(ems * text), Math.floor(ems * text) + 1])
    .filter((width) => width <= 1400)
    .flatMap((width) => [[width, 480], [width, 1000]]),
  ...Array.from({ length: 15 }, () => [draw(320, 1400), draw(320, 1000)]),
];

const faults = [];
await withTab(async (tab) => {
  for (const [scene, [address, ...labels]] of Object.entries(scenes)) {
    await tab.visit(address);
    for (const label of labels) {
      await press(tab, label);
      await tab.wait(3);
    }

    if (scene === "a solved puzzle") assert.ok(await tab.run(() => !!document.querySelector(".result button")));
    for (let text = 16; text <= 24; text++) {
      await tab.send("Page.setFontSizes", { fontSizes: { standard: text } });
      for (const [width, height] of windows(text)) {
        await tab.resize(width, height);
        const found = await tab.run(faultsOf, text);
        faults.push(...found.map((fault) => `${scene}, ${text}-pixel text, ${width} by ${height}: ${fault}`));
      }
    }
  }
});

for (const fault of faults.slice(0, 40)) console.error(fault);
assert.equal(faults.length, 0, `there are ${faults.length} faults`);
