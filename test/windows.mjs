#!/usr/bin/env node
// Lays the page out in small windows and with large text. A page test can't set the text's size.
import assert from "node:assert/strict";
import { withTab } from "./support/browser.mjs";
import { open, scenes, shoves } from "./support/scenes.mjs";

// Runs in the page, and lists what's wrong with the layout of `within`.
function faultsIn(within) {
  const faults = [];
  const page = document.documentElement;
  const boxOf = (selector) => document.querySelector(selector).getBoundingClientRect();
  const shared = (a, b) => ({
    left: Math.max(a.left, b.left), right: Math.min(a.right, b.right),
    top: Math.max(a.top, b.top), bottom: Math.min(a.bottom, b.bottom),
  });
  const hasArea = (box) => box.right - box.left > 1 && box.bottom - box.top > 1;
  const spans = (outer, box) => outer.left - 1 <= box.left && box.right <= outer.right + 1;
  const holds = (outer, box) => spans(outer, box) && outer.top - 1 <= box.top && box.bottom <= outer.bottom + 1;
  const across = { left: 0, right: page.clientWidth };

  const [map, frame] = [boxOf(".map"), boxOf(".viewport")];
  if (map.width < 220) faults.push(`the map is ${map.width} pixels wide`);
  if (!holds(frame, map) || !spans(across, map)) faults.push("the map is cut off");
  if (page.scrollWidth > page.clientWidth) faults.push("the page scrolls sideways");

  // This is the part of a box that's left by whatever scrolls round it.
  function inView(box, element) {
    for (let outer = element; outer !== page; outer = outer.parentElement) {
      if (getComputedStyle(outer).overflowY !== "visible") box = shared(box, outer.getBoundingClientRect());
      if (outer.matches("dialog, .toasts")) break;
    }

    return box;
  }

  const pieces = [];
  for (const element of document.querySelectorAll(`${within}, ${within} *`)) {
    if (element.closest(".map, .sr-only") || !element.checkVisibility()) continue;
    const style = getComputedStyle(element), whole = element.getBoundingClientRect();
    const name = element.ariaLabel ?? (element.className || element.localName);
    if (/auto|scroll/.test(style.overflowX) && element.scrollWidth > element.clientWidth) {
      faults.push(`${name} scrolls sideways`);
    }

    if (element.matches("button")) {
      if (!spans(across, whole)) faults.push(`${name} is off the side`);
      pieces.push({ name, element, box: inView(whole, element) });
    }

    for (const node of element.childNodes) {
      if (node.nodeType !== Node.TEXT_NODE || !node.data.trim()) continue;
      const range = new Range();
      range.selectNode(node);
      for (const { left, right, top, bottom, height } of range.getClientRects()) {
        // A line's box is taller than its letters.
        const line = { left, right, top: top + height / 5, bottom: bottom - height / 5 };
        const box = inView(line, element), name = `"${node.data}"`;
        const home = element.closest("button, .notice, header, dialog, [role=alert], .toast")?.getBoundingClientRect();
        if (!hasArea(box)) continue;
        if (!spans(across, box) || (home && !holds(home, box))) faults.push(`${name} sticks out`);
        if (!element.closest(".viewport, dialog, .toast") && hasArea(shared(box, frame))) faults.push(`${name} is over the map`);
        pieces.push({ name, element, box });
      }
    }
  }

  if (pieces.length === 0) faults.push(`there's nothing in ${within}`);
  for (const [i, one] of pieces.entries()) {
    for (const other of pieces.slice(i + 1)) {
      const isInside = one.element === other.element || (one.element.matches("button") && one.element.contains(other.element));
      if (!isInside && hasArea(shared(one.box, other.box))) faults.push(`${one.name} runs over ${other.name}`);
    }
  }

  return faults;
}

// These are the corners of what's promised, and each side of the widths at which the layout changes.
// site/src/app.css says where those come from.
const windows = [16, 24].flatMap((text) => {
  const changes = [15 * text, 18.25 * text, 220 + 16 * text, 42 * text, 50 * text, 66 * text];
  const widths = [320, 568, ...changes.flatMap((width) => [width - 1, width + 1])].filter((width) => width >= 320);
  return widths.flatMap((width) => [200, 32 * text + 1, width + 1].map((height) => [width, height, text]));
});

await withTab(async (tab) => {
  const faults = [];

  async function resize(width, height, text) {
    await tab.send("Page.setFontSizes", { fontSizes: { standard: text } });
    await tab.send("Emulation.setDeviceMetricsOverride", { width, height, deviceScaleFactor: 1, mobile: false });
  }

  async function expectSound(scene, within, [width, height, text]) {
    await resize(width, height, text);
    const found = await tab.run(`return (${faultsIn})("${within}");`);
    if (found.length > 0) faults.push(`${scene}, ${width} by ${height}, ${text}-pixel text: ${[...new Set(found)].join("; ")}`);
  }

  const features = [{ name: "prefers-reduced-motion", value: "reduce" }];
  await tab.send("Emulation.setEmulatedMedia", { features });

  // The panel is under the map or beside it, with its border on the map's side.
  await open(tab, {});
  for (const [width, height, text, place] of [
    [475, 400, 16, "under"], [476, 400, 16, "beside"], [603, 400, 24, "under"], [604, 400, 24, "beside"],
    [1056, 1100, 16, "under"], [1057, 1100, 16, "beside"], [1056, 1000, 16, "beside"],
  ]) {
    await resize(width, height, text);
    const found = await tab.run(`
      const [map, panel] = [".viewport", ".panel"].map((part) => document.querySelector(part).getBoundingClientRect());
      const { borderTopWidth, borderLeftWidth } = getComputedStyle(document.querySelector(".panel"));
      return {
        under: [panel.top >= map.bottom, borderTopWidth === "1px"],
        beside: [panel.left >= map.right, borderLeftWidth === "1px"],
      };`);
    const expected = { under: [false, false], beside: [false, false], [place]: [true, true] };
    assert.deepEqual(found, expected, `at ${width} by ${height}, with ${text}-pixel text`);
  }

  const reported = [[360, 340, 16], [455, 217, 16], [667, 375, 24], [568, 320, 24], [320, 568, 24]];
  for (const address of ["/", "/?mine=L-49"]) {
    await open(tab, {}, address);
    for (const window of reported) await expectSound(address, ".game", window);
  }

  await open(tab, { attempts: { first_shift: shoves(50) } });
  for (const window of reported) {
    await expectSound("after a shove", ".game", window);
    const reached = await tab.run(`
      const row = document.querySelector(".ranges span");
      row.scrollIntoView({ block: "center" });
      const { x, y, height } = row.getBoundingClientRect();
      return document.elementFromPoint(x + 5, y + height / 2)?.textContent;`);
    assert.equal(reached, "Notches 36–60: Ruby", `at ${window}`);
  }

  for (const [scene, show] of Object.entries(scenes)) {
    const within = await show(tab);
    for (const window of windows) await expectSound(scene, within, window);
  }

  assert.equal(faults.length, 0, `\n${faults.join("\n")}`);
});
