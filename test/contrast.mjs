#!/usr/bin/env node
// Measures the contrast of words in Chromium's pixels, with forced colors, in both themes.
import assert from "node:assert/strict";
import { withTab } from "./support/browser.mjs";
import { click, open, scenes, shoves, waitFor } from "./support/scenes.mjs";

// Runs in the page. For each piece of text or icon in `within`, the background is the commonest
// color round it, and the ink is the pixel that's least like that, if its own color is no worse.
async function measure(picture, within) {
  const bytes = Uint8Array.from(atob(picture), (char) => char.charCodeAt(0));
  const bitmap = await createImageBitmap(new Blob([bytes]));
  const canvas = new OffscreenCanvas(bitmap.width, bitmap.height).getContext("2d", { willReadFrequently: true });
  canvas.drawImage(bitmap, 0, 0);

  const linear = (level) => (level <= 10 ? level / 255 / 12.92 : ((level / 255 + 0.055) / 1.055) ** 2.4);
  const luminance = ([r, g, b]) => 0.2126 * linear(r) + 0.7152 * linear(g) + 0.0722 * linear(b);
  const ratio = (a, b) => (Math.max(a, b) + 0.05) / (Math.min(a, b) + 0.05);
  const swatch = new OffscreenCanvas(1, 1).getContext("2d", { willReadFrequently: true });

  function read(words, box, color) {
    const area = [box.x, box.y, box.width, box.height].map((length) => length * devicePixelRatio);
    const { data } = canvas.getImageData(...area);
    const counts = new Map();
    for (let at = 0; at < data.length; at += 4) {
      const level = luminance(data.subarray(at));
      counts.set(level, (counts.get(level) ?? 0) + 1);
    }

    const [background] = [...counts].reduce((most, one) => (one[1] > most[1] ? one : most));
    swatch.fillStyle = color;
    swatch.fillRect(0, 0, 1, 1);
    const own = ratio(luminance(swatch.getImageData(0, 0, 1, 1).data), background);
    const drawn = Math.max(...[...counts.keys()].map((level) => ratio(level, background)));
    return { words, background, contrast: Math.min(own, drawn) };
  }

  const found = [];
  for (const element of document.querySelectorAll(`:is(${within}), :is(${within}) *`)) {
    if (element.closest(".map, .sr-only, :disabled, [aria-disabled=true]")) continue;
    if (!element.checkVisibility({ visibilityProperty: true })) continue;
    const style = getComputedStyle(element), box = element.getBoundingClientRect();
    if (element.matches("button > svg:not(.strip, .swatch, .mine > *)")) found.push(read("an icon", box, style.color));
    if (element.matches("textarea, input:not(:placeholder-shown)")) found.push(read(element.value, box, style.color));
    if (element.matches(":placeholder-shown")) {
      found.push(read(element.placeholder, box, getComputedStyle(element, "::placeholder").color));
    }

    for (const node of element.childNodes) {
      if (node.nodeType !== Node.TEXT_NODE || !node.data.trim()) continue;
      const range = new Range();
      range.selectNode(node);
      const color = element instanceof SVGElement ? style.fill : style.color;
      for (const line of range.getClientRects()) if (line.width > 1) found.push(read(node.data, line, color));
    }
  }

  return found;
}

await withTab(async (tab) => {
  const faults = [];
  for (const theme of ["dark", "light"]) {
    const media = { "forced-colors": "active", "prefers-color-scheme": theme, "prefers-reduced-motion": "reduce" };
    const features = Object.entries(media).map(([name, value]) => ({ name, value }));
    await tab.send("Emulation.setEmulatedMedia", { features });
    const resize = (width, height) =>
      tab.send("Emulation.setDeviceMetricsOverride", { width, height, deviceScaleFactor: 2, mobile: false });

    async function expectReadable(scene, within) {
      const { data } = await tab.send("Page.captureScreenshot", { optimizeForSpeed: true });
      const found = await tab.run(`return (${measure})("${data}", ${JSON.stringify(within)});`);
      assert.ok(found.length > 0, `there are no words in ${within}`);
      for (const { words, contrast } of found) {
        if (contrast < 4.5) faults.push(`${theme}, ${scene}: "${words}" has ${contrast.toFixed(1)} to 1`);
      }

      return found;
    }

    // The one that's chosen has another background than the one that isn't.
    async function expectChosen(chosen, other) {
      const found = await expectReadable(`with ${chosen}`, ".panel");
      const levels = [chosen, other].map((words) => found.findLast((one) => one.words === words).background + 0.05);
      if (Math.max(...levels) / Math.min(...levels) < 3) faults.push(`${theme}: "${chosen}" doesn't stand out`);
    }

    await resize(1280, 800);
    await open(tab, { attempts: { first_shift: shoves(10, 19, 50) } });
    await tab.run("for (let notch = 24; notch < 50; notch++) document.querySelector('[aria-label=Stronger]').click();");
    await expectChosen("Empty", "Sand");
    await expectChosen("Notches 36–60: Ruby", "Notch 19: a stall");
    await click(tab, ".ranges li:nth-child(2) button");
    await expectChosen("Notch 19: a stall", "Notches 36–60: Ruby");
    await click(tab, "[aria-label^=Sand]");
    await expectChosen("Sand", "Empty");

    await click(tab, "[aria-label^=Empty]");
    for (const target of ["[aria-label^=Empty]", ".ranges [aria-current=true]", "#shove", "[aria-label=Help]"]) {
      const { x, y } = await tab.run(`return document.querySelector("${target}").getBoundingClientRect().toJSON();`);
      await tab.send("Input.dispatchMouseEvent", { type: "mouseMoved", x: x + 9, y: y + 9 });
      await expectReadable(`pointing at ${target}`, target);
    }

    await waitFor(tab, ":popover-open:not(.toasts)");
    await expectReadable("a tooltip", ":popover-open:not(.toasts)");
    await click(tab, "#shove", ".rolling");
    await expectReadable("a ride", ".launcher");

    // This is tall enough for nothing to scroll.
    await resize(1280, 1500);
    for (const [scene, show] of Object.entries(scenes)) await expectReadable(scene, await show(tab));
  }

  assert.equal(faults.length, 0, [...new Set(faults)].join("\n"));
});
