#!/usr/bin/env node
// Prints the page to a PDF and reads its colors back. A page test can turn on the print styles, but
// it can't leave out the background graphics, as a browser does when it prints.
import assert from "node:assert/strict";
import { inflateSync } from "node:zlib";
import { with_page } from "./support/chromium.mjs";

const white = "rgb(255, 255, 255)";

// The color of each shape that's filled in a printout.
async function fills_of(page, { backgrounds }) {
  const { data } = await page.send("Page.printToPDF", { printBackground: backgrounds });
  const pdf = Buffer.from(data, "base64");
  const fills = [];
  for (const stream of pdf.toString("latin1").matchAll(/FlateDecode\s+\/Length (\d+)>> stream\n/g)) {
    const start = stream.index + stream[0].length;
    const content = inflateSync(pdf.subarray(start, start + Number(stream[1]))).toString("latin1");
    const saved = [];
    let color = "rgb(0, 0, 0)";
    for (const words of content.split("\n").map(line => line.split(" "))) {
      const operator = words.at(-1);
      if (operator === "q") saved.push(color);
      if (operator === "Q") color = saved.pop();
      if (operator === "rg") color = `rgb(${words.slice(-4, -1).map(part => Math.round(255 * part)).join(", ")})`;
      if (operator === "f" || operator === "f*") fills.push(color);
    }
  }

  return fills;
}

// `lost` has the colors that some shape has only if background graphics are turned on.
async function print(page) {
  const fills = await fills_of(page, { backgrounds: false });
  const all_fills = await fills_of(page, { backgrounds: true });
  const count = (colors, color) => colors.filter(it => it === color).length;
  const lost = [...new Set(all_fills)].filter(color => count(fills, color) < count(all_fills, color));
  return { fills, lost };
}

// Each match's color under the print styles, and the backgrounds behind it, with the nearest first.
function inks(page, selector, property, pseudo = null) {
  return page.evaluate((selector, property, pseudo) => {
    const backgrounds = it => it ? [getComputedStyle(it).backgroundColor, ...backgrounds(it.parentElement)] : [];
    return [...document.querySelectorAll(selector)].map(it => ({
      name: it.textContent || it.parentElement.dataset.name,
      color: getComputedStyle(it, pseudo)[property],
      backgrounds: backgrounds(it),
    }));
  }, selector, property, pseudo);
}

function luminance(color) {
  assert.match(color, /^rgb\(/);
  const [red, green, blue] = color.match(/\d+/g).map(part => part / 255)
    .map(part => part <= 0.04045 ? part / 12.92 : ((part + 0.055) / 1.055) ** 2.4);
  return 0.2126 * red + 0.7152 * green + 0.0722 * blue;
}

// WCAG asks for a contrast of 4.5 for text, and 3 for a drawing.
function expect_contrast(found, { fills, lost }, least) {
  for (const { name, color, backgrounds } of found) {
    const behind = backgrounds.find(it => fills.includes(it) && !lost.includes(it)) ?? white;
    const [dark, light] = [color, behind].map(luminance).sort((a, b) => a - b);
    assert((light + 0.05) / (dark + 0.05) >= least, `"${name}" is ${color} on ${behind}`);
  }
}

function settle(page) {
  return page.evaluate(async () => {
    await new Promise(requestAnimationFrame);
    for (const animation of document.getAnimations()) animation.finish();
  });
}

async function set_media(page, media, scheme) {
  await page.send("Emulation.setEmulatedMedia", { media, features: [{ name: "prefers-color-scheme", value: scheme }] });
  await settle(page);
}

// Clicks the control that begins with these words, or the stretch that has this name.
async function click(page, words) {
  await page.evaluate(words => {
    [...document.querySelectorAll("button, label, .stretch")]
      .find(it => (it.dataset.name ?? it.ariaLabel ?? it.textContent.trim()).startsWith(words))
      .dispatchEvent(new MouseEvent("click", { bubbles: true }));
  }, words);
  await settle(page);
}

async function check_the_opening_page(page) {
  // The first report's cells are tinted in the bars' colors, and would be counted with them.
  await click(page, "How it works");
  const paper = await print(page);
  for (const [selector, property, count, least] of [
    [".totals dt + dd", "color", 4, 4.5],
    [".village", "fill", 7, 4.5],
    ["[data-band='0'] .road", "stroke", 31, 3],
  ]) {
    const found = await inks(page, selector, property);
    assert.equal(found.length, count, selector);
    expect_contrast(found, paper, least);
  }

  const legend = await inks(page, ".ramp li", "backgroundColor", "::before");
  assert.equal(new Set(legend.map(it => it.color)).size, 6);
  for (const [band, { name, color }] of legend.entries()) {
    assert(paper.fills.includes(color), `the legend has no color for "${name}"`);
    const roads = await inks(page, `[data-band='${band}'] .road`, "stroke");
    assert.deepEqual(new Set(roads.map(it => it.color)), new Set([color]));
  }

  const bars = await inks(page, ".waits .bar", "backgroundColor");
  assert.equal(paper.fills.filter(color => bars.some(bar => bar.color === color)).length, 7, "bars");
}

// Nothing may be lost but the tint behind the whole page, and all the map's words have to stand out.
async function check_nothing_is_lost(page) {
  const paper = await print(page);
  const [tint] = await inks(page, "body", "backgroundColor");
  assert.deepEqual(paper.lost.filter(color => color !== tint.color), []);
  for (const [selector, property] of [
    [".totals :is(dt, dd), .legend :is(p, li, .coloring button), .clock", "color"],
    [".names text", "fill"],
    [".who-waits :is(h2, p, span, small, b)", "color"],
  ]) {
    expect_contrast(await inks(page, selector, property), paper, 4.5);
  }
}

async function check_a_dark_device_prints_the_same(page) {
  const usual = await fills_of(page, { backgrounds: false });
  await set_media(page, "", "dark");
  assert.deepEqual(await fills_of(page, { backgrounds: false }), usual);
  await set_media(page, "print", "light");
}

// Between them these show every report, both colorings, both waits, and the totals' warnings.
const visits = [
  [],
  ["Who pays for what", "Change from"],
  ["Plowing order", "There's a way out"],
  ["Plows and salt", "Way-out time"],
  ["Unreachable", "Kit Court", "Rush this stretch"],
  ["Hold-ups", "Hospital Drive #2", "Mark as closed", "Back to the villages"],
  ["How it works", "Own road is cleared"],
];

await with_page(async page => {
  await set_media(page, "print", "light");
  for (const clicks of visits) {
    console.log(clicks.join(", ") || "The opening page");
    for (const words of clicks) await click(page, words);
    await check_nothing_is_lost(page);
    await check_a_dark_device_prints_the_same(page);
    if (clicks.length === 0) await check_the_opening_page(page);
  }
});
