#!/usr/bin/env node
// A scrollbar that comes or goes moves whatever is at the right. Page tests draw none, so this uses
// the built page, in a frame that's just tall enough for it, and in one that's a pixel too short.
import assert from "node:assert/strict";
import { after, test } from "node:test";
import { openBrowser } from "./rig/chromium.mjs";

const browser = await openBrowser(process.env.SITE);
after(() => browser.close());

// This runs in the page. It returns where things are at first, and after each press.
async function placesAfterPresses(width, spareHeight) {
  const settle = () => new Promise((done) => setTimeout(done, 200));
  const frame = Object.assign(document.createElement("iframe"), { src: "/" });
  frame.style = `position: fixed; top: 0; left: 0; border: 0; max-width: none; width: ${width}px`;
  document.body.append(frame);
  while (!frame.contentDocument.querySelector(".play")) await settle();

  const page = frame.contentDocument.documentElement;
  let tooShort = 0;
  for (let step = 2048; step >= 1; step /= 2) {
    frame.style.height = `${tooShort + step}px`;
    if (page.scrollHeight > page.clientHeight) tooShort += step;
  }
  frame.style.height = `${tooShort + 1 + spareHeight}px`;

  const places = () =>
    [...page.querySelectorAll(".record, .play, .shaft")].map((one) => one.getBoundingClientRect().toJSON());
  const seen = [places()];
  for (const button of [".play", ".record", ".play", ".record"]) {
    page.querySelector(button).click();
    await settle();
    seen.push(places());
  }
  return seen;
}

for (const width of [390, 700, 900, 1280]) {
  test(`at ${width} pixels, no scrollbar moves Play, Record or the shaft`, async () => {
    for (const spareHeight of [0, -1]) {
      const [first, ...later] = await browser.visit("", `(${placesAfterPresses})(${width}, ${spareHeight})`);
      assert.equal(first.length, 3);
      for (const places of later) assert.deepEqual(places, first);
    }
  });
}
