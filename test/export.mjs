#!/usr/bin/env node
// Exports from the built page, which has a real worker, in a browser that's made to fail.
import assert from "node:assert/strict";
import { after, test } from "node:test";
import { openBrowser } from "./rig/chromium.mjs";
import { installDesk } from "./rig/desk.mjs";

const browser = await openBrowser(process.env.SITE);
after(() => browser.close());

// This runs in the page. The method is broken once some clips are done, and mended for a second try.
async function failThenRetry(clipsDone, owner, method, broken) {
  const working = owner[method];
  if (clipsDone === 0) owner[method] = broken;
  await desk.startExport();
  await desk.until(() => clipsDone === 0 || parseInt(desk.status()) >= clipsDone);
  owner[method] = broken;
  const first = await desk.outcome();
  owner[method] = working;
  await desk.startExport();
  return [first, await desk.outcome()];
}

const faults = {
  "rendering fails": `1, OfflineAudioContext.prototype, "startRendering", async () => { throw new Error() }`,
  "there's no memory for a clip": `1, AudioBuffer.prototype, "getChannelData", () => { throw new RangeError() }`,
  "the worker can't be loaded": `0, window, "Worker", class extends Worker { constructor() { super("/gone.js") } }`,
};

for (const [name, fault] of Object.entries(faults)) {
  test(`if ${name}, the page says so and downloads nothing, and the next export works`, async () => {
    assert.deepEqual(await browser.visit(`(${installDesk})()`, `(${failThenRetry})(${fault})`), [
      { status: "The export failed, so nothing was downloaded. You can try again.", downloads: 0 },
      { status: "Exported 13 clips in space-elevator-music.zip.", downloads: 1 },
    ]);
  });
}
