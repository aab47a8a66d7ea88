#!/usr/bin/env node
// Exports the largest score while it's played, driven and edited. It goes by the real clock, so it
// needs a machine that's idle.
//
//     stet build && SITE=site/tmp/site slow/largest_export.mjs
import assert from "node:assert/strict";
import { after, test } from "node:test";
import { openBrowser } from "../test/rig/chromium.mjs";
import { installDesk } from "../test/rig/desk.mjs";
import { largestScore } from "../test/rig/largest.mjs";

const browser = await openBrowser(process.env.SITE);
after(() => browser.close());

// This runs in the page. Each step of the score has a kick, which is all that starts at 150 Hz.
async function playAndExport() {
  const kicks = [];
  const setValueAtTime = AudioParam.prototype.setValueAtTime;
  const liveParams = new WeakSet();
  window.OscillatorNode = class extends OscillatorNode {
    constructor(context, options) {
      super(context, options);
      if (context instanceof AudioContext) liveParams.add(this.frequency);
    }
  };
  AudioParam.prototype.setValueAtTime = function (value, at) {
    if (value === 150 && liveParams.has(this)) kicks.push(at);
    return setValueAtTime.call(this, value, at);
  };

  await desk.click("Exit after beat 16");
  await desk.click("Undo");
  await desk.click("Export");
  await desk.click("Play");
  await desk.pause(3000);
  kicks.length = 0;

  const stalls = [];
  new PerformanceObserver((found) => stalls.push(...found.getEntries().map((task) => task.duration)))
    .observe({ type: "longtask" });
  const began = performance.now();
  await desk.click("Download for a game");
  const meanwhile = ["Go to Orbit", "Redo", "Undo", "Score", "Redo", "Export", "Go to Storm", "Undo"];
  for (const label of [...meanwhile, ...meanwhile]) {
    await desk.pause(1130);
    await desk.click(label);
  }
  const outcome = await desk.outcome();
  const seconds = (performance.now() - began) / 1000;
  await desk.pause(2000);
  return { outcome, kicks, seconds, stalls, bytes: desk.downloads[0]?.size };
}

for (const tempo of [60, 180]) {
  test(`at ${tempo} bpm, the music keeps time while the largest score is exported`, async (t) => {
    const { outcome, kicks, seconds, stalls, bytes } = await browser.visit(
      `(${installDesk})(${JSON.stringify({ ...largestScore, tempo })})`,
      `(${playAndExport})()`,
    );
    t.diagnostic(`${bytes} bytes took ${seconds.toFixed(0)} s, with stalls of [${stalls}] ms`);
    assert.deepEqual(outcome, { status: "Exported 66 clips in space-elevator-music.zip.", downloads: 1 });

    const step = 30 / tempo;
    const gaps = kicks.slice(1).map((at, i) => at - kicks[i]);
    assert.deepEqual(gaps.filter((gap) => Math.abs(gap - step) > 0.001), []);
    assert.ok(gaps.length * step > seconds, `only ${kicks.length} kicks were heard`);
  });
}
