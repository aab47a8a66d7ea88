#!/usr/bin/env node
// Listens to what the built page sends to the audio device. Each beat of its score has a hi-hat.
import assert from "node:assert/strict";
import { after, test } from "node:test";
import { installBench } from "./rig/bench.mjs";
import { openBrowser } from "./rig/chromium.mjs";

const browser = await openBrowser(process.env.SITE);
after(() => browser.close());

function scoreOf(tempo, steps = [0, 2, 4, 6]) {
  const notes = steps.map((step) => ({ step, sound: { drum: "hat" } }));
  const phrase = { beats: 4, voice: "bell", chords: Array(4).fill("c_major"), notes };
  const loop = { phrase, exits: [3] };
  const links = [{ id: 1, name: "Climb", from: "ground", to: "storm", phrase }];
  return { tempo, ground: loop, storm: loop, orbit: loop, links };
}

// `steps` runs in the page, so it can use only its arguments.
async function hear(stored, steps, ...args) {
  const { hits, beatCount } = await browser.visit(
    `(${installBench})(${JSON.stringify(stored)})`,
    `(${steps})(bench, ...${JSON.stringify(args)}).then(() => bench.listen())`,
  );
  return { hits, beatCount, gaps: hits.slice(1).map((hit, i) => hit.ms - hits[i].ms) };
}

const isNear = (ms, expected) => Math.abs(ms - expected) < 1;

function assertEven(gaps, expected) {
  assert.ok(gaps.every((gap) => isNear(gap, expected)), `the gaps are ${gaps}, not ${expected}`);
}

// None of these tempos has a whole number of ticks to a beat.
for (const tempo of [61, 112, 180]) {
  test(`at ${tempo} bpm, every beat is heard evenly, through a link and with late timers`, async () => {
    const { hits, gaps, beatCount } = await hear({ score: scoreOf(tempo) }, async (bench, tempo) => {
      bench.jitter = 40;
      await bench.click("Go to Storm");
      await bench.wait((11.5 * 60_000) / tempo);
    }, tempo);
    assert.deepEqual([hits.length, beatCount], [12, 12]);
    assert.ok(hits[0].ms > 90 && hits[0].ms < 120, `the first beat is at ${hits[0].ms} ms`);
    assertEven(gaps, 60_000 / tempo);
  });
}

test("a note that's off the beat is heard halfway through it", async () => {
  const { gaps } = await hear({ score: scoreOf(112, [0, 1, 2, 3, 4, 5, 6, 7]) }, async (bench) => {
    await bench.click("Play");
    await bench.wait(2000);
  });
  assert.equal(gaps.length, 7);
  assertEven(gaps, 30_000 / 112);
});

test("a pause is silent, and the beats after it are even again", async () => {
  const { gaps, beatCount } = await hear({ score: scoreOf(112) }, async (bench) => {
    await bench.click("Play");
    await bench.wait(1300);
    await bench.click("Pause");
    await bench.wait(2000);
    await bench.click("Play");
    await bench.wait(1500);
  });
  assert.deepEqual([gaps.length + 1, beatCount], [6, 6]);
  assert.ok(gaps[2] > 2500 && gaps[2] < 2600, `the pause lasts ${gaps[2]} ms`);
  assertEven(gaps.toSpliced(2, 1), 60_000 / 112);
});

test("Listen is heard evenly, and so is the music that follows it", async () => {
  const { hits, gaps } = await hear({ score: scoreOf(112) }, async (bench) => {
    bench.jitter = 40;
    await bench.click("Play");
    await bench.wait(1300);
    await bench.click("Listen");
    await bench.wait(3000);
    await bench.click("Play");
    await bench.wait(1200);
  });
  assert.equal(hits.length, 3 + 4 + 2);
  assertEven(gaps.filter((_, i) => i !== 2 && i !== 6), 60_000 / 112);
});

test("a note is heard at once as it's written", async () => {
  const { hits } = await hear({ score: scoreOf(112, []) }, (bench) => bench.click("Hat on beat 2"));
  assert.ok(hits.length === 1 && hits[0].ms < 50, JSON.stringify(hits));
});

test("the volume starts as it was saved, and follows the slider down to silence", async () => {
  const { hits } = await hear({ score: scoreOf(60), volume: 50 }, async (bench) => {
    await bench.click("Play");
    await bench.wait(1500);
    await bench.slide("Volume", 100);
    await bench.wait(1000);
    await bench.slide("Volume", 0);
    await bench.wait(2000);
  });
  assert.equal(hits.length, 3);
  assert.equal((hits[2].level / hits[1].level).toFixed(1), "4.0");
});

// The fourth beat is due at 1,000 ms, so these stalls begin well before it, just before it and after.
for (const stall of [40, 130, 190, 240, 400, 3000]) {
  test(`after a stall of ${stall} ms, the music goes on late, and drops or rushes no beat`, async () => {
    for (const start of [880, 995, 1080]) {
      const { hits, gaps, beatCount } = await hear({ score: scoreOf(180) }, async (bench, start, stall) => {
        await bench.click("Play");
        await bench.wait(start);
        bench.stall(stall);
        await bench.wait(2000);
      }, start, stall);
      const delays = gaps.map((gap) => gap - 60_000 / 180).filter((delay) => !isNear(delay, 0));
      const report = `from ${start} ms, the gaps are ${gaps}`;
      assert.ok(hits.length === beatCount && beatCount >= 9, report);
      assert.ok(delays.length <= 1 && delays.every((delay) => delay > 0 && delay < stall + 50), report);
      assert.ok(stall > 50 || delays.length === 0, report);
    }
  });
}

// A phone allows no sound during a first drag, until the finger is lifted.
test("beats that pass before sound is allowed aren't all heard at once afterward", async () => {
  const { hits, gaps } = await hear({ score: scoreOf(112) }, async (bench) => {
    bench.isSoundAllowed = false;
    await bench.click("Play");
    await bench.wait(3000);
    bench.isSoundAllowed = true;
    await bench.wait(2000);
  });
  assert.equal(hits.length, 4, JSON.stringify(hits));
  assert.ok(hits[0].level < 1.2 * hits[1].level, JSON.stringify(hits));

  // The first is heard at whatever moment the sound is allowed.
  assertEven(gaps.slice(1), 60_000 / 112);
});
