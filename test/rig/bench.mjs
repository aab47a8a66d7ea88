// This runs in the page, before it loads. It gives the page a clock that moves only when the test
// says, and an audio device that renders to memory. So a run is the same on a busy machine.
export function installBench(stored) {
  const sampleRate = 44_100;
  const longestRun = 15;

  localStorage.clear();
  for (const [key, value] of Object.entries(stored)) localStorage.setItem(key, JSON.stringify(value));

  let now = 0;
  let lastTimer = 0;
  const timers = new Map();
  performance.now = () => now;
  window.setTimeout = (run, delay = 0) => {
    timers.set(++lastTimer, { run, due: now + delay });
    return lastTimer;
  };
  window.clearTimeout = (id) => timers.delete(id);

  // Like a real device, this starts out suspended, and its clock stands still until it's resumed.
  let device = null;
  let startedAt = null;
  window.AudioContext = class extends OfflineAudioContext {
    constructor() {
      super(1, longestRun * sampleRate, sampleRate);
      device = this;
    }
    get state() { return startedAt === null ? "suspended" : "running"; }
    get currentTime() { return startedAt === null ? 0 : (now - startedAt) / 1000; }
    async resume() {
      await null; // A device's state never changes during the call.
      if (bench.isSoundAllowed) startedAt ??= now;
    }
  };

  const settle = () => scheduler.postTask(() => {}, { priority: "background" });

  async function control(label) {
    for (let tries = 0; tries < 1000; tries++) {
      const found = [...document.querySelectorAll("button, input")]
        .find((one) => (one.ariaLabel ?? one.textContent.trim()) === label);
      if (found) return found;
      await new Promise(requestAnimationFrame);
    }
    throw new Error(`there's no control called ${label}`);
  }

  window.bench = {
    // Timers fire up to this many milliseconds late, by a different amount each time.
    jitter: 0,
    isSoundAllowed: true,

    async wait(ms) {
      const end = now + ms;
      for (;;) {
        await settle();
        const [id, timer] = [...timers].sort((a, b) => a[1].due - b[1].due)[0] ?? [];
        if (!timer || timer.due > end) break;
        timers.delete(id);
        now = Math.max(now, timer.due + ((id * 0.618) % 1) * this.jitter);
        timer.run();
      }
      now = Math.max(now, end);
    },

    // Time passes, and the sound that's been scheduled goes on, but the page can do nothing.
    stall(ms) { now += ms; },

    async click(label) {
      (await control(label)).click();
      await settle();
    },

    async slide(label, value) {
      const slider = await control(label);
      slider.value = value;
      slider.dispatchEvent(new Event("input", { bubbles: true }));
      await settle();
    },

    // Finds each hi-hat in what reached the device. Only its hiss bends the wave this sharply.
    async listen() {
      await new Promise(requestAnimationFrame);
      const wave = (await device.startRendering()).getChannelData(0);
      const hits = [];
      for (let i = 2; i < wave.length; i++) {
        const bend = Math.abs(wave[i] - 2 * wave[i - 1] + wave[i - 2]);
        if (bend < 0.005) continue;
        const ms = (i / sampleRate) * 1000;
        if (!(ms - hits.at(-1)?.ms < 75)) hits.push({ ms, level: 0 });
        hits.at(-1).level = Math.max(hits.at(-1).level, bend);
      }
      return { hits, beatCount: Number(document.querySelector("#beat-count").textContent) };
    },
  };
}
