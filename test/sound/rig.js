// Runs inside the page, ahead of its script. It takes over the page's clock and timers, and gives
// the page an audio engine that renders in step with them. So the real speaker drives real audio
// nodes, and yet a case goes the same way on any machine.
(() => {
  const rate = 32000;
  const framesPerMs = rate / 1000;

  // Like a sound card, the engine renders a whole buffer at once, so its clock moves in jumps.
  const bufferFrames = 512;
  const bufferMs = bufferFrames / framesPerMs;
  const silence = 1e-6;

  const realTimeout = window.setTimeout.bind(window);
  const timers = new Map();
  const notes = [];
  let now = 0, lastTimer = 0, engine = null;

  // The page's clock and the audio's start far apart, as they do for a real visitor.
  performance.now = () => 5000 + now;
  window.requestAnimationFrame = () => 0;
  window.clearTimeout = id => timers.delete(id);
  window.setTimeout = (run, delay = 0) => {
    timers.set(++lastTimer, { run, due: now + delay });
    return lastTimer;
  };

  // Lets the page finish whatever it has begun.
  const settle = () => new Promise(resolve => {
    const { port1, port2 } = new MessageChannel();
    port1.onmessage = () => resolve(port1.close());
    port2.postMessage(null);
  });

  window.AudioContext = class extends OfflineAudioContext {
    #frames = 0;
    #unheardMs = 0;

    constructor() {
      super(2, 30 * rate, rate);
      engine = this;
    }

    get state() { return rig.isAudioRunning ? "running" : "suspended"; }
    get baseLatency() { return bufferMs / 1000; }
    async resume() {}

    async passMillisecond() {
      if (this.#unheardMs <= 0) await this.#renderBuffer();
      this.#unheardMs -= rig.audioSpeed;
    }

    async #renderBuffer() {
      const paused = super.suspend((this.#frames + bufferFrames - 0.5) / rate);
      if (this.#frames === 0) super.startRendering(); else super.resume();
      await paused;
      this.#frames += bufferFrames;
      this.#unheardMs += bufferMs;
      notes.forEach(listen);
    }
  };

  // Each note is tapped at its panner, which is after its fader and before the echo.
  window.StereoPannerNode = class extends StereoPannerNode {
    constructor(context, options) {
      super(context, options);
      if (context !== engine) return;
      const tap = this.connect(new AnalyserNode(context, { fftSize: bufferFrames }));
      notes.push({ tap, pan: options.pan, start: null, peaks: [] });
    }
  };

  function listen(note) {
    const samples = new Float32Array(bufferFrames);
    note.tap.getFloatTimeDomainData(samples);
    const first = samples.findIndex(sample => Math.abs(sample) > silence);
    if (first < 0) return;
    note.start ??= now + first / framesPerMs;
    note.peaks.push({ at: now, peak: Math.max(...samples.map(Math.abs)) });
  }

  async function pass(ms, isPageRunning) {
    for (const end = now + ms; now < end; now++) {
      for (const [id, timer] of isPageRunning ? [...timers] : []) {
        if (timer.due > now || !timers.delete(id)) continue;
        timer.run();
        await settle();
      }

      if (rig.isAudioRunning) await engine?.passMillisecond();
    }
  }

  const rig = window.rig = {
    isAudioRunning: true,
    audioSpeed: 1,
    bufferMs,
    errors: [],
    wait: ms => pass(ms, true),

    // The audio goes on, but none of the page's code runs.
    stall: ms => pass(ms, false),

    // The notes that have made any sound, earliest first. Times are milliseconds on the rig's clock.
    heard: () => notes.filter(note => note.start !== null).sort((a, b) => a.start - b.start),

    fieldValue: label => document.querySelector(`[aria-label="${label}"]`).value,

    async click(label) {
      const find = () => [...document.querySelectorAll("button, input")]
        .find(it => (it.getAttribute("aria-label") ?? it.textContent.trim()) === label);
      for (let tries = 0; !find(); tries++) {
        if (tries === 1000) throw new Error(`nothing is labeled "${label}"`);
        await new Promise(resolve => realTimeout(resolve, 10));
      }

      find().dispatchEvent(new MouseEvent("click", { bubbles: true }));
      await settle();
    },

    async press(...keys) {
      for (const key of keys) {
        const event = new KeyboardEvent("keydown", { key, bubbles: true });
        document.querySelector("#tree").dispatchEvent(event);
        await settle();
      }
    },
  };

  window.addEventListener("error", event => rig.errors.push(event.message));
})();
