// This runs in the page, before the page's own code. It stops the clock, which then moves only when
// a script says so, and sends the sound to a tape. So a busy machine changes nothing that's measured.
{
  const timers = new Map();
  let now = 0;
  let lastTimer = 0;
  let tape = null;

  // Each load begins a new duet.
  sessionStorage.clear();

  performance.now = () => now;
  Object.defineProperty(Event.prototype, "timeStamp", { get: () => now });
  window.clearTimeout = (id) => timers.delete(id);
  window.setTimeout = (run, delay = 0) => {
    timers.set(++lastTimer, { id: lastTimer, due: now + delay, run });
    return lastTimer;
  };

  const settle = () => scheduler.postTask(() => {});
  const firstTimer = () => [...timers.values()].sort((a, b) => a.due - b.due)[0];

  async function moveTo(time) {
    now = Math.max(now, time);
    await tape?.recordUntil(now);
  }

  window.wait = async (milliseconds) => {
    const end = now + milliseconds;
    await settle();
    for (let timer = firstTimer(); timer?.due <= end; timer = firstTimer()) {
      await moveTo(timer.due);
      if (timers.delete(timer.id)) timer.run();
      await settle();
    }
    await moveTo(end);
  };

  window.nextFrame = () => new Promise(requestAnimationFrame);

  // When each note began. The harp is on the left, and the clarinet on the right.
  window.sounded = { harp: [], clarinet: [] };
  window.StereoPannerNode = class extends StereoPannerNode {
    constructor(context, options) {
      super(context, options);
      sounded[options.pan < 0 ? "harp" : "clarinet"].push(now);
    }
  };

  // Each of the next notes keeps the page busy for so many milliseconds, as on a slow phone.
  window.slowNotes = (delays) => {
    window.StereoPannerNode = class extends StereoPannerNode {
      constructor(...args) {
        super(...args);
        now += delays.shift() ?? 0;
      }
    };
  };

  // `at` is when the event happened, which on a busy page is before it arrives.
  window.send = (element, event, at = now) =>
    element.dispatchEvent(Object.defineProperty(event, "timeStamp", { value: at }));

  // A key is a degree, from 0 to 7.
  const sendKey = (type) => (key, { at } = {}) => {
    const details = { code: `Digit${key + 1}`, key: `${key + 1}`, bubbles: true };
    send(document.activeElement, new KeyboardEvent(type, details), at);
  };
  window.keyDown = sendKey("keydown");
  window.keyUp = sendKey("keyup");

  // Holds each key for its length.
  window.play = async (keys, lengths) => {
    for (const [i, key] of keys.entries()) {
      keyDown(key);
      await wait(lengths[i]);
      keyUp(key);
    }
  };

  // The browser's real Web Audio, which is rendered just as far as the clock has got.
  class Tape extends OfflineAudioContext {
    #rendering = null;

    get state() {
      return "running";
    }

    async recordUntil(time) {
      if (time / 1000 <= this.currentTime) return;
      const reached = this.suspend(time / 1000);
      this.recordOn();
      await reached;
    }

    recordOn() {
      if (this.#rendering) this.resume();
      return (this.#rendering ??= this.startRendering());
    }
  }

  // Takes some steps on a fresh page, and returns what's heard in its first `milliseconds`.
  window.record = async (milliseconds, steps, sampleRate = 48000) => {
    tape = new Tape(2, (milliseconds / 1000) * sampleRate, sampleRate);
    window.AudioContext = function () {
      return tape;
    };
    await steps();
    const sound = await tape.recordOn();
    const frameAt = (time) => Math.round((time / 1000) * sampleRate);
    const between = (from, to) =>
      [0, 1].map((channel) => sound.getChannelData(channel).subarray(frameAt(from), frameAt(to)));

    return {
      // The largest sample. One over 1 clips.
      peak: (from = 0, to = milliseconds) => Math.max(...between(from, to).map(peakOf)),

      // The amplitude at one pitch, which is a MIDI note number.
      level(pitch, from, to) {
        const turn = (2 * Math.PI * 440 * 2 ** ((pitch - 69) / 12)) / sampleRate;
        return Math.max(...between(from, to).map((samples) => amplitudeOf(samples, turn)));
      },
    };
  };

  const peakOf = (samples) => samples.reduce((peak, sample) => Math.max(peak, Math.abs(sample)), 0);

  // One term of a Fourier transform, at `turn` radians a sample, through a Hann window.
  function amplitudeOf(samples, turn) {
    let real = 0;
    let imaginary = 0;
    samples.forEach((sample, i) => {
      const weighted = sample * (1 - Math.cos((2 * Math.PI * i) / samples.length));
      real += weighted * Math.cos(turn * i);
      imaginary += weighted * Math.sin(turn * i);
    });
    return (2 * Math.hypot(real, imaginary)) / samples.length;
  }
}
