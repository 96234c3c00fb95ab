// Runs in the page before its own code, and gives sound.py a pair of ears and a hand.
//
// The page gets an AudioContext that renders to memory. Its nodes are the browser's own, but its
// clock moves only while the test listens, so a slow machine hears the same samples as a fast one.
{
  // An analyser holds at most this many samples, so at this rate it holds just one second.
  const rate = 32768
  const longestTestInSeconds = 200

  let audio = null

  window.AudioContext = class {
    constructor() {
      if (audio) throw new Error("the page made a second AudioContext")
      const context = new OfflineAudioContext(2, longestTestInSeconds * rate, rate)
      const speakers = new GainNode(context, { channelCount: 2, channelCountMode: "explicit" })
      const sides = speakers.connect(new ChannelSplitterNode(context, { numberOfOutputs: 2 }))
      const ears = [0, 1].map(() => new AnalyserNode(context, { fftSize: rate }))
      ears.forEach((ear, side) => sides.connect(ear, side))
      speakers.connect(context.destination)

      const { resume, suspend } = OfflineAudioContext.prototype
      audio = {
        isAwake: false,
        async nextSecond() {
          const heard = ears.map(() => new Float32Array(rate))
          if (!this.isAwake) return heard

          const reached = suspend.call(context, context.currentTime + 1)
          if (context.currentTime === 0) context.startRendering()
          else resume.call(context)
          await reached
          ears.forEach((ear, side) => ear.getFloatTimeDomainData(heard[side]))
          return heard
        },
      }

      return Object.defineProperties(context, {
        destination: { value: speakers },
        resume: { value: async () => { audio.isAwake = true } },
        suspend: { value: async () => { audio.isAwake = false } },
      })
    }
  }

  const oscillators = new Set()
  window.OscillatorNode = class extends OscillatorNode {
    start(time) {
      super.start(time)
      oscillators.add(this)
      this.addEventListener("ended", () => oscillators.delete(this))
    }
  }

  // The page's own clock also moves only when the test says so.
  let now = 0
  performance.now = () => now

  // While this is a list, the page's timers go into it when they're due, and don't run.
  let heldTimers = null
  const { setTimeout } = window
  window.setTimeout = (run, delay) =>
    setTimeout(() => heldTimers ? heldTimers.push(run) : run(), delay)

  async function until(find, what) {
    const deadline = Date.now() + 60_000
    while (!find()) {
      if (Date.now() > deadline) throw new Error(`gave up waiting for ${what}`)
      await new Promise(resolve => setTimeout(resolve, 20))
    }
    return find()
  }

  const control = name => until(
    () => [...document.querySelectorAll("button:enabled, input, select")]
      .find(it => (it.ariaLabel ?? it.textContent).trim() === name),
    name,
  )

  const nextFrame = () => new Promise(resolve => requestAnimationFrame(() => setTimeout(resolve)))

  window.listener = {
    async click(name) {
      (await control(name)).click()
      await nextFrame()
    },

    async set(name, value) {
      const field = await control(name)
      field.value = value
      field.dispatchEvent(new Event("input", { bubbles: true }))
      field.dispatchEvent(new Event("change", { bubbles: true }))
      await nextFrame()
    },

    // Drags from the keyboard's plot, which starts at the top left.
    async dragRight(plots) {
      const field = document.querySelector("#field")
      const send = (type, key) =>
        field.dispatchEvent(new KeyboardEvent(type, { key, bubbles: true }))
      send("keydown", " ")
      for (let plot = 0; plot < plots; plot++) send("keydown", "ArrowRight")
      send("keyup", " ")
      await nextFrame()
    },

    // Holds the page's timers up for this long, and then waits for the sky to move.
    async stall(milliseconds) {
      const place = () => document.querySelector(".sky svg").style.cssText
      const before = place()
      now += milliseconds
      await until(() => place() !== before, "the sky to move")
    },

    // Lets some seconds pass as they do in a hidden tab, whose timers run only once in each period.
    // Gives the peak of each second's sound.
    async hearHidden(seconds, period) {
      const peaks = []
      heldTimers ??= []
      for (let second = 1; second <= seconds; second++) {
        now += 1000
        const [left] = await audio.nextSecond()
        peaks.push(Math.max(...left))
        await until(() => heldTimers.length > 0, "a timer to be due")
        if (second % period === 0) heldTimers.splice(0).forEach(run => run())
        await nextFrame()
      }
      return peaks
    },

    async read(selector) {
      return (await until(() => document.querySelector(selector), selector)).textContent
    },

    async waitForRest() { await until(() => !audio.isAwake, "the sound to be put to rest") },

    async waitForOscillatorsToEnd() { await until(() => oscillators.size === 0, "a hum to end") },

    // Lets some seconds pass, and gives each ear's samples from the last of them.
    async hear(seconds) {
      let heard = [new Float32Array(rate), new Float32Array(rate)]
      for (let second = 0; audio && second < seconds; second++) heard = await audio.nextSecond()

      // Base64 leaves the browser much sooner than a list of numbers does.
      return heard.map(({ buffer }) =>
        btoa(Array.from(new Uint8Array(buffer), byte => String.fromCharCode(byte)).join("")))
    },
  }
}
