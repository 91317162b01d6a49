// speaker.py puts this in the page before the page's own script runs. The page's sound then goes
// through Chromium's real Web Audio into a recording, and its clock moves only when the test says
// so. That makes each run the same, however busy the machine is.
(() => {
  const tick = 0.05
  const longestRecording = 90
  const offline = OfflineAudioContext.prototype
  const contexts = []
  const timers = new Map()
  const realTimeout = window.setTimeout.bind(window)
  const settle = () => new Promise(done => {
    const channel = new MessageChannel()
    channel.port1.onmessage = done
    channel.port2.postMessage(null)
  })

  // No case sees a plan that an earlier one saved.
  localStorage.clear()
  sessionStorage.clear()

  let now = 0
  let lastTimer = 0
  performance.now = () => now
  window.clearTimeout = id => timers.delete(id)
  window.setTimeout = (run, delay = 0) => {
    timers.set(++lastTimer, { run, due: now + delay })
    return lastTimer
  }

  // As on a phone, it makes no sound until it's resumed.
  window.AudioContext = class extends OfflineAudioContext {
    isRunning = false
    recording = null

    constructor({ sampleRate = 48000 } = {}) {
      super(2, longestRecording * sampleRate, sampleRate)
      this.played = 0
      contexts.push(this)
    }

    get state() { return this.isRunning ? "running" : "suspended" }

    async resume() { this.isRunning = true }

    carryOn() {
      if (this.recording) offline.resume.call(this)
      else this.recording = this.startRendering()
    }

    async play(seconds) {
      this.played += seconds
      const paused = offline.suspend.call(this, this.played)
      this.carryOn()
      await paused
    }
  }

  const context = () => {
    if (contexts.length !== 1) throw new Error(`The page made ${contexts.length} audio contexts.`)
    return contexts[0]
  }

  const door = () => document.querySelector(".report .eyebrow").textContent

  window.recorder = {
    // How many samples have been played.
    position: () => contexts.length ? Math.round(context().currentTime * context().sampleRate) : 0,

    // Stands for a phone call, which suspends the sound and may bring it back by itself.
    setRunning(isRunning) { context().isRunning = isRunning },

    async ready() {
      while (!document.querySelector(".report")) await new Promise(done => realTimeout(done, 20))
    },

    async click(selector) {
      document.querySelector(selector).click()
      await settle()
    },

    // Returns the position at which the page moved on to each new door.
    async wait(seconds) {
      const arrivals = []
      for (let count = Math.round(seconds / tick); count > 0; count--) {
        const before = door()
        if (contexts.length && context().isRunning) await context().play(tick)
        now += tick * 1000
        for (const [id, timer] of [...timers]) {
          if (timer.due <= now && timers.delete(id)) timer.run()
        }

        await settle()
        if (door() !== before) arrivals.push(this.position())
      }

      return arrivals
    },

    // Ends the recording, and returns its rate and each side's samples.
    async finish() {
      const length = this.position()
      context().carryOn()
      const sound = await context().recording
      const side = at => new Uint8Array(sound.getChannelData(at).slice(0, length).buffer).toBase64()
      return { rate: sound.sampleRate, sides: [side(0), side(1)] }
    },
  }
})()
