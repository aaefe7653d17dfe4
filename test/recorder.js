// This runs before the page does. It gives the page an AudioContext that renders into a buffer, and
// a clock that keeps step with that, so a recording is the same however busy the machine is.
{
  const sampleRate = 48000

  // Rendering can only pause between blocks of 128 samples, and this is six of them.
  const frameMs = 16

  let now = 0, nextId = 1, context
  const timers = new Map(), frames = new Map()

  performance.now = () => now
  window.setTimeout = (run, ms = 0) => (timers.set(nextId, { run, due: now + ms }), nextId++)
  window.clearTimeout = id => timers.delete(id)
  window.requestAnimationFrame = run => (frames.set(nextId, run), nextId++)
  window.cancelAnimationFrame = id => frames.delete(id)

  window.AudioContext = class extends OfflineAudioContext {
    renderedMs = 0

    constructor() {
      super(2, recorder.seconds * sampleRate, sampleRate)
      context = this
    }

    // As in the strictest browsers, nothing plays until the page asks, after a press or a key.
    async resume() {
      if (navigator.userActivation.hasBeenActive) this.startedAt ??= now
    }

    async renderFrame() {
      if (this.startedAt === undefined) return
      this.renderedMs += frameMs
      const paused = this.suspend(this.renderedMs / 1000)
      this.carryOn()
      await paused
    }

    carryOn() {
      if (this.rendering) super.resume()
      else this.rendering = this.startRendering()
    }
  }

  // Lets the page finish whatever it has been woken to do.
  const settle = () => scheduler.postTask(() => {})

  window.recorder = {
    async wait(seconds, hasFrames) {
      for (const end = now + seconds * 1000; now < end; ) {
        await context?.renderFrame()
        now += frameMs
        for (const [id, { run, due }] of [...timers]) if (due <= now && timers.delete(id)) run()
        for (const [id, run] of [...frames]) if (hasFrames && frames.delete(id)) run(now)
        await settle()
      }
    },

    // Each channel is in base64, as 32-bit floats.
    async finish() {
      if (context?.startedAt === undefined) throw new Error("the page never started its sound")
      context.carryOn()
      const buffer = await context.rendering
      const channels = [0, 1].map(i => new Uint8Array(buffer.getChannelData(i).buffer).toBase64())
      return { sampleRate, channels, lateBy: context.startedAt * sampleRate / 1000 }
    },
  }
}
