import assert from "node:assert/strict"

// Times a tab's steps, each until the page has been drawn. It prints the time on the clock, but judges
// by how long the tab's own thread worked, since other scripts may be running beside this one.
export class Stopwatch {
  tooSlow = []

  // The tab has to have the full stock and the widest spreads, tightest first. A step may take three
  // seconds, or on a slow machine, three times as long as a search for sets of 12 does.
  static async start(tab) {
    const watch = new Stopwatch(tab)
    await tab.send("Performance.enable")
    await watch.time("sets of 11", () => tab.enter("Modules in a set", "11"))
    const usual = await watch.time("sets of 12", () => tab.enter("Modules in a set", "12"))
    watch.limit = Math.max(3, 3 * usual)
    return watch
  }

  constructor(tab) { this.tab = tab }

  async time(name, step) {
    const [start, before] = [performance.now(), await this.metrics()]
    await step()
    await this.tab.run(() => new Promise(done => requestAnimationFrame(() => setTimeout(done))))
    const seconds = (performance.now() - start) / 1000
    console.log(`${seconds.toFixed(1)} s: ${name}`)

    // A reload starts the thread's count again.
    const after = await this.metrics()
    const work = after.ThreadTime - (after.NavigationStart === before.NavigationStart ? before.ThreadTime : 0)
    if (work > this.limit) this.tooSlow.push(name)
    return work
  }

  async metrics() {
    const { metrics } = await this.tab.send("Performance.getMetrics")
    return Object.fromEntries(metrics.map(({ name, value }) => [name, value]))
  }

  finish() { assert.deepEqual(this.tooSlow, [], `over ${this.limit.toFixed(1)} s: ${this.tooSlow}`) }
}
