#!/usr/bin/env node
// The panel fits its width when the browser's font size is large. A page test can't set that size,
// so this drives Chromium itself, over the built site.
import { spawn } from "node:child_process"
import { once } from "node:events"
import { existsSync, mkdtempSync, readFileSync } from "node:fs"
import { rm } from "node:fs/promises"
import { createServer } from "node:http"
import { tmpdir } from "node:os"
import { extname, join } from "node:path"
import { setTimeout as sleep } from "node:timers/promises"

const fontSizes = [16, 17, 18, 19, 20, 21, 22, 23, 24]

const turns = { a: "left", s: "straight", d: "right" }
const keyed = keys => [...keys].map(key => ({ turn: turns[key], grade: "level" }))

// The races are the ones that the other tests share, read from the paragraph that names them.
const races = readFileSync(new URL("../site/src/play/races.tests", import.meta.url), "utf8")
function legsOf(name) {
  const paragraph = races.split(`pub const ${name}`)[1].split("\n\n")[0]
  return paragraph.match(/(?<=")[asd]+(?=")/g).map(keyed)
}

const [stranding] = legsOf("to_a_stranding")
const cupLegs = legsOf("cup_legs")
const cup = { format: "cup", earlier_legs: cupLegs.slice(0, 5), moves: cupLegs[5].slice(0, -1) }

// Each is some words that it shows, a saved race, and the buttons that lead to it from there.
const screens = [
  ["A friend", {}, []],
  ["Back to your race", cup, ["New race"]],
  ["See the last race", cup, ["Level right", "New race"]],
  ["After you", {}, ["The Express", "The Summit Cup", "Start the race", "Forecast"]],
  ["Leg 6 of 6", cup, []],
  ["The Express wins", { driver: "express", moves: stranding }, ["See the last race"]],
  ["Next leg", { driver: "express", format: "two_legs", moves: stranding }, []],
  ["Match to Red, 50 to 10", cup, ["Level right"]],
]

// This runs in the page, and lists what's wrong there.
function faults(words, fontSize) {
  const panel = document.querySelector(".panel")
  const found = []
  if (getComputedStyle(document.documentElement).fontSize != `${fontSize}px`) found.push("the font size wasn't set")
  if (!panel.innerText.includes(words)) found.push("it's the wrong screen")
  if (panel.scrollWidth > panel.clientWidth) found.push("the panel scrolls sideways")

  // Every piece of text has to be within the window, and within each box that's round it.
  const texts = document.createTreeWalker(panel, NodeFilter.SHOW_TEXT)
  while (texts.nextNode()) {
    const range = new Range()
    range.selectNode(texts.currentNode)
    const text = range.getBoundingClientRect()
    if (text.width == 0 || texts.currentNode.parentElement.closest(".sr-only")) continue
    for (let holder = texts.currentNode.parentElement; holder; holder = holder.parentElement) {
      const box = holder.getBoundingClientRect()
      if (box.width > 0 && (text.left < box.left - 0.5 || text.right > box.right + 0.5)) {
        found.push(`"${texts.currentNode.data}" runs out of its <${holder.localName}>`)
        break
      }
    }
  }

  return found
}

// So does this.
function press(name) {
  const buttons = [...document.querySelectorAll("button, input")]
  buttons.find(button => (button.ariaLabel ?? button.textContent) == name).click()
}

const types = { ".html": "text/html", ".css": "text/css", ".js": "text/javascript" }
const server = createServer((request, response) => {
  const file = join(process.env.SITE, request.url == "/" ? "index.html" : request.url)
  if (!existsSync(file)) return response.writeHead(404).end()
  response.writeHead(200, { "content-type": types[extname(file)] ?? "text/plain" }).end(readFileSync(file))
})
await once(server.listen(0, "127.0.0.1"), "listening")

// Chromium's sandbox won't start as root, and it's only shown our own page.
const profile = mkdtempSync(join(tmpdir(), "large-text-"))
const chromium = spawn(
  process.env.CHROME_PATH ?? process.env.CHROME ?? "chromium",
  ["--headless", "--no-sandbox", "--remote-debugging-pipe", `--user-data-dir=${profile}`],
  { stdio: ["ignore", "ignore", "ignore", "pipe", "pipe"] },
)
process.on("exit", () => chromium.kill())
setTimeout(() => { throw Error("it took over five minutes") }, 300_000).unref()

const waiting = new Map()
let lastId = 0, unread = "", sessionId
chromium.stdio[4].setEncoding("utf8").on("data", text => {
  const messages = (unread + text).split("\0")
  unread = messages.pop()
  for (const message of messages.map(text => JSON.parse(text))) waiting.get(message.id ?? message.method)?.(message)
})

async function send(method, params = {}) {
  const id = ++lastId
  chromium.stdio[3].write(JSON.stringify({ id, method, params, sessionId }) + "\0")
  const { result, error } = await new Promise(resolve => waiting.set(id, resolve))
  if (error || result.exceptionDetails) throw Error(`${method}: ${JSON.stringify(error ?? result)}`)
  return result
}

async function inPage(code, ...values) {
  const expression = `(${code})(...${JSON.stringify(values)})`
  return (await send("Runtime.evaluate", { expression, returnByValue: true, awaitPromise: true })).result.value
}

async function load() {
  const loaded = new Promise(resolve => waiting.set("Page.loadEventFired", resolve))
  await send("Page.navigate", { url: `http://127.0.0.1:${server.address().port}/` })
  await loaded
  while (!await inPage(() => document.querySelector(".panel") != null)) await sleep(50)
}

const settle = () => inPage(() => new Promise(done => requestAnimationFrame(() => setTimeout(done))))

const { targetId } = await send("Target.createTarget", { url: "about:blank" })
sessionId = (await send("Target.attachToTarget", { targetId, flatten: true })).sessionId
await send("Page.enable")
await send("Emulation.setDeviceMetricsOverride", { width: 1280, height: 800, deviceScaleFactor: 1, mobile: false })
await send("Emulation.setEmulatedMedia", { features: [{ name: "prefers-reduced-motion", value: "reduce" }] })
await load()

for (const [words, race, buttons] of screens) {
  await inPage(race => sessionStorage.setItem("race", JSON.stringify(race)), race)
  await load()
  for (const button of buttons) {
    await inPage(press, button)
    await settle()
  }

  for (const size of fontSizes) {
    await send("Page.setFontSizes", { fontSizes: { standard: size } })
    await settle()
    for (const fault of await inPage(faults, words, size)) {
      console.log(`At font size ${size}, with "${words}": ${fault}`)
      process.exitCode = 1
    }
  }
}

chromium.kill()
await once(chromium, "exit")

// Chromium's helpers may still be writing there. Unlike rmSync, rm looks again when it retries.
await rm(profile, { recursive: true, force: true, maxRetries: 5 })
server.close()
