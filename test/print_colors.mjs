#!/usr/bin/env node
// Checks the colors that the built site prints its skeletons in. A page test can't read a color, so
// this drives Chromium itself.
import assert from "node:assert/strict"
import { spawn } from "node:child_process"
import { once } from "node:events"
import { mkdtempSync, readFileSync, rmSync } from "node:fs"
import { createServer } from "node:http"
import { tmpdir } from "node:os"
import { extname, join } from "node:path"

const types = { ".html": "text/html", ".css": "text/css", ".js": "text/javascript" }
const server = createServer((request, response) => {
  const file = join(process.env.SITE, request.url === "/" ? "index.html" : request.url)
  try {
    const body = readFileSync(file)
    response.writeHead(200, { "content-type": types[extname(file)] ?? "text/plain" }).end(body)
  } catch {
    response.writeHead(404).end()
  }
}).listen(0, "127.0.0.1")
await once(server, "listening")

// Chromium's sandbox won't start as root.
const profile = mkdtempSync(join(tmpdir(), "print-colors-"))
const flags = ["--headless", "--remote-debugging-pipe", `--user-data-dir=${profile}`]
const chromium = spawn(
  process.env.CHROME ?? process.env.CHROME_PATH ?? "chromium",
  process.getuid() === 0 ? [...flags, "--no-sandbox"] : flags,
  { stdio: ["ignore", "ignore", "ignore", "pipe", "pipe"], timeout: 120_000 },
)
const exited = once(chromium, "exit")

const waiting = []
let unread = "", sessionId
chromium.stdio[4].setEncoding("utf8").on("data", text => {
  const messages = (unread + text).split("\0")
  unread = messages.pop()
  for (const message of messages.map(it => JSON.parse(it))) waiting[message.id]?.(message)
})

async function send(method, params) {
  const answer = new Promise(resolve => {
    const id = waiting.push(resolve) - 1
    chromium.stdio[3].write(JSON.stringify({ id, method, params, sessionId }) + "\0")
  })
  const { result, error } = await Promise.race([answer, exited.then(() => ({ error: "it quit" }))])
  assert.equal(error ?? result.exceptionDetails, undefined)
  return result
}

async function inPage(code, ...args) {
  const expression = `(${code})(...${JSON.stringify(args)})`
  const { result } = await send("Runtime.evaluate", {
    expression, awaitPromise: true, returnByValue: true,
  })
  return result.value
}

const click = label => inPage(async label => {
  const find = () => [...document.querySelectorAll("button, label, [role=tab]")]
    .find(it => it.textContent.trim() === label)
  while (!find()) await new Promise(requestAnimationFrame)
  find().click()
  await new Promise(requestAnimationFrame)
}, label)

// The different values that a property has, among the shapes of the picture that match.
async function colors(media, selector, property = "fill") {
  await send("Emulation.setEmulatedMedia", { media })
  return inPage((selector, property) => {
    const shapes = [...document.querySelectorAll(`.exhibit :is(${selector})`)]
    const drawn = shapes.filter(it => it.getAttribute("d") !== "")
    return [...new Set(drawn.map(it => getComputedStyle(it)[property]))]
  }, selector, property)
}

const white = "rgb(255, 255, 255)", lightGray = "rgb(221, 221, 221)"

async function checkEveryShape(name) {
  const near = ".bones path:not(.far, .far *, .holes, .grooves)"
  assert.deepEqual(await colors("print", near), [white], name)
  assert.deepEqual(await colors("print", ".bones :is(path.far, .far path)"), [lightGray], name)

  const kept = [[".bones path", "stroke"], [".holes, .grooves, .visitor *", "fill"]]
  for (const [selector, property] of kept) {
    const onScreen = await colors("screen", selector, property)
    assert.deepEqual(await colors("print", selector, property), onScreen, name)
  }
}

async function check() {
  await click("Ideas")
  for (const idea of ["Plate back", "Living tank"]) {
    await click(idea)
    assert.deepEqual(await colors("print", ".armor .cast, .tail-tip .cast, .pelvis"), [white], idea)
  }

  await click("Parts")
  const parts = await inPage(() => {
    return [...document.querySelectorAll(".choice")].map(it => it.textContent)
  })
  assert.equal(parts.length, 14)
  for (const part of parts) {
    await click(part)
    await checkEveryShape(part)
  }

  // A backbone that was pointed at stays lit on the screen, with its ribs.
  await inPage(async () => {
    document.querySelector(".exhibit .rib-pair").dispatchEvent(new PointerEvent("pointerenter"))
    await new Promise(requestAnimationFrame)
  })
  assert.deepEqual(await colors("screen", ".lit .vertebra"), ["rgb(255, 176, 32)"])
  await checkEveryShape("a lit backbone")
}

try {
  const { targetId } = await send("Target.createTarget", { url: "about:blank" })
  ;({ sessionId } = await send("Target.attachToTarget", { targetId, flatten: true }))
  await send("Page.navigate", { url: `http://127.0.0.1:${server.address().port}/` })
  await check()
} finally {
  await send("Browser.close").catch(() => chromium.kill())
  await exited
  server.close()
  rmSync(profile, { recursive: true, force: true, maxRetries: 5 })
}
