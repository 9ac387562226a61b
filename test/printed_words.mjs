#!/usr/bin/env node
// Reads the words and the face numbers on the built site's printed pages, and counts the pages of
// real PDFs. A page test can do neither. This notes each text as it's put on a page's canvas, and
// then sets it again on white, and looks for exactly those pixels in the finished PNG.
import assert from "node:assert/strict"
import { spawn } from "node:child_process"
import { once } from "node:events"
import { mkdtempSync, readFile, rmSync } from "node:fs"
import { createServer } from "node:http"
import { tmpdir } from "node:os"
import { extname, join } from "node:path"

const guests = ["Amelia", "Theo", "Noor"]
const key = ["Ridge: the crease points at you", "Valley: the crease points away"]

const cases = [
  {
    sliders: { Pleats: 18, Spread: 150, Seats: 45, "Left height": 35, "Right height": 15, Lean: 0 },
    tabs: [],
    steps: `1. Cut out the ring, its middle and the stand.
      2. Fold the 18 ridges and the 17 valleys in turn.
      3. Glue the backs of the valleys to the stand’s white lines, with face 1 on the left.
      The tail then spreads 150°.
      4. Fold the stand’s foot back, and put a coin on it. The stand is upright, with a lean of 0°.
      5. Look from 45° to either side, and from above the table:
      35° for the left seat, and 15° for the right.`,
  },
  {
    sliders: { Pleats: 8, Spread: 180, Seats: 25, "Left height": 0, "Right height": 45, Lean: 40 },
    tabs: ["A", "B"],
    steps: `1. Cut out the ring, its middle, the stand and the prop.
      2. Fold the 8 ridges and the 7 valleys in turn.
      3. Glue the backs of the valleys to the stand’s white lines, with face 1 on the left.
      The tail then spreads 180°.
      4. Fold back the stand’s foot and the prop’s tabs. Glue B on the foot and A up the middle of
      the stand’s back, to meet at the fold. The stand then leans back 40°, at 50° to the table.
      5. Look from 25° to either side, and from above the table:
      0° for the left seat, and 45° for the right.`,
  },
  {
    sliders: { Pleats: 24, Spread: 110, Seats: 60, "Left height": 25, "Right height": 20, Lean: 5 },
    tabs: ["A", "B"],
    steps: `1. Cut out the ring, its middle, the stand and the prop.
      2. Fold the 24 ridges and the 23 valleys in turn.
      3. Glue the backs of the valleys to the stand’s white lines, with face 1 on the left.
      The tail then spreads 110°.
      4. Fold back the stand’s foot and the prop’s tabs. Glue B on the foot and A up the middle of
      the stand’s back, to meet at the fold. The stand then leans back 5°, at 85° to the table.
      5. Look from 60° to either side, and from above the table:
      25° for the left seat, and 20° for the right.`,
  },
]

// In inches.
const papers = { A4: [210 / 25.4, 297 / 25.4], Letter: [8.5, 11] }

// This runs in the page, before the page's own code.
function noteTexts() {
  const notes = new Map()
  const { fillText } = CanvasRenderingContext2D.prototype
  const { toDataURL } = HTMLCanvasElement.prototype
  CanvasRenderingContext2D.prototype.fillText = function (...call) {
    const { canvas, font, textAlign, textBaseline } = this
    notes.set(canvas, [...notes.get(canvas) ?? [], { call, style: { font, textAlign, textBaseline } }])
    fillText.apply(this, call)
  }
  HTMLCanvasElement.prototype.toDataURL = function (...call) {
    window.textsOfPages.push(notes.get(this))
    return toDataURL.apply(this, call)
  }
}

// This runs in the page. It moves the sliders, opens the Print dialog, and reads its pictures.
async function readPages(sliders) {
  const named = (tag, name) =>
    [...document.querySelectorAll(tag)].find(element => element.textContent.trim() === name)
  const until = async condition => {
    do await new Promise(resolve => setTimeout(resolve, 50)); while (!condition())
  }

  await until(() => named("label", "Lean"))
  named("button", "Close")?.click()
  for (const [label, value] of Object.entries(sliders)) {
    const slider = named("label", label).control
    slider.value = value
    for (const event of ["input", "change"]) slider.dispatchEvent(new Event(event, { bubbles: true }))
    await until(() => !named("button", "Close"))
  }

  window.textsOfPages = []
  named("button", "Print…").click()
  await until(() => named("button", "Print now")?.disabled === false)

  const newPen = () => new OffscreenCanvas(1900, 2560).getContext("2d", { willReadFrequently: true })
  const pages = []
  for (const [i, picture] of document.querySelectorAll(".printed-pages img").entries()) {
    await picture.decode()
    const [page, alone] = [newPen(), newPen()]
    page.drawImage(picture, 0, 0)
    pages.push(window.textsOfPages[i].map(({ call: [text, x, y, room = 1900], style }) => {
      const size = Object.assign(alone, style).measureText(text)
      const squeeze = Math.min(1, room / size.width)
      const box = [
        x - squeeze * size.actualBoundingBoxLeft,
        y - size.actualBoundingBoxAscent,
        squeeze * (size.actualBoundingBoxLeft + size.actualBoundingBoxRight),
        size.actualBoundingBoxAscent + size.actualBoundingBoxDescent,
      ].map(Math.round)

      alone.fillStyle = "white"
      alone.fillRect(...box)
      alone.fillStyle = "#3c3c46"
      alone.fillText(text, x, y, room)

      // Beyond the page's edge, a pixel is clear.
      const [wanted, found] = [alone, page].map(pen => pen.getImageData(...box).data)
      let missing = 0, stray = 0
      for (let at = 0; at < wanted.length; at += 4) {
        if (found[at + 3] === 0 || found[at] > wanted[at] + 100) missing += 1
        else if (found[at] < wanted[at] - 100) stray += 1
      }

      return { text, x, y, squeeze, missing, stray }
    }))
  }

  return pages
}

function checkPage(texts, guest, { sliders, tabs, steps }) {
  const isNumber = ({ text }) => /^\d+$/.test(text)
  const words = texts.filter(text => !isNumber(text)).sort((a, b) => a.y - b.y)
  const flowed = lines => lines.join(" ").replace(/\s+/g, " ")
  assert.equal(
    flowed(words.map(({ text }) => text)),
    flowed([...tabs, `${guest}’s peacock`, ...key, steps]),
  )

  // Nothing covers a word or runs into it, and none is cut off or squeezed much.
  for (const { text, squeeze, missing, stray } of words) {
    assert.deepEqual({ text, missing, stray }, { text, missing: 0, stray: 0 })
    assert.ok(squeeze > 0.8, `"${text}" is squeezed`)
  }

  // The ring goes 160° each way from the top. Each number is just outside the middle of its face.
  const count = 2 * sliders.Pleats
  const numbers = texts.filter(isNumber)
  assert.deepEqual(numbers.map(({ text }) => +text), Array.from({ length: count }, (_, i) => i + 1))
  for (const { text, x, y, missing } of numbers) {
    const faces = (Math.atan2(x - 950, 950 - y) * 180 / Math.PI + 160) * count / 320
    const distance = Math.hypot(x - 950, y - 950)
    assert.ok(Math.abs(faces + 0.5 - text) < 0.1, `${text} isn't at its face`)
    assert.ok(920 < distance && distance < 945, `${text} isn't at the rim`)
    assert.equal(missing, 0, `${text} is covered or cut off`)
  }
}

function serveSite() {
  const types = { ".js": "text/javascript", ".svg": "image/svg+xml", ".html": "text/html" }
  return createServer(({ url }, response) => {
    const file = join(process.env.SITE, url === "/" ? "index.html" : join("/", url))
    readFile(file, (error, body) => {
      response.writeHead(error ? 404 : 200, { "content-type": types[extname(file)] ?? "text/plain" })
      response.end(body)
    })
  }).listen(0, "127.0.0.1")
}

// Chromium takes commands on one pipe and answers on another, with a zero byte after each.
function commandsFor(browser) {
  const waiting = new Map()
  let unread = ""
  browser.stdio[4].setEncoding("utf8").on("data", data => {
    const replies = (unread + data).split("\0")
    unread = replies.pop()
    for (const reply of replies.map(text => JSON.parse(text))) waiting.get(reply.id)?.(reply)
  })

  return async (method, params, sessionId) => {
    const id = waiting.size + 1
    browser.stdio[3].write(JSON.stringify({ id, method, params, sessionId }) + "\0")
    const { result, error } = await new Promise(resolve => waiting.set(id, resolve))
    assert.ifError(error ?? result.exceptionDetails?.exception.description)
    return result
  }
}

const server = serveSite()
const profile = mkdtempSync(join(tmpdir(), "peacock-"))
const browser = spawn(
  process.env.CHROME ?? process.env.CHROME_PATH ?? "chromium",
  [
    "--headless", "--remote-debugging-pipe", "--disable-background-networking",
    `--user-data-dir=${profile}`,
    // Chromium has no sandbox for root.
    ...process.getuid() === 0 ? ["--no-sandbox"] : [],
  ],
  { stdio: ["ignore", "ignore", "ignore", "pipe", "pipe"], timeout: 240_000 },
)

const ended = once(browser, "exit")
const send = commandsFor(browser)

async function checkCases() {
  const { targetId } = await send("Target.createTarget", { url: "about:blank" })
  const { sessionId } = await send("Target.attachToTarget", { targetId, flatten: true })
  const tab = (method, params) => send(method, params, sessionId)
  await tab("Page.enable")
  await tab("Page.addScriptToEvaluateOnNewDocument", { source: `(${noteTexts})()` })
  await tab("Page.navigate", { url: `http://127.0.0.1:${server.address().port}/` })

  for (const each of cases) {
    const expression = `(${readPages})(${JSON.stringify(each.sliders)})`
    const { result } =
      await tab("Runtime.evaluate", { expression, awaitPromise: true, returnByValue: true })
    assert.equal(result.value.length, guests.length)
    for (const [i, texts] of result.value.entries()) checkPage(texts, guests[i], each)

    for (const [paper, [paperWidth, paperHeight]] of Object.entries(papers)) {
      const { data } = await tab("Page.printToPDF", { paperWidth, paperHeight })
      assert.equal(atob(data).match(/\/Type \/Page\b/g).length, guests.length, `pages on ${paper}`)
    }
  }
}

try {
  await Promise.race([checkCases(), ended.then(() => assert.fail("Chromium stopped early"))])
} finally {
  browser.kill()
  await ended
  server.close()
  rmSync(profile, { recursive: true, force: true, maxRetries: 10 })
}
