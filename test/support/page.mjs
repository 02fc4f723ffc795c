// Serves the built site on the loopback address, and drives it in Chromium by its DevTools protocol.
import { spawn } from "node:child_process"
import { once } from "node:events"
import { mkdtemp, readFile, rm } from "node:fs/promises"
import { createServer } from "node:http"
import { tmpdir } from "node:os"
import { extname, join } from "node:path"

const timeLimit = 120_000
const types = { ".html": "text/html", ".js": "text/javascript", ".svg": "image/svg+xml" }

async function serve(folder) {
  const server = createServer(async (request, response) => {
    const file = request.url == "/" ? "/index.html" : request.url
    const body = await readFile(join(folder, file)).catch(() => null)
    response.writeHead(body ? 200 : 404, { "content-type": types[extname(file)] ?? "text/plain" })
    response.end(body)
  })
  await once(server.listen(0, "127.0.0.1"), "listening")
  return server
}

function launch(profile) {
  const flags = ["--headless", "--remote-debugging-pipe", `--user-data-dir=${profile}`]

  // Chromium won't start as root with its sandbox on.
  if (process.getuid() == 0) flags.push("--no-sandbox")
  return spawn(process.env.CHROME_PATH ?? process.env.CHROME ?? "chromium", flags, {
    stdio: ["ignore", "ignore", "ignore", "pipe", "pipe"],
    timeout: timeLimit,
  })
}

// Returns a function that sends Chromium a command, and waits for its result.
function connect(chromium) {
  const waiting = new Map()
  let unread = "", sent = 0
  chromium.stdio[4].setEncoding("utf8").on("data", chunk => {
    const messages = (unread + chunk).split("\0")
    unread = messages.pop()
    for (const message of messages.map(text => JSON.parse(text))) waiting.get(message.id)?.(message)
  })

  const ended = once(chromium, "exit").then(() => ({ error: { message: "Chromium has ended" } }))
  return async (method, params = {}, sessionId) => {
    const answer = new Promise(resolve => waiting.set(++sent, resolve))
    chromium.stdio[3].write(JSON.stringify({ id: sent, method, params, sessionId }) + "\0")
    const { result, error } = await Promise.race([answer, ended])
    if (error) throw new Error(`${method}: ${error.message}`)
    return result
  }
}

// The recorded game as it's saved, played until this year begins.
async function recordedUntil(year) {
  const { valley, moves } = JSON.parse(await readFile("site/src/rules/finished_game.json", "utf8"))
  const ends = moves.flatMap((move, at) => (move == "end_year" ? [at + 1] : []))
  return JSON.stringify({ valley, moves: moves.slice(0, [0, ...ends][year - 1]) })
}

// Opens the recorded game in this year, takes the steps, and then stops all that it started.
export async function openPage({ year }, steps) {
  const server = await serve(process.env.SITE)
  const profile = await mkdtemp(join(tmpdir(), "flour-"))
  const chromium = launch(profile)
  try {
    const command = connect(chromium)
    const { targetId } = await command("Target.createTarget", { url: "about:blank" })
    const { sessionId } = await command("Target.attachToTarget", { targetId, flatten: true })
    const send = (method, params) => command(method, params, sessionId)

    // Calls a function in the page, and returns its result.
    const run = async (code, ...values) => {
      const { result, exceptionDetails } = await send("Runtime.evaluate", {
        expression: `(${code})(...${JSON.stringify(values)})`,
        awaitPromise: true,
        returnByValue: true,
      })
      if (exceptionDetails) throw new Error(result.description)
      return result.value
    }

    const forceColors = async scheme => {
      await send("Emulation.setEmulatedMedia", {
        features: [
          { name: "forced-colors", value: scheme ? "active" : "none" },
          { name: "prefers-color-scheme", value: scheme ?? "light" },
        ],
      })
      const isForced = await run(() => matchMedia("(forced-colors: active)").matches)
      if (isForced != Boolean(scheme)) throw new Error("Chromium didn't change its colors")
    }

    await send("Page.enable")
    await send("Page.addScriptToEvaluateOnNewDocument", {
      source: `localStorage.diary ??= ${JSON.stringify(await recordedUntil(year))}`,
    })
    await send("Page.navigate", { url: `http://127.0.0.1:${server.address().port}/` })
    while (!(await run(() => document.querySelector(".timeline") != null))) {
      await new Promise(resolve => setTimeout(resolve, 50))
    }

    await steps({ run, forceColors })
  } finally {
    if (chromium.kill()) await once(chromium, "exit")
    server.close()
    await rm(profile, { recursive: true, force: true, maxRetries: 10 })
  }
}
