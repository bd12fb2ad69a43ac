// Opens the built site in Chromium, for a script that has to see what a page test can't: the pixels.
import { spawn } from "node:child_process"
import { once } from "node:events"
import { mkdtemp, readFile, rm } from "node:fs/promises"
import { createServer } from "node:http"
import { tmpdir } from "node:os"
import { extname, join } from "node:path"
import * as inPage from "./in_page.mjs"

const types = { ".html": "text/html", ".js": "text/javascript", ".svg": "image/svg+xml" }

const pageHelpers = Object.values(inPage).join("\n")

async function serve(folder) {
  const server = createServer(async (request, response) => {
    const path = new URL(request.url, "http://site").pathname.replace(/\/$/, "/index.html")
    const body = await readFile(join(folder, path)).catch(() => null)
    response.writeHead(body ? 200 : 404, { "content-type": types[extname(path)] ?? "text/plain" })
    response.end(body)
  })

  await once(server.listen(0, "127.0.0.1"), "listening")
  return server
}

// Chromium's debugging protocol is JSON messages on two pipes, each ended by a zero byte.
function connect(browser) {
  const waiting = new Map()
  let unread = "", lastId = 0
  browser.stdio[4].setEncoding("utf8").on("data", text => {
    const messages = (unread + text).split("\0")
    unread = messages.pop()
    for (const { id, result, error } of messages.map(message => JSON.parse(message))) {
      if (error) waiting.get(id)?.reject(new Error(error.message))
      else waiting.get(id)?.resolve(result)
      waiting.delete(id)
    }
  })

  browser.on("exit", () => waiting.forEach(call => call.reject(new Error("Chromium has gone"))))
  return (method, params = {}, sessionId) => new Promise((resolve, reject) => {
    waiting.set(++lastId, { resolve, reject })
    browser.stdio[3].write(JSON.stringify({ id: lastId, method, params, sessionId }) + "\0")
  })
}

async function openTab(call, origin) {
  const { targetId } = await call("Target.createTarget", { url: "about:blank" })
  const { sessionId } = await call("Target.attachToTarget", { targetId, flatten: true })
  const send = (method, params) => call(method, params, sessionId)
  return {
    send,
    visit: address => send("Page.navigate", { url: origin + address }),

    // Runs a function in the page, where it can use only its arguments and the functions of in_page.mjs.
    async run(work, ...args) {
      const expression = `(() => { ${pageHelpers}; return (${work})(...${JSON.stringify(args)}) })()`
      const { result, exceptionDetails } =
        await send("Runtime.evaluate", { expression, awaitPromise: true, returnByValue: true })
      if (exceptionDetails) throw new Error(result.description)
      return result.value
    },
  }
}

export async function withTab(work) {
  const server = await serve(process.env.SITE)
  const profile = await mkdtemp(join(tmpdir(), "shaggy-dog-"))
  const flags = ["--headless", "--remote-debugging-pipe", "--disable-lcd-text", `--user-data-dir=${profile}`]

  // As in Stet's own page tests, it keeps its sandbox unless whoever runs them has said otherwise.
  if (process.env.STET_NO_BROWSER_SANDBOX === "1") flags.push("--no-sandbox")
  const program = process.env.CHROME_PATH ?? process.env.CHROME ?? "chromium"
  const browser = spawn(program, flags, { stdio: ["ignore", "ignore", "ignore", "pipe", "pipe"] })
  const closed = once(browser, "close")
  const call = connect(browser)
  try {
    await work(await openTab(call, `http://127.0.0.1:${server.address().port}`))
  } finally {
    if (browser.exitCode === null) call("Browser.close").catch(() => {})
    await closed
    server.close()
    await rm(profile, { recursive: true, force: true, maxRetries: 5 })
  }
}
