// Serves the built site on the loopback address, and opens it in a headless Chromium.
import { spawn } from "node:child_process"
import { once } from "node:events"
import { mkdtemp, readFile, rm } from "node:fs/promises"
import { createServer } from "node:http"
import { tmpdir } from "node:os"
import { extname, join } from "node:path"

const types = { ".html": "text/html", ".js": "text/javascript", ".css": "text/css" }

async function serve(folder, host) {
  const server = createServer(async (request, response) => {
    // Many hosts have a limit like this.
    if (request.url.length > 8000) return response.writeHead(414).end()
    const path = new URL(request.url, "http://site").pathname.replace(/\/$/, "/index.html")
    if (await host.interfere?.(path, response)) return
    const body = await readFile(join(folder, path)).catch(() => null)
    response.writeHead(body ? 200 : 404, { "content-type": types[extname(path)] ?? "text/plain" })
    response.end(body)
  })
  await once(server.listen(0, "127.0.0.1"), "listening")
  return server
}

// Returns a function that makes one call of the DevTools protocol.
function connect(browser) {
  const waiting = new Map()
  let unread = ""
  browser.stdio[4].on("data", chunk => {
    const messages = (unread + chunk).split("\0")
    unread = messages.pop()
    for (const message of messages.map(text => JSON.parse(text))) waiting.get(message.id)?.(message)
  })
  return (method, params, sessionId) => new Promise((resolve, reject) => {
    const id = waiting.size + 1
    waiting.set(id, ({ result, error }) => error ? reject(new Error(error.message)) : resolve(result))
    browser.stdio[3].write(JSON.stringify({ id, method, params, sessionId }) + "\0")
  })
}

// Calls `steps` with a function that commands a blank tab, with the site's address, and with its
// host. If the host is given an `interfere`, that sees each request first, and returns whether it
// has dealt with it.
export async function withChromium(folder, steps) {
  const host = {}
  const server = await serve(folder, host)
  const profile = await mkdtemp(join(tmpdir(), "moo-cans-"))
  const browser = spawn(
    process.env.CHROME_PATH ?? process.env.CHROME ?? "chromium",
    ["--headless", "--no-sandbox", "--disable-background-networking", "--remote-debugging-pipe",
      `--user-data-dir=${profile}`],
    { stdio: ["ignore", "ignore", "ignore", "pipe", "pipe"], timeout: 180_000 },
  )
  const closed = once(browser, "close")
  const drive = async () => {
    const call = connect(browser)
    const { targetId } = await call("Target.createTarget", { url: "about:blank" })
    const { sessionId } = await call("Target.attachToTarget", { targetId, flatten: true })
    const address = `http://127.0.0.1:${server.address().port}/`
    await steps((method, params) => call(method, params, sessionId), address, host)
  }
  try {
    await Promise.race([drive(), closed.then(() => Promise.reject(new Error("Chromium ended early")))])
  } finally {
    server.close()
    browser.kill()
    await closed
    await rm(profile, { recursive: true, force: true, maxRetries: 10 })
  }
}
