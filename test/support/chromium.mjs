// Serves the built site on the loopback address, and opens it in Chromium.
import { spawn, spawnSync } from 'node:child_process'
import { once } from 'node:events'
import fs from 'node:fs'
import http from 'node:http'
import os from 'node:os'
import path from 'node:path'

const timeout = 600_000
const types = { '.html': 'text/html', '.js': 'text/javascript', '.css': 'text/css' }

function findChromium() {
  const names = [process.env.CHROME, process.env.CHROME_PATH, 'chromium', 'google-chrome']
  const found = names.find(name => name && spawnSync(name, ['--version']).status === 0)
  if (!found) throw new Error('This test needs Chromium, on PATH or in CHROME_PATH.')
  return found
}

async function serve(site) {
  const server = http.createServer((request, response) => {
    const file = path.join(site, request.url === '/' ? 'index.html' : path.normalize(request.url))
    if (!fs.existsSync(file)) return response.writeHead(404).end()
    response.setHeader('content-type', types[path.extname(file)] ?? 'application/octet-stream')
    response.end(fs.readFileSync(file))
  })

  await once(server.listen(0, '127.0.0.1'), 'listening')
  return server
}

// Returns a function that sends a DevTools command, and waits for its answer.
function connect(browser) {
  const waiting = new Map()
  let sent = 0, unread = ''
  browser.stdio[4].setEncoding('utf8').on('data', text => {
    const messages = (unread + text).split('\0')
    unread = messages.pop()
    for (const message of messages.map(it => JSON.parse(it))) waiting.get(message.id)?.(message)
  })

  return (method, params, sessionId) => new Promise((resolve, reject) => {
    waiting.set(++sent, reply => reply.error ? reject(reply.error) : resolve(reply.result))
    browser.stdio[3].write(JSON.stringify({ id: sent, method, params, sessionId }) + '\0')
  })
}

// `work` is given `send`, for a DevTools command, and `run`, which calls a function in the page.
export async function withPage(work) {
  const chromium = findChromium(), server = await serve(process.env.SITE)
  const profile = fs.mkdtempSync(path.join(os.tmpdir(), 'chromium-'))
  const flags = ['--headless', '--no-sandbox', '--remote-debugging-pipe']
  const stdio = ['ignore', 'ignore', 'ignore', 'pipe', 'pipe']
  const browser = spawn(chromium, [...flags, `--user-data-dir=${profile}`], { stdio, timeout })
  const ended = once(browser, 'exit'), ask = connect(browser)

  async function openAndWork() {
    const { targetId } = await ask('Target.createTarget', { url: 'about:blank' })
    const { sessionId } = await ask('Target.attachToTarget', { targetId, flatten: true })
    const send = (method, params) => ask(method, params, sessionId)
    async function run(code, ...values) {
      const expression = `(${code})(...${JSON.stringify(values)})`
      const { result, exceptionDetails } =
        await send('Runtime.evaluate', { expression, awaitPromise: true, returnByValue: true })
      if (exceptionDetails) throw new Error(JSON.stringify(exceptionDetails))
      return result.value
    }

    await send('Page.navigate', { url: `http://127.0.0.1:${server.address().port}/` })
    while (!await run(() => document.querySelector('main') !== null)) {
      await new Promise(resolve => setTimeout(resolve, 50))
    }

    await work({ send, run })
  }

  try {
    await Promise.race([openAndWork(), ended.then(() => Promise.reject('Chromium ended early.'))])
  } finally {
    ask('Browser.close').catch(() => {})
    await ended
    server.close()
    fs.rmSync(profile, { recursive: true, force: true, maxRetries: 10 })
  }
}
