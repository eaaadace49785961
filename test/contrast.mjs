#!/usr/bin/env node
// Looks at the jars' pixels with high contrast on, which a test's tab can't switch on.
import { withPage } from './support/chromium.mjs'

const density = 3
const pigments = ['Azure', 'Rose', 'Gold', 'Viridian', 'Vermilion', 'Indigo']

// Which jars are chosen, and how full they all are.
const trays = [[['Rose', 'Indigo'], 100], [pigments, 100], [[], 50], [pigments, 0]]

function luminance(color) {
  const [red, green, blue] = color.map(part => part / 255)
    .map(part => part <= 0.04045 ? part / 12.92 : ((part + 0.055) / 1.055) ** 2.4)
  return 0.2126 * red + 0.7152 * green + 0.0722 * blue
}

function contrast(one, other) {
  const lights = [one, other].map(color => luminance(color) + 0.05)
  return Math.max(...lights) / Math.min(...lights)
}

function commonest(colors) {
  return [...Map.groupBy(colors, String).values()].sort((a, b) => b.length - a.length)[0][0]
}

function mean(colors) {
  return [0, 1, 2].map(part => colors.reduce((sum, color) => sum + color[part], 0) / colors.length)
}

function difference(one, other) {
  return Math.max(...one.map((part, index) => Math.abs(part - other[index])))
}

// This runs in the page. It picks each jar's parts out of a picture of the window.
async function partsOfJars(png, density) {
  const bytes = Uint8Array.from(atob(png), letter => letter.charCodeAt(0))
  const image = await createImageBitmap(new Blob([bytes]))
  const pen = new OffscreenCanvas(image.width, image.height).getContext('2d')
  pen.drawImage(image, 0, 0)

  function colorsIn(x, y, width, height) {
    const { data } = pen.getImageData(...[x, y, width, height].map(it => Math.round(it * density)))
    return Array.from({ length: data.length / 4 }, (_, at) => [...data.slice(at * 4, at * 4 + 3)])
  }

  function words(element) {
    const range = new Range()
    range.selectNodeContents(element)
    const { x, y, width, height } = range.getBoundingClientRect()
    return colorsIn(x, y + 1, width, height - 2)
  }

  return [...document.querySelectorAll('.jar')].map(jar => {
    const box = jar.getBoundingClientRect()
    const glass = jar.querySelector('.glass').getBoundingClientRect()
    return {
      words: [...jar.querySelectorAll(':scope > :not(.glass)')].map(words),
      top: mean(colorsIn(glass.x + 4, glass.y + 8, glass.width - 8, 6)),
      bottom: mean(colorsIn(glass.x + 4, glass.bottom - 9, glass.width - 8, 6)),
      side: colorsIn(box.x, box.y + 10, 8, 10),
    }
  })
}

await withPage(async ({ send, run }) => {
  await send('Emulation.setDeviceMetricsOverride',
    { width: 700, height: 300, deviceScaleFactor: density, mobile: false })
  await run(() => { document.styleSheets[0].insertRule('* { transition: none !important }') })
  await run(`() => { window.mean = ${mean} }`)

  function expect(isTrue, complaint) {
    if (isTrue) return
    console.log(complaint)
    process.exitCode = 1
  }

  function setTheme(forced, scheme) {
    const features =
      [{ name: 'forced-colors', value: forced }, { name: 'prefers-color-scheme', value: scheme }]
    return send('Emulation.setEmulatedMedia', { features })
  }

  async function look() {
    return run(partsOfJars, (await send('Page.captureScreenshot')).data, density)
  }

  // Contrast goes by lightness alone, so it's the same in a gray copy of the picture.
  function isMarked(jar, plain) {
    return jar.side.filter((color, at) => contrast(color, plain.side[at]) >= 3).length
      >= jar.side.length / 5
  }

  // There's no GPU here to paint with, so the powder's height is set by hand.
  async function arrange(chosen, percent) {
    await run((chosen, percent) => {
      for (const jar of document.querySelectorAll('.jar')) {
        if (String(chosen.includes(jar.ariaLabel)) !== jar.ariaPressed) jar.click()
        jar.querySelector('.powder').style.height = `${percent}%`
      }
    }, chosen, percent)
  }

  await send('DOM.enable')
  await send('CSS.enable')
  const { root } = await send('DOM.getDocument')
  const { nodeIds } = await send('DOM.querySelectorAll', { nodeId: root.nodeId, selector: '.jar' })
  async function setStates(forcedPseudoClasses) {
    for (const nodeId of nodeIds) {
      await send('CSS.forcePseudoState', { nodeId, forcedPseudoClasses })
    }
  }

  function check(name, jar, ordinary, percent) {
    for (const colors of jar.words) {
      const behind = commonest(colors)
      expect(colors.some(color => contrast(color, behind) >= 4.5), `${name}: it can't be read`)
    }

    for (const [part, hasPowder] of [['top', percent === 100], ['bottom', percent > 0]]) {
      const offBy = difference(jar[part], ordinary[part])
      expect(hasPowder ? offBy < 25 : offBy > 75, `${name}: its ${part} looks wrong`)
    }
  }

  const ordinary = await look()
  for (const scheme of ['light', 'dark']) {
    await setTheme('active', scheme)
    for (const states of [[], ['hover'], ['focus', 'focus-visible'], ['hover', 'active']]) {
      await setStates(states)
      await arrange([], 100)
      const plain = await look()
      for (const [chosen, percent] of trays) {
        await arrange(chosen, percent)
        for (const [index, jar] of (await look()).entries()) {
          const isChosen = chosen.includes(pigments[index])
          const name = [scheme, ...states, isChosen ? 'chosen' : 'plain', pigments[index], percent]
            .join(' ')
          check(name, jar, ordinary[index], percent)
          expect(isMarked(jar, plain[index]) === isChosen, `${name}: it's marked wrongly`)
        }
      }
    }
  }
})
