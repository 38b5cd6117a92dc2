// The ways in which a browser can recolor a page.
export const ordinary = { name: "the ordinary look", scheme: "light" }
export const automaticDark = { name: "the automatic dark theme", scheme: "dark", isDarkened: true }

export const highContrasts = [
  { name: "light high contrast", scheme: "light", isForced: true },
  { name: "dark high contrast", scheme: "dark", isForced: true },
]

export async function setMode(tab, mode) {
  await tab.send("Emulation.setAutoDarkModeOverride", { enabled: mode.isDarkened ?? false })
  await tab.send("Emulation.setEmulatedMedia", {
    features: [
      { name: "prefers-color-scheme", value: mode.scheme },
      { name: "forced-colors", value: mode.isForced ? "active" : "none" },
    ],
  })
}

// Runs by `Tab.look`. It gives the words in these elements that don't stand out from their ground.
export function unreadableWords(colorAt, selector) {
  const luminance = color => color
    .map(channel => (channel / 255) ** 2.2)
    .reduce((sum, light, at) => sum + light * [0.2126, 0.7152, 0.0722][at], 0)

  const isReadable = words => {
    const range = new Range()
    range.selectNode(words)
    const box = range.getBoundingClientRect()
    let darkest = 1, lightest = 0
    for (let y = box.top + 1; y < box.bottom - 1; y++) {
      for (let x = box.left; x < box.right; x++) {
        const light = luminance(colorAt(x, y))
        darkest = Math.min(darkest, light)
        lightest = Math.max(lightest, light)
      }
    }

    return (lightest + 0.05) / (darkest + 0.05) >= 4.5
  }

  return [...document.querySelectorAll(selector)]
    .filter(element => element.checkVisibility({ visibilityProperty: true }))
    .flatMap(element => [...element.childNodes])
    .filter(node => node instanceof Text && /\w\w/.test(node.data) && !isReadable(node))
    .map(node => node.data)
}
