// Checks on the colors that the page shows and saves, which the page tests share.
import test_tabs { BrowserTab, TestColor, css }
import ./png { Png }

// Reads a line across a canvas, between two shares of its width and a share of the way down. Each
// of the colors has to be on it, and nearly nothing else, since only a stripe's edge is blended.
pub fn expect_stripes(
  tab: BrowserTab,
  selector: Str,
  span: (F64, F64),
  colors: [(Int, Int, Int)],
  down: F64 = 0.2,
) {
  box = tab.bounding_box(css(selector))
  pixels = List.filled_by(40, at => {
    tab.color_at(
      css(selector),
      box.width * (span.0 + (span.1 - span.0) * F64(at) / 40.0),
      box.height * down,
    )
  })

  expect_only(pixels, colors)
}

// The same, for a line across a saved picture.
pub fn expect_saved_stripes(png: Png, colors: [(Int, Int, Int)]) {
  pixels = List.filled_by(40, at => png.color_at(png.width * (5 + at) / 50, png.height / 5))
  expect pixels.all(pixel => pixel.a == 255)
  expect_only(pixels, colors)
}

fn expect_only(pixels: [TestColor], colors: [(Int, Int, Int)]) {
  for color in colors { expect pixels.count(pixel => is_near(pixel, color)) >= 3 }
  expect pixels.count(pixel => colors.any(color => is_near(pixel, color))) >= 30
}

// A canvas rounds each of its two steps for an ink, where the rules round once.
pub fn is_near(pixel: TestColor, color: (Int, Int, Int)) -> Bool {
  [pixel.r - color.0, pixel.g - color.1, pixel.b - color.2].all(error => error.abs() <= 2)
}

pub fn expect_swatches(tab: BrowserTab, selector: Str, colors: [Str]) {
  expect tab.count(css(selector)) == colors.size
  for color in colors { expect tab.count(css("{selector}[style*='({color})']")) == 1 }
}
