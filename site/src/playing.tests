// Steps that the page tests share.
import test_tabs { BrowserTab, css }

pub const mesmo = "The Great Mesmo"
pub const snails = "The Snail Club"
pub const lolly = "Lolly's Sweets"
pub const suds = "Suds Launderette"

// The day, the till and the stars.
pub fn standing(tab: BrowserTab) -> List<Text> { tab.texts(css("#day, #cash, #stars")) }
