// Steps and questions that the page tests share.
import test_tabs { BrowserTab, css }
import ./helpers { moves }

// Plays moves such as "rD l" by keyboard. At a space, it tears off the sheet and shades the next.
pub fn play_keys(tab: BrowserTab, letters: Str) {
  for i, page in letters.split(' ').list() {
    if i > 0 {
      tab.click("Tear it off")
      tab.click("Shade it")
    }

    for move in moves(page) {
      tab.press(if move.pressure == :hard { "h" } else { "l" })
      tab.press(move.heading.name)
    }
  }
}

pub fn prompt(tab: BrowserTab) -> Text { tab.texts(css(".prompt p")).join("") }

pub fn tally(tab: BrowserTab) -> Text { tab.texts(css(".tally h2")).join("") }
