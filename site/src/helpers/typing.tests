// Working the page by keyboard.
import test_tabs { BrowserTab }

pub fn press_each(tab: BrowserTab, letters: Str) {
  for letter in letters.chars { tab.press("{letter}") }
}
