// The steps that the page tests share.
import test_tabs { BrowserTab, css, wait }

// A deliberate tap, which comes long enough after the last one not to be a bounce.
pub fn tap(tab: BrowserTab, target: Str, times: Int = 1) {
  for _ in 0..times {
    wait(250ms)
    tab.click(target)
  }
}

pub fn key_in(tab: BrowserTab, number: Str) {
  for key in number.chars { tap(tab, css(".keys button", text: "{key}")) }
}

pub fn drop(tab: BrowserTab) -> Text { tab.texts(css("main .drop")).join(" and ") }
