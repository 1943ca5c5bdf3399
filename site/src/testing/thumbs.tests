// The steps that the page tests share.
import test_tabs { BrowserTab, css, open_tab, wait }

// A deliberate tap, with a pause so that the next isn't a bounce.
pub fn tap(tab: BrowserTab, target: Str, times: Int = 1) {
  for _ in 0..times {
    tab.click(target)
    wait(250ms)
  }
}

pub fn key_in(tab: BrowserTab, number: Str) {
  for key in number.chars { tap(tab, css(".keys button", text: "{key}")) }
}

pub fn drop(tab: BrowserTab) -> Text { tab.texts(css("main .drop")).join(" and ") }

// This pauses afterward too.
pub fn hold(tab: BrowserTab, target: Str) {
  tab.hover(target)
  tab.pointer_down()
  wait(800ms)
  tab.pointer_up()
  wait(250ms)
}

// Touches a point of the window, whatever is there, and makes no pause afterward.
pub fn touch(tab: BrowserTab, x: F64, y: F64, time: Duration = 40ms) {
  top = css(if tab.count(css("dialog")) > 0 { "dialog" } else { "html" })
  box = tab.bounding_box(top)
  tab.finger_down(top, x - box.x, y - box.y)
  wait(time)
  tab.finger_up()
}

pub fn open_underground() -> BrowserTab {
  tab = open_tab("/")
  tab.resize(390, 780)
  hold(tab, "Go underground")
  tab
}

// The three big numerals, for anchors, slings and carabiners.
pub fn numerals(tab: BrowserTab) -> Text { tab.texts(css(".tally .numeral b")).join(" ") }

pub fn in_bags(tab: BrowserTab) -> Text {
  tab.texts(css(".tally .numeral small")).join(" ").replace(" in bags", "")
}

pub fn pitch_shown(tab: BrowserTab) -> Text { tab.texts(css(".pitch-heading h2 b")).join(" ") }

pub fn news(tab: BrowserTab) -> Text { tab.texts(css(".news p")).join(" ") }

pub fn rig_rope(tab: BrowserTab, name: Str) {
  tap(tab, "Pick a rope")
  tap(tab, "Rig {name}")
}

pub fn cut(tab: BrowserTab, name: Str, offcut: Str) {
  tap(tab, "Cut {name}")
  key_in(tab, offcut)
  tap(tab, "Note the cut")
}

pub fn ropes_here(tab: BrowserTab) -> List<Text> { tab.texts(css(".rope-row > .rope")) }

pub fn set_depth(tab: BrowserTab, depth: Str) {
  tap(tab, css("button.depth"))
  key_in(tab, depth)
  tap(tab, "Set")
}

pub fn describe(tab: BrowserTab, name: Str, note: Str = "") {
  tap(tab, css(".pitch-heading h2 button"))
  tab.type("Name", name)
  tab.type("Note for tomorrow's team", note)
  tap(tab, "Done")
}

// Rigs three pitches, looks down a fourth, and heads out.
//   P1  Red 30 m, cut from the 80   2 anchors, 3 carabiners
//   P2  no rope                     1 sling
//   P3  Blue 55 m                   4 anchors, 2 slings, 1 carabiner
pub fn open_coming_out() -> BrowserTab {
  tab = open_underground()
  rig_rope(tab, "Red 80 m")
  cut(tab, "Red 80 m", "50")
  rig_hardware(tab, 2, 0, 3)
  hold(tab, "Next pitch")
  rig_hardware(tab, 0, 1, 0)
  hold(tab, "Next pitch")
  rig_rope(tab, "Blue 55 m")
  rig_hardware(tab, 4, 2, 1)
  hold(tab, "Next pitch")
  hold(tab, "Head out")
  tab
}

fn rig_hardware(tab: BrowserTab, anchors: Int, slings: Int, carabiners: Int) {
  tap(tab, "Rig one anchor", times: anchors)
  tap(tab, "Rig one sling", times: slings)
  tap(tab, "Rig one carabiner", times: carabiners)
}

// Each row is what's in the bags, on the pitches and written off, and then what went down.
pub fn ledger_rows(tab: BrowserTab) -> List<Text> { tab.texts(css(".ledger tbody tr")) }

// Goes on from `open_coming_out`. P3 is stripped, but for one anchor that's written off. P2 keeps
// its sling, and P1 keeps all but one carabiner.
pub fn open_closed() -> BrowserTab {
  tab = open_coming_out()
  tap(tab, "Lost or wrong?")
  tap(tab, "Write off from P3: 1 anchor")
  hold(tab, "Bag the rest")
  tap(tab, "Up to P2")
  tap(tab, "Leave one sling")
  tap(tab, "Up to P1")
  describe(tab, "The Spout", note: "Rub point at the lip")
  tap(tab, "Bag one carabiner")
  hold(tab, "Leave the rest")
  hold(tab, "Close the trip")
  tab
}

// Has more than one rope on a pitch, and a rope in three pieces. It ends on P2, going down.
//   P1    Blue 25 m, cut from the 55   Green 22 m
//   P2    Blue 18 m, cut from that offcut
//   Bags  Blue 12 m, which is the rest of it
pub fn open_with_offcuts() -> BrowserTab {
  tab = open_underground()
  rig_rope(tab, "Blue 55 m")
  cut(tab, "Blue 55 m", "30")
  tap(tab, "Pick another rope")
  tap(tab, "Rig Green 22 m")
  hold(tab, "Next pitch")
  rig_rope(tab, "Blue 30 m")
  cut(tab, "Blue 30 m", "12")
  tab
}

// The total that's written off, and then the days, or nothing if the logbook is empty.
pub fn logbook_lines(tab: BrowserTab) -> List<Text> {
  tap(tab, "Logbook")
  lines = tab.texts(css(".in-all, .days > button"))
  tap(tab, "Close")
  lines
}

pub fn logbook_text(tab: BrowserTab, day: Str) -> Text? {
  for button in ["Logbook", css(".days > button", text: day), "Copy as text"] { tap(tab, button) }
  for button in ["Back to the logbook", "Close"] { tap(tab, button) }
  tab.copied()
}

pub fn handed_over(tab: BrowserTab) -> Text {
  for button in ["Hand over", "Copy as text", "Done"] { tap(tab, button) }
  tab.copied() else panic("it was just copied")
}

pub fn offer_text(tab: BrowserTab, text: Str) {
  tap(tab, "Take over")
  tab.paste("Or paste its text", text)
  tap(tab, "Read the text")
}
