import test_tabs { BrowserTab, css, open_tab, role }
import ../testing/thumbs { hold, key_in, open_underground, rig_rope, ropes_here, tap }

with test_tabs

// `top` is the page, or else the dialog that's over it.
fn expect_notice_clear_of_buttons(tab: BrowserTab, top: Str) {
  expect tab.texts(role(:alert))
    .all(text => text == "Your changes couldn't be saved." or text == "")
  notice = tab.bounding_box(css("{top} > .unsaved"))
  expect notice.y >= 0.0
  expect not tab.bounding_boxes(css("{top} button")).any(button => button.overlaps(notice))
}

fn foot_of(tab: BrowserTab, target: Str) -> F64 {
  box = tab.bounding_box(target)
  box.y + box.height
}

test "with storage full, the notice shows on every screen, and is in the way of no button" {
  set_time_limit(5m)
  tab = open_underground()
  (width, height) = each((390, 780), (320, 568))
  tab.resize(width, height)
  tab.set_storage_full(true)
  rig_rope(tab, "Red 80 m")
  tap(tab, "Cut Red 80 m")
  key_in(tab, "50")
  expect_notice_clear_of_buttons(tab, "dialog .contents")
  expect foot_of(tab, "Note the cut") <= F64(height)
  tap(tab, "Note the cut")
  for pane in ["Bags", "Cave", "Pitch"] {
    tap(tab, pane)
    expect_notice_clear_of_buttons(tab, ".frame")
    expect foot_of(tab, pane) <= F64(height)
  }

  expect ropes_here(tab) == ["Red 30 m"]
  tap(tab, "Lock")
  expect_notice_clear_of_buttons(tab, "dialog .contents")
  for button in ["Unlock", "Head out"] { hold(tab, button) }
  expect foot_of(tab, "Leave the rest") <= tab.bounding_box(css(".panes")).y
  for button in ["Leave the rest", "Close the trip", "Pack for day 2", "Undo"] {
    hold(tab, button)
    expect_notice_clear_of_buttons(tab, ".frame")
  }

  tab.set_storage_full(false)
  hold(tab, "Redo")
  expect tab.count(css(".unsaved")) == 0
}

test "if a save first fails far down the packing, she's still shown the notice" {
  tab = open_tab("/")
  tab.resize(320, 568)
  tab.set_storage_full(true)
  tap(tab, "8 Slings")
  key_in(tab, "9")
  expect tab.bounding_box(css("#top-bar")).y < 0.0
  tap(tab, "Set")
  expect_notice_clear_of_buttons(tab, ".frame")
}
