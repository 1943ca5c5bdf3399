import test_tabs { css, open_tab }
import ../rules/tally { Tally }
import ../testing/days { day_one }
import ../testing/phones { open_tally, saved }
import ../testing/thumbs { hold, tap }

with test_tabs

test "the summary and the logbook hand over the closed days alone, and change nothing" {
  set_time_limit(2m)
  tab = open_tally(Tally(day_one()))
  closed = saved(tab)
  for button in ["Hand over", "Save as a file", "Copy as text", "Done"] { tap(tab, button) }
  given = tab.downloads()[0].text()
  expect handover.read_message(given).logbook.days == [Frozen.of(day_one())]
  expect tab.copied() == given and tab.downloads()[0].name == "handover-day-1.txt"
  expect saved(tab) == closed and tab.is_disabled("Undo")

  hold(tab, "Pack for day 2")
  for button in ["Unpack Blue 55 m", "Logbook", "Hand over", "Save as a file"] { tap(tab, button) }
  expect tab.downloads()[1].text() == given
  expect tab.has_text(css("dialog dialog"), "up to the close of Cold Kettle Pot, day 1.")
}

test "there's nothing to hand over until a day is closed" {
  tab = open_tab("/")
  tap(tab, "Logbook")
  expect tab.is_visible("Close") and not tab.is_visible("Hand over")
}
