import test_tabs { css, open_tab, wait }
import ../testing/held { Held, open_at }
import ../testing/phones { saved }
import ../testing/thumbs { news, numerals, open_coming_out, open_underground, pitch_shown, tap }

with test_tabs

test "a hold that's let go, slid off or interrupted does nothing" {
  tab = open_underground()
  tab.finger_down("Head out", 20.0, 20.0)
  wait(500ms)
  tab.finger_up()
  wait(1s)
  expect tab.is_visible("hold it longer")

  tab.finger_down("Head out", 20.0, 20.0)
  tab.finger_move("Head out", 20.0, -60.0)
  wait(1s)
  tab.finger_up()

  tab.finger_down("Head out", 20.0, 20.0)
  tab.cancel_touch()
  wait(1s)
  expect news(tab) == "Went underground"
}

test "two short presses don't add up to a hold" {
  tab = open_underground()
  for _ in 0..2 {
    tab.finger_down("Head out", 20.0, 20.0)
    wait(500ms)
    tab.finger_up()
  }

  wait(1s)
  expect news(tab) == "Went underground"
}

test "a long hold acts just once" {
  tab = open_underground()
  tap(tab, "Rig one anchor")
  tab.finger_down("Next pitch", 20.0, 20.0)
  wait(3s)
  tab.finger_up()
  expect (news(tab), pitch_shown(tab)) == ("P2 begun", "P2")
}

test "a keyboard is asked instead of having to hold" {
  tab = open_underground()
  tab.press_in("Head out", "enter")
  tab.click("Cancel")
  expect news(tab) == "Went underground"
  tab.press_in("Head out", "enter")
  tab.click("Yes")
  expect news(tab) == "Headed out"
}

test "a hold is dropped if the pitch changes under it" {
  tab = open_coming_out()
  tab.finger_down("Bag the rest", 20.0, 20.0)
  tab.press_in("Pitch above", "enter")
  wait(1s)
  tab.finger_up()
  expect (news(tab), pitch_shown(tab), numerals(tab)) == ("Headed out", "P2", "0 1 0")
}

test "a brief touch does nothing, even if its button has gone before the thumb lifts" {
  tab = open_coming_out()
  tab.finger_down("Bag the rest", 20.0, 20.0)
  tab.press_in("Bags", "enter")
  tab.finger_up()
  wait(1s)
  expect tab.is_visible("It all adds up") and news(tab) == "Headed out"
}

test "a touch as the phone goes to sleep isn't a hold" {
  tab = open_coming_out()
  tab.finger_down("Bag the rest", 20.0, 20.0)
  tab.hide()
  wait(1s)
  tab.show()
  expect news(tab) == "Headed out"
}

test "a keyboard can unlock, even if it was being asked something when the page locked" {
  tab = open_underground()
  tab.press_in("Head out", "enter")
  tab.hide()
  tab.show()
  tab.press_in("Unlock", "enter")
  tab.press_in("Yes", "enter")
  expect not tab.is_visible("Unlock") and news(tab) == "Went underground"
}

type Start = hold | ask
type Interruption = put_away | padlock | another_tab

test "however a large step is begun and then interrupted, it isn't taken" {
  set_time_limit(5m)
  (start, interruption) = (each(Start.all), each(Interruption.all))

  // A question covers the padlock.
  if (start, interruption) == (:ask, :padlock) { return }
  other = open_underground()
  tab = open_tab("/")
  match start {
    :hold => tab.finger_down("Head out", 20.0, 20.0)
    :ask => tab.press_in("Head out", "enter")
  }

  expect tab.is_visible("Head out?") == (start == :ask)
  match interruption {
    :put_away => tab.hide()
    :padlock => tab.press_in("Lock", "enter")
    :another_tab => other.click("Rig one sling")
  }

  wait(1s)
  tab.show()
  expect not tab.is_visible("Head out?") and other.is_visible("Head out")
}

test "nor is an unlocking, if the phone is put away partway through it" {
  tab = open_underground()
  tap(tab, "Lock")
  tab.finger_down("Unlock", 20.0, 20.0)
  tab.hide()
  wait(1s)
  tab.show()
  expect tab.is_visible("Unlock")
}

// site/test/reader.mjs presses each of them as a screen reader does.
test "on every held button, a tap, its bounce and a click ask nothing, and a keyboard is asked" {
  set_time_limit(5m)
  held = each(Held.all)
  tab = open_at(held)
  (before, dialogs) = (saved(tab), tab.count(css("dialog")))
  for time in [0ms, 40ms] {
    tab.finger_down(held.label, 20.0, 20.0)
    wait(time)
    tab.finger_up()
    wait(90ms)
  }

  tap(tab, held.label)
  expect tab.is_visible("hold it longer") and tab.count(css("dialog")) == dialogs
  expect saved(tab) == before
  tab.press_in(held.label, "enter")
  expect tab.is_visible("{held.label}?")
}
