import test_tabs { wait }
import ../thumbs { news, open_underground, pitch_shown, tap }

with test_tabs

test "a hold that's let go, slid off or interrupted does nothing" {
  tab = open_underground()
  tab.finger_down("Head out", 20.0, 20.0)
  wait(500ms)
  tab.finger_up()
  wait(1s)
  expect tab.is_visible("hold it longer")

  tab.finger_down("Head out", 20.0, 20.0)
  tab.finger_move("Head out", 20.0, -60.0)
  wait(1s)
  tab.finger_up()

  tab.finger_down("Head out", 20.0, 20.0)
  tab.cancel_touch()
  wait(1s)
  expect news(tab) == "Went underground"
}

test "a long hold acts just once" {
  tab = open_underground()
  tap(tab, "Rig one anchor")
  tab.finger_down("Next pitch", 20.0, 20.0)
  wait(3s)
  tab.finger_up()
  expect (news(tab), pitch_shown(tab)) == ("P2 begun", "P2")
}

test "a keyboard is asked instead of having to hold" {
  tab = open_underground()
  tab.press_in("Head out", "enter")
  tab.click("Cancel")
  expect news(tab) == "Went underground"
  tab.press_in("Head out", "enter")
  tab.click("Yes")
  expect news(tab) == "Headed out"
}
