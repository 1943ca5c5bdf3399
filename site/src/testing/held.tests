// Every button that has to be held, and a way to bring each on to the screen.
import test_tabs { BrowserTab }
import ../rules/handover
import ../rules/step { Step }
import ../rules/tally { Tally }
import ./days { plain_day_one }
import ./phones { open_tally }
import ./playing { continued }
import ./thumbs { hold, offer_text, tap }

pub table Held | label: Str {
  go_down      | "Go underground"
  change_cave  | "Start another cave"
  as_before    | "Rig as before"
  next_pitch   | "Next pitch"
  head_out     | "Head out"
  leave_rest   | "Leave the rest"
  bag_rest     | "Bag the rest"
  close        | "Close the trip"
  reopen       | "Reopen the count"
  next_day     | "Pack for day 2"
  undo         | "Undo"
  redo         | "Redo"
  take_over    | "Take it over"
  unlock       | "Unlock"
}

fn steps_to(held: Held) -> List<Step> {
  match held {
    :reopen | :next_day | :redo | :take_over => []
    :go_down | :change_cave => [:next_day]
    :as_before | :next_pitch | :head_out | :unlock => [:next_day, :go_down, :visit(1)]
    :leave_rest | :bag_rest => [:next_day, :go_down, :head_out, :visit(0)]
    :close | :undo => [:reopen]
  }
}

pub fn open_at(held: Held, is_small: Bool = false) -> BrowserTab {
  tab = open_tally(continued(Tally(plain_day_one()), steps_to(held)))
  if is_small { tab.resize(320, 568) }
  match held {
    :next_pitch => tap(tab, "Rig one anchor")
    :undo => hold(tab, "Close the trip")
    :redo => {
      hold(tab, "Reopen the count")
      tap(tab, "Undo")
    }
    :take_over => offer_text(tab, handover.write(Tally(plain_day_one()).days()))
    // The lock is over a sheet, which a touch outside it would close.
    :unlock => {
      tap(tab, "Lost or wrong?")
      tab.hide()
      tab.show()
    }
    else => {}
  }

  tab.hover(held.label)
  tab
}
