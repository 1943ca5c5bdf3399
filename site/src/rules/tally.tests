import ../testing/days { day_one, day_one_text }
import ../testing/old_saves { closed_on_day_three, day_three_text }
import ../testing/playing { continued }
import ./report
import ./sample

fn texts(tally: Tally) -> List<Text> { tally.days().map(day => report.text(day.value)) }

test "a reopened day is out of the logbook until it's closed again" {
  closed = Tally(day_one())
  expect texts(closed) == [day_one_text]
  reopened = continued(closed, [:reopen])
  expect reopened.days().is_empty()
  recounted = continued(reopened, [:move_item(:carabiner, :left(0), :bags), :close])
  expect texts(recounted)
    == [day_one_text.replace("s, 5 carabiners", "s, 4 carabiners").replace("25 c", "26 c")]
}

test "another cave keeps the logbook, and has nothing that was last rigged" {
  tally = continued(Tally(day_one()), [:next_day, :change_cave, :go_down, :head_out, :close])
  expect texts(tally).size == 2 and texts(tally)[0] == day_one_text
  expect texts(tally)[1].starts_with("A new cave, day 1\n\nHanging in the cave\nP1: nothing\n\n")
}

test "a tally from before the logbook opens, and is its first day if it's closed" {
  expect texts(json.decode_saved<Tally>(closed_on_day_three)) == [day_three_text]
  unclosed = json.decode_saved<Tally>(closed_on_day_three.replace(`"closed"`, `"coming_out"`))
  expect unclosed.days().is_empty() and texts(unclosed.after(:close)) == [day_three_text]
}

// Random steps would seldom finish a day, so `onward` takes whichever step leads to its end.
type Action = step(Step) | onward | reload

fn step_onward(trip: Trip) -> Step {
  match trip.stage {
    :packing => :go_down
    :going_down => :head_out
    :coming_out => if trip.next_to_count() is some(pitch) {
      :move_rest(pitch, :left(pitch))
    } else {
      :close
    }
    :closed => :next_day
  }
}

// The paper logbook gets a page at each close, which is torn out if that count is reopened.
fn take_step(edit tally: Tally, edit pages: List<Text>, step: Step) {
  was_closed = tally.trip().stage == :closed
  tally = tally.after(step)
  is_closed = tally.trip().stage == :closed
  if is_closed and not was_closed { pages.push(report.text(tally.trip())) }
  if was_closed and step == :reopen { _ = pages.pop() }
  expect texts(tally) == pages
}

test "the logbook agrees with a paper one, whatever is done" (days: [List<Action>; 3]) {
  var tally = Tally(sample.trip()), pages = List<Text>()
  for actions in days {
    for action in actions + [:onward, :onward, :onward] {
      match action {
        :step(step) => take_step(edit tally, edit pages, step)
        :onward => take_step(edit tally, edit pages, step_onward(tally.trip()))
        :reload => tally = json.decode_saved<Tally>(json.encode(tally))
      }
    }
  }

  expect json.decode_saved<Tally>(json.encode(tally)) == tally
}
