import ../testing/days { day_one, day_one_text }
import ../testing/playing { played }
import ./gear { PieceId }
import ./report
import ./step { Pitch, Step }
import ./words

const as_on_day_one = "Last rigged with Blue 55 m, 3 anchors, 2 slings"

expect report.text(day_one()) == day_one_text

test "a pitch with hardware and no rope keeps its reminder, which comes before its note" {
  steps: List<Step> = [
    :next_day,
    :go_down,
    :describe_pitch(1, Pitch { depth: 50.0, note: "Wet" }),
    :move_item(:anchor, :bags, :rigged(1)),
    :head_out,
    :move_rest(1, :left(1)),
    :move_rest(0, :left(0)),
    :close,
  ]
  expect report.text(played(day_one(), steps))
    .contains("\nP2 (50 m): no rope, 1 anchor\n  {as_on_day_one}\n  Note: Wet\n")
}

test "a rope that's taken off again before heading out isn't remembered" {
  green = PieceId { rope: 4, piece: 0 }
  trip = played(day_one(), [:next_day, :go_down, :move_line(green, :rigged(1))])
  expect words.reminder(trip, 1) is none
  expect words.reminder(played(trip, [:move_line(green, :bags), :head_out]), 1) == as_on_day_one
  expect words.reminder(played(trip, [:head_out, :move_line(green, :bags)]), 1)
    == "Last rigged with Green 22 m"
}

test "after turning back, what's marked as staying is remembered too" {
  red = PieceId { rope: 0, piece: 0 }
  trip = played(day_one(), [:reopen, :rig_more, :head_out, :move_line(red, :written_off)])
  expect words.reminder(trip, 0) == "Last rigged with Red 32 m, 4 anchors, 5 carabiners"
  expect words.reminder(trip, 1) == as_on_day_one
}
