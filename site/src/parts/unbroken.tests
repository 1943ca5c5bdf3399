import test_tabs { css }
import ../rules/step { Pitch }
import ../testing/days { day_one, day_one_text }
import ../testing/phones { open_without_logbook }
import ../testing/playing { played }
import ../testing/thumbs { tap }

test "beside the sketch, a length stays with its unit, and the text is as it was" with test_tabs {
  tab = open_without_logbook(day_one())
  for width in [390, 320] {
    tab.resize(width, 780)
    expect tab.texts(css(".hanging .hint .phrase")) == ["55 m,", "3 anchors,", "2 slings"]

    // A line is about 23 pixels high.
    expect tab.bounding_boxes(css(".hanging .phrase")).all(box => box.height < 30.0)
  }

  tap(tab, "Copy as text")
  expect tab.copied() == day_one_text
}

test "so it does on a pitch's rope, on the narrowest phone" with test_tabs {
  tab = open_without_logbook(played(day_one(), [:next_day, :go_down, :visit(1), :rig_as_before(1)]))
  tab.resize(320, 568)
  expect tab.bounding_box(css(".rope .phrase", text: "55 m")).height < 30.0
}

test "a long name that starts with a number still fits" with test_tabs {
  tab = open_without_logbook(day_one()
    .after(:describe_pitch(0, Pitch { name: "1 {"W".repeat(38)}" })))
  tab.resize(320, 568)
  expect not tab.overflows_horizontally(css("html, .hanging"))
}
