fn lengths(rope: Rope) -> List<Metres> { rope.pieces.map(piece => piece.length) }

test "a cut leaves the rope hanging, and bags the offcut" {
  var rope = Rope(:red, 60.0, place: :rigged(0))
  rope.cut(0, 21.5)
  expect lengths(rope) == [38.5, 21.5]
  expect rope.pieces.map(piece => piece.place) == [:rigged(0), :bags]
}

test "a cut has to leave something on both sides" {
  rope = Rope(:red, 60.0)
  expect rope.can_cut(0, 59.9)
  expect not rope.can_cut(0, 60.0) and not rope.can_cut(0, 60.1) and not rope.can_cut(1, 5.0)
}

test "cuts are undone latest first, each on to the piece that it came from" {
  var rope = Rope(:red, 60.0)
  rope.cut(0, 25.0)
  rope.cut(1, 10.0)
  rope.cut(0, 1.0)
  expect lengths(rope) == [34.0, 15.0, 10.0, 1.0]
  rope.undo_cut()
  expect lengths(rope) == [35.0, 15.0, 10.0]
  rope.undo_cut()
  expect lengths(rope) == [35.0, 25.0]
  rope.undo_cut()
  expect rope == Rope(:red, 60.0) and not rope.can_undo_cut()
}

test "a cut can't be undone until its offcut is back in the bags" {
  var rope = Rope(:red, 60.0)
  rope.cut(0, 25.0)
  rope.move(1, :rigged(1))
  expect not rope.can_undo_cut()
  rope.move(1, :left(1))
  expect not rope.can_undo_cut()
  rope.move(1, :written_off)
  expect not rope.can_undo_cut()
  rope.move(1, :bags)
  expect rope.can_undo_cut()
}
