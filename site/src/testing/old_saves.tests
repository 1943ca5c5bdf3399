// What earlier versions of the page wrote. Phones still have these, so never bring one up to date.

// The page saved this before it had a logbook.
pub const closed_on_day_three = `{"cave":"Cold Kettle Pot","day":3,"stage":"closed",`
  + `"allowance":3.0,"gear":{"ropes":[{"colour":"red","length":80.0,"pieces":[`
  + `{"length":32.0,"place":{"left":0},"cut_from":0},{"length":48.0,"place":"bags","cut_from":0}]},`
  + `{"colour":"blue","length":55.0,"pieces":[{"length":55.0,"place":"bags","cut_from":0}]},`
  + `{"colour":"yellow","length":40.0,"pieces":[{"length":40.0,"place":"bags","cut_from":0}]},`
  + `{"colour":"green","length":22.0,"pieces":[{"length":22.0,"place":"bags","cut_from":0}]}],`
  + `"items":[{"kind":"anchor","place":{"left":0}},{"kind":"anchor","place":"bags"},`
  + `{"kind":"anchor","place":"bags"},{"kind":"sling","place":"written_off"}]},`
  + `"pitches":[{"name":"Entrance","depth":28.0,"note":""},{"name":"","note":""}],`
  + `"at":1,"is_last_pitch_new":false}`

pub const day_three_text = """
  Cold Kettle Pot, day 3

  Hanging in the cave
  P1 Entrance (28 m): Red 32 m, 1 anchor
  P2: nothing

  In the bags: Blue 55 m, Red 48 m, Yellow 40 m, Green 22 m, 2 anchors
  Written off: 1 sling
  Deepest drop from the bags: 52 m, allowing 3 m for knots
  """

// The page handed this over after the day that `plain_day_one` plays, closed at P1.
pub const written_handover = """
  [Rope Left handover]
  H4sIAAAAAAAA/2uUVknsLBda66STnpmpW6XRwrhhz6FNRw9o72ZYxHzfYH7C8rkODxyAyN85PydFwTu1pCQnVSEgv0RCrukb50fhHXZMAdZavw5Edhy0+scApA74nB8UpGg9aaTQrCFHLgFG0NGtPx4tZD661fCR1i9JBWYGUCwA6QMaB+CiakwMQMVA6oBZOVxwAiNYcALjgW+JMEGJOyAxiTsHFr5NavkoLCwSs9D0yEImkBUQIxkZGNDFwaYyMzAxMAIAfN8j0EoCAAA=
  [d1d6568a]
  [End of handover]
  """
