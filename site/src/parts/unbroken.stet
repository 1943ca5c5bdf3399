// Text whose lines don't break between a number and what it counts, as in "55 m" or "3 anchors".
pub view Unbroken(text: Str) {
  <span>
    for at, phrase in phrases(text) key at {
      if at > 0 { " " }
      if phrase.has(' ') { <span class="phrase">{phrase}</span> } else { {phrase} }
    }
  </span>
}

fn phrases(text: Str) -> List<Text> {
  var found = List<Text>(), follows_number = false
  for word in text.split(' ') {
    if follows_number { found[found.size - 1].add(" {word}") } else { found.push(word) }
    follows_number = (word.strip_prefix("(") else word).to_float() is not none
  }

  found
}

expect phrases("with Blue 55.5 m, 3 anchors") == ["with", "Blue", "55.5 m,", "3 anchors"]
expect phrases("P1 Entrance (28 m)") == ["P1", "Entrance", "(28 m)"]
