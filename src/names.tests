fn chars_below(limit: Int) -> List<Char> {
  List.filled_by(limit, code => u32(code)).filter_map(code => Char.of(code))
}

// No script beyond U+1FFFF has capitals.
test "every letter is the same source in capitals, in lower case and with its accents apart" {
  for c in chars_below(0x20000) {
    letter = "{c}"
    for other in [unicode.upper(letter), unicode.lower(letter), unicode.nfd(letter)] {
      if other != letter {
        expect (c, source_key("a{other}")) == (c, source_key("a{letter}"))
      }
    }
  }
}

// Each row has ways to type one letter, and no two rows have the same letter.
const letters: List<List<Text>> = [
  ["i", "I", "ı", "İ", "I\u{307}", "i\u{307}", "I\u{200b}\u{307}"],
  ["í", "Í", "i\u{301}", "ı\u{301}", "İ\u{301}"],
  ["ị", "Ị", "ı\u{323}", "İ\u{323}", "I\u{323}\u{307}"],
  ["í\u{307}", "I\u{301}\u{307}"],
  ["z", "Z"],
  ["ż", "Ż", "Z\u{307}"],
  ["ş", "Ş", "S\u{327}"],
  ["ß", "SS", "ẞ"],
  ["σ", "ς", "Σ"],
  ["'"],
  ["’"],
]

fn spelling(rows: [u8], ways: [u8]) -> Text {
  var text = ""
  for at, row in rows {
    choices = letters[Int(row) % letters.size]
    text.add(choices[Int(ways.get(at) else 0) % choices.size])
  }

  text
}

test "a source is the same however its letters are typed" (rows: List<u8>, ways: List<u8>) {
  expect source_key(spelling(rows, ways)) == source_key(spelling(rows, []))
}

test "two sources that differ in one letter are the same exactly if it's the same letter" {
  typed = List.filled_by(letters.size, row => letters[row].map(way => (row, way))).join([])
  for before in ["", "i", "z"] {
    for (row, one) in typed {
      for (other_row, other) in typed {
        is_same = source_key("{before}{one}i") == source_key("{before}{other}i")
        expect (one, other, is_same) == (one, other, row == other_row)
      }
    }
  }
}
