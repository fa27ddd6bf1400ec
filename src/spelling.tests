// Every short text is tried, since the rules meet where marks, spaces and accents stand together.

fn texts_of(pieces: [Text], longest: Int) -> List<Text> {
  var all: List<Text> = [""], last: List<Text> = [""]
  for _ in 0..longest {
    last = last.flat_map(text => pieces.map(piece => text + piece))
    all += last
  }

  all
}

// The characters that Unicode gives this property.
fn having(property: Str) -> List<Text> {
  var found = List<Text>()
  for range in (unicode.property_ranges(property) else never).chunks(2) {
    for code in range[0]..=range[1] {
      if Char.of(code) is some(c) { found.push("{c}") }
    }
  }

  found
}

// The apostrophes, primes and ornaments that Unicode doesn't count as quotation marks.
const other_quotes = "´`\u{2b9}\u{2ba}\u{2bb}\u{2bc}\u{2bd}\u{2ca}\u{2cb}\u{2ee}\u{374}\u{55a}"
  + "\u{5f3}\u{5f4}\u{7f4}\u{7f5}\u{1fef}\u{1ffd}\u{2032}\u{2033}\u{2035}\u{2036}\u{275b}"
  + "\u{275c}\u{275d}\u{275e}\u{275f}\u{2760}\u{276e}\u{276f}\u{a78b}\u{a78c}\u{ff40}"
  + "\u{1f676}\u{1f677}\u{1f678}"

// Each list has the ways to type one thing.
fn styles() -> List<List<Text>> {
  [
    ["'"] + having("Quotation_Mark") + other_quotes.chars.list().map(c => "{c}"),
    ["-", "--", "\u{2d7}", "\u{2796}"] + having("Dash"),
    ["i", "I", "İ", "ı", "I\u{307}"],
    [" ", "\u{2800}"] + having("White_Space"),
    ["...", "…"],
  ]
}

const neighbors: List<Text> = ["", "a", "ı", " ", "\"", "–", ".", "\u{301}", "\u{323}"]

test "no style of quote, dash, i, space or dots makes another title, whatever is beside it" {
  for ways in styles() {
    for left in neighbors {
      for right in neighbors {
        for way in ways {
          expect key(left + way + right) == key(left + ways[0] + right)
        }
      }
    }
  }
}

// The ticket's rules, for a text that has one style of each thing.
fn reduced(text: Str) -> Text {
  var shorter = Text(text.trim()).replace("  ", " ").replace("--", "-")
  for mark in ["'", "-", "."] {
    shorter = shorter.replace(" {mark}", mark).replace("{mark} ", mark)
  }

  if shorter == text { shorter } else { reduced(shorter) }
}

// Expects that texts which are the same by one measure are the same by the other.
fn expect_kept_together(texts: [Text], by: fn(Str) -> Text, and_by: fn(Str) -> Text) {
  var first = Map<Text, Text>()
  for text in texts {
    other = copy first.get_or_insert(by(text), text)
    expect and_by(text) == and_by(other)
  }
}

test "spaces beside a quote, a dash or a dot count for nothing, and all else makes another title" {
  texts = texts_of(["a", "í", "i", ",", " ", "'", "-", "."], 5)
  expect_kept_together(texts, text => reduced(text), text => key(text))
  expect_kept_together(texts, text => key(text), text => reduced(text))
}

test "no other character is taken for a quote, a dash, an i or a space" {
  listed = Set.of(styles().flat_map(ways => ways))
  plain = styles().map(ways => key("a{ways[0]}b"))
  for text in having("Assigned") {
    if text.size < 4 and not listed.has(text) { expect not plain.has(key("a{text}b")) }
  }
}

// How the last release compared texts. It stays as it is, whatever becomes of `key`.
fn earlier_key(text: Str) -> Text {
  var seen = text.replace("\u{200b}", "").words().list().join(" ")
  for (typed, plain) in [("’", "'"), ("“", "\""), ("—", "-"), ("…", "..."), ("--", "-")] {
    seen = seen.replace(typed, plain)
  }

  unicode.name_key(seen)
}

test "what was the same in the last release is still the same" {
  marks = texts_of(["a", " ", "\u{200b}", "'", "’", "\"", "“", "-", "—", ".", "…"], 4)
  letters = texts_of(["i", "I", "İ", "ı", "í", "ị", "\u{307}", "\u{301}", "\u{323}", "\u{200b}"], 4)
  expect_kept_together(marks + letters, text => earlier_key(text), text => key(text))
}
