// When two titles, or two guests' names, are the same.
import ./prints { tidy, Title, title_key }

// ## Characters
//
// Every short text is tried, since the rules meet where marks, spaces and accents stand together.

fn texts_of(pieces: [Text], longest: Int) -> List<Text> {
  var all: List<Text> = [""], last: List<Text> = [""]
  for _ in 0..longest {
    last = last.flat_map(text => pieces.map(piece => text + piece))
    all += last
  }

  all
}

// The characters that Unicode gives this property.
fn having(property: Str) -> List<Text> {
  var found = List<Text>()
  for range in (unicode.property_ranges(property) else never).chunks(2) {
    for code in range[0]..=range[1] {
      if Char.of(code) is some(c) { found.push("{c}") }
    }
  }

  found
}

// The apostrophes, primes and ornaments that Unicode doesn't count as quotation marks.
const other_quotes = "´`\u{2b9}\u{2ba}\u{2bb}\u{2bc}\u{2bd}\u{2ca}\u{2cb}\u{2ee}\u{374}\u{55a}"
  + "\u{5f3}\u{5f4}\u{7f4}\u{7f5}\u{1fef}\u{1ffd}\u{2032}\u{2033}\u{2035}\u{2036}\u{275b}"
  + "\u{275c}\u{275d}\u{275e}\u{275f}\u{2760}\u{276e}\u{276f}\u{a78b}\u{a78c}\u{ff40}"
  + "\u{1f676}\u{1f677}\u{1f678}"

// Each list has the ways to type one thing.
fn styles() -> List<List<Text>> {
  [
    ["'"] + having("Quotation_Mark") + other_quotes.chars.list().map(c => "{c}"),
    ["-", "--", "\u{2d7}", "\u{2796}"] + having("Dash"),
    ["i", "I", "İ", "ı", "I\u{307}"],
    [" ", "\u{2800}"] + having("White_Space"),
    ["...", "…"],
  ]
}

const neighbors: List<Text> = ["", "a", "ı", " ", "\"", "–", ".", "\u{301}", "\u{323}"]

test "no style of quote, dash, i, space or dots makes another title, whatever is beside it" {
  for ways in styles() {
    for left in neighbors {
      for right in neighbors {
        for way in ways {
          expect key(left + way + right) == key(left + ways[0] + right)
        }
      }
    }
  }
}

// The rules for comparing titles in NOTES.md, for a text that has one style of each thing.
fn reduced(text: Str) -> Text {
  var shorter = Text(text.trim()).replace("  ", " ").replace("--", "-")
  for mark in ["'", "-", "."] {
    shorter = shorter.replace(" {mark}", mark).replace("{mark} ", mark)
  }

  if shorter == text { shorter } else { reduced(shorter) }
}

// Expects that texts which are the same by one measure are the same by the other.
fn expect_kept_together(texts: [Text], by: fn(Str) -> Text, and_by: fn(Str) -> Text) {
  var first = Map<Text, Text>()
  for text in texts {
    other = copy first.get_or_insert(by(text), text)
    expect and_by(text) == and_by(other)
  }
}

test "spaces beside a quote, a dash or a dot count for nothing, and all else makes another title" {
  texts = texts_of(["a", "í", "i", ",", " ", "'", "-", "."], 5)
  expect_kept_together(texts, text => reduced(text), text => key(text))
  expect_kept_together(texts, text => key(text), text => reduced(text))
}

test "no other character is taken for a quote, a dash, an i or a space" {
  listed = Set.of(styles().flat_map(ways => ways))
  plain = styles().map(ways => key("a{ways[0]}b"))
  for text in having("Assigned") {
    if text.size < 4 and not listed.has(text) { expect not plain.has(key("a{text}b")) }
  }
}

// A stricter way to compare, by which some titles were saved. If `key` told apart two that this
// doesn't, a saved winner could be entered again. So this stays as it is, whatever becomes of
// `key`.
fn earlier_key(text: Str) -> Text {
  var seen = text.replace("\u{200b}", "").words().list().join(" ")
  for (typed, plain) in [("’", "'"), ("“", "\""), ("—", "-"), ("…", "..."), ("--", "-")] {
    seen = seen.replace(typed, plain)
  }

  unicode.name_key(seen)
}

test "texts that were the same when they were saved are still the same" {
  marks = texts_of(["a", " ", "\u{200b}", "'", "’", "\"", "“", "-", "—", ".", "…"], 4)
  letters = texts_of(["i", "I", "İ", "ı", "í", "ị", "\u{307}", "\u{301}", "\u{323}", "\u{200b}"], 4)
  expect_kept_together(marks + letters, text => earlier_key(text), text => key(text))
}

// ## Whole titles
//
// A title is built from words, and then typed again in other ways that leave it the same title.

// Each word as it may be typed: in lower case, in capitals, and in some third way.
table Word | spellings: [Str; 3] {
  fog      | ["fog", "FOG", "fOg"]
  summer   | ["été", "ÉTÉ", "E\u{301}te\u{301}"]
  ete      | ["ete", "ETE", "Ete"]
  street   | ["straße", "STRASSE", "Strasse"]
  road     | ["οδος", "ΟΔΟΣ", "Οδος"]
  second   | ["ii", "II", "Ii"]
  two      | ["2", "2", "2"]
  question | ["?", "?", "?"]
  its      | ["its", "ITS", "Its"]
  it_is    | ["it's", "IT’S", "It\u{2bc}s"]
  single   | ["'a'", "‘A’", "‚a‘"]
  double   | ["\"a\"", "“A”", "„a“"]
  hyphen   | ["x-ray", "X\u{2010}RAY", "X\u{2011}ray"]
  dash     | ["-", "–", "—"]
  no_end   | ["so...", "SO…", "So…"]
  aside    | ["a--b", "A—B", "a-b"]
}

table Gap     | text: Str {
  space       | " "
  spaces      | "  "
  tab         | "\t"
  line_break  | "\r\n"
  no_break    | "\u{a0}"
  thin        | " \u{2009}"
  ideographic | "\u{3000}"
}

// These come along unseen when a title is pasted.
table Unseen       | text: Str {
  nothing          | ""
  zero_width_space | "\u{200b}"
  word_joiner      | "\u{2060}"
  byte_order_mark  | "\u{feff}"
  direction_mark   | "\u{200e}"
  soft_hyphen      | "\u{ad}"
  lost_picture     | "\u{fffc}"
  control          | "\u{1}"
  delete           | "\u{7f}"
  high_control     | "\u{9d}"
}

type Spelling = Int where 0 <= it <= 2
data Typed { word: Word, spelling: Spelling, unseen: Unseen, gap: Gap }
type Typing = List<Typed> where 1 <= it.size <= 6

fn typed_out(typing: Typing) -> Title {
  parts = typing.map(it => "{it.unseen.text}{it.gap.text}{it.word.spellings[it.spelling]}")
  Title.of(parts.join("") + typing[0].unseen.text) else panic("six words fit in a title")
}

test "case, spacing, smart punctuation and unseen characters don't make another print" (
  typing: Typing,
) {
  plain = Title.of(typing.map(it => it.word.spellings[0]).join(" ")) else never
  expect title_key(typed_out(typing)) == title_key(plain)
  expect title_key(tidy(typed_out(typing))) == title_key(plain)
}

// Single and double quotes are one mark, and so is a row of dashes.
fn words_in(typing: Typing) -> List<Word> {
  var words = List<Word>()
  for it in typing {
    if it.word is :dash and words.last() == :dash { continue }
    words.push(if it.word is :double { :single } else { it.word })
  }

  words
}

test "titles are the same print only if they have the same words" (one: Typing, other: Typing) {
  expect (title_key(typed_out(one)) == title_key(typed_out(other)))
    == (words_in(one) == words_in(other))
}

test "a title that was pasted with a zero-width space is the same print" {
  expect title_key(each("Heron\u{200b}", "\u{200b}Heron", "He\u{200b}ron")) == title_key("Heron")
}

expect title_key("ÉTÉ  à\u{a0}Paris ") == title_key("été à paris")
expect title_key("Heron") != title_key("Heron II")

test "a title is the same print once it has been tidied" (title: Title) {
  expect title_key(tidy(title)) == title_key(title)
}

expect title_key("\u{feff} \u{feff}Heron") == title_key("Heron")
