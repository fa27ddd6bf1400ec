// A title is built from words, and then typed again in other ways that leave it the same title.

// Each word as it may be typed: in lower case, in capitals, and in some third way.
table Word | spellings: [Str; 3] {
  fog      | ["fog", "FOG", "fOg"]
  summer   | ["été", "ÉTÉ", "E\u{301}te\u{301}"]
  ete      | ["ete", "ETE", "Ete"]
  street   | ["straße", "STRASSE", "Strasse"]
  road     | ["οδος", "ΟΔΟΣ", "Οδος"]
  second   | ["ii", "II", "Ii"]
  two      | ["2", "2", "2"]
  question | ["?", "?", "?"]
  its      | ["its", "ITS", "Its"]
  it_is    | ["it's", "IT’S", "It\u{2bc}s"]
  single   | ["'a'", "‘A’", "‚a‘"]
  double   | ["\"a\"", "“A”", "„a“"]
  hyphen   | ["x-ray", "X\u{2010}RAY", "X\u{2011}ray"]
  dash     | ["-", "–", "—"]
  no_end   | ["so...", "SO…", "So…"]
  aside    | ["a--b", "A—B", "a-b"]
}

table Gap     | text: Str {
  space       | " "
  spaces      | "  "
  tab         | "\t"
  line_break  | "\r\n"
  no_break    | "\u{a0}"
  thin        | " \u{2009}"
  ideographic | "\u{3000}"
}

// These come along unseen when a title is pasted.
table Unseen       | text: Str {
  nothing          | ""
  zero_width_space | "\u{200b}"
  word_joiner      | "\u{2060}"
  byte_order_mark  | "\u{feff}"
  direction_mark   | "\u{200e}"
  soft_hyphen      | "\u{ad}"
  lost_picture     | "\u{fffc}"
  control          | "\u{1}"
  delete           | "\u{7f}"
  high_control     | "\u{9d}"
}

type Spelling = Int where 0 <= it <= 2
data Typed { word: Word, spelling: Spelling, unseen: Unseen, gap: Gap }
type Typing = List<Typed> where 1 <= it.size <= 6

fn typed_out(typing: Typing) -> Title {
  parts = typing.map(it => "{it.unseen.text}{it.gap.text}{it.word.spellings[it.spelling]}")
  Title.of(parts.join("") + typing[0].unseen.text) else panic("six words fit in a title")
}

test "case, spacing, smart punctuation and unseen characters don't make another print" (
  typing: Typing,
) {
  plain = Title.of(typing.map(it => it.word.spellings[0]).join(" ")) else never
  expect title_key(typed_out(typing)) == title_key(plain)
  expect title_key(tidy(typed_out(typing))) == title_key(plain)
}

// Single and double quotes are one mark, and so is a row of dashes.
fn words_in(typing: Typing) -> List<Word> {
  var words = List<Word>()
  for it in typing {
    if it.word is :dash and words.last() == :dash { continue }
    words.push(if it.word is :double { :single } else { it.word })
  }

  words
}

test "titles are the same print only if they have the same words" (one: Typing, other: Typing) {
  expect (title_key(typed_out(one)) == title_key(typed_out(other)))
    == (words_in(one) == words_in(other))
}

test "a title that was pasted with a zero-width space is the same print" {
  expect title_key(each("Heron\u{200b}", "\u{200b}Heron", "He\u{200b}ron")) == title_key("Heron")
}
