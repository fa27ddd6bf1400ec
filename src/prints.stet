// A print, its tries and its titles. The type has no room for a third showing, or for a second
// after a win, so neither can be saved.
import ../share/awards { Mark }
import ./promotion { Showing }
import ./spelling

pub type Title = Text
  where not it.is_blank() and it.char_count() <= 80, "Enter a title of up to 80 characters."

// What the judge has to say to a print's maker.
pub type Remark = Text where it.char_count() <= 500, "Keep the remark to 500 characters."

// A print's place in a meeting that hasn't closed. Closing turns it into a Showing.
pub data Entry { meeting_id: Text, mark: Mark? = none, remark: Remark = "" }

// `old_titles` are those that it has had since it was first shown. They still mean this print, or a
// winner could be corrected out of the way and entered again.
pub data Print {
  maker_id: Text,
  title: Title,
  showings: List<Showing> = [],
  entry: Entry? = none,
  old_titles: List<Title> = [],
}
  where (showings.size < 2 or (showings.size == 2 and showings[0].award is :nothing))
    and (entry is none or has_a_try_left(showings))

pub fn has_a_try_left(showings: [Showing]) -> Bool {
  claim result == (showings.size < 2 and every it in showings { it.award is not :gold | :silver })

  match showings {
    [] => true
    [first] => first.award is :nothing
    else => false
  }
}

// These are the harms that the type is meant to rule out.
pub proof fn no_print_is_used_again(print: Print) {
  claim print.showings.size + (if print.entry is none { 0 } else { 1 }) <= 2
  claim every i, showing in print.showings {
    if showing.award.points > 0 { i == print.showings.size - 1 and print.entry is none }
  }
}

pub fn Print.is_entered_in(self, meeting_id: Str) -> Bool {
  @entry is some(entry) and entry.meeting_id == meeting_id
}

pub fn Print.without_remarks(self) -> Print {
  Print { ..self, showings: @showings.map(showing => Showing { ..showing, remark: "" }) }
}

// ## Titles

// Trims a title, and leaves one space between its words.
pub fn tidy(title: Title) -> Title {
  Title.of(spelling.single_spaced(title.chars.list())) else panic("only spaces were removed")
}

expect tidy(" Low \t tide\u{a0}") == "Low tide"

// Two of a maker's titles are the same print if they have the same key.
pub fn title_key(title: Title) -> Text { spelling.key(title) }

// One that was never shown keeps no old title, since it could as well be withdrawn without a trace.
pub fn Print.retitled(self, title: Title) -> Print {
  if title == @title or @showings.is_empty() { return Print { ..self, title } }
  Print { ..self, title, old_titles: @old_titles + [@title] }
}

pub fn Print.title_keys(self) -> Set<Text> {
  claim @has_keys(result)

  var keys = Set.of(@old_titles.map(it => title_key(it)))
  _ = keys.add(title_key(@title))
  keys
}

// Whether its title has this key, or one of its old titles has.
pub spec fn Print.goes_by(self, key: Str) -> Bool {
  title_key(@title) == key or any it in @old_titles { title_key(it) == key }
}

pub spec fn Print.has_keys(self, keys: Set<Text>) -> Bool {
  every key: Text { keys.has(key) == @goes_by(key) }
}

pub spec fn Print.is_titled(self, maker_id: Str, title: Title) -> Bool {
  @maker_id == maker_id and @goes_by(title_key(title))
}

// ## Namesakes
//
// Two prints of one maker's are namesakes if they go by the same key, now or in an old title. No
// change can give a print a namesake. But `title_key` has come to ignore more differences, so
// titles that were two when they were saved may be one today. Then:
// - Both prints load and keep their results and entries, so titles can have no unique index.
// - Neither is entered again. Each has had a try or is having one, which makes the picture's two.
// - Either can be corrected, even to the title that they share. That gives neither a try.

// The titles that their maker may try again, given all of that maker's prints. A print has no try
// if it has a namesake, or while nothing of its title can be seen.
pub fn titles_to_try_again(own: [Print]) -> Set<Text> {
  claim every title: Text {
    result.has(title) == any print in own { print.title == title and print.may_try_again(own) }
  }

  // Keys are slow to work out, so a title's is only done again if one of the print's is blank.
  keys = own.map(print => print.title_keys())
  uses = title_uses(own, keys)
  var titles = Set<Text>()
  for i, print in own {
    invariant every title: Text {
      titles.has(title) == any it in own[..i] { it.title == title and it.may_try_again(own) }
    }

    may_try = print.entry is none
      and has_a_try_left(print.showings)
      and (not keys[i].has("") or title_key(print.title) != "")
      and print.has_no_namesake_in(keys[i], uses)
    prove may_try == print.may_try_again(own) by { unfold print.may_try_again(own) }
    if may_try { _ = titles.add(print.title) }
  }

  titles
}

pub spec fn Print.may_try_again(self, own: [Print]) -> Bool {
  opaque

  @entry is none and has_a_try_left(@showings) and title_key(@title) != "" and every key: Text {
    if @goes_by(key) { own.count(it => it.goes_by(key)) == 1 }
  }
}

// How many of these prints go by each key.
pub fn title_uses(own: [Print], own_keys: [Set<Text>]) -> Map<Text, Int> {
  proved require own_keys.size == own.size and every i, it in own { it.has_keys(own_keys[i]) }
  claim every key: Text { (result.get(key) else 0) == own.count(it => it.goes_by(key)) }

  var uses = Map<Text, Int>()
  for done, keys in own_keys {
    invariant every key: Text {
      (uses.get(key) else 0) == own[..done].count(it => it.goes_by(key))
    }

    for key in keys {
      invariant every other: Text {
        is_counted = keys.has(other) and not _rest.has(other)
        (uses.get(other) else 0)
          == own[..done].count(it => it.goes_by(other)) + (if is_counted { 1 } else { 0 })
      }

      uses.get_or_insert(key, 0) += 1
    }
  }

  uses
}

// `uses` is the `title_uses` of all of its maker's prints, this one among them.
pub fn Print.has_no_namesake_in(self, keys: Set<Text>, uses: Map<Text, Int>) -> Bool {
  proved require @has_keys(keys)
  claim result == every key: Text {
    if @goes_by(key) { uses.get(key) == 1 }
  }

  keys.keys().all(key => uses.get(key) == 1)
}
