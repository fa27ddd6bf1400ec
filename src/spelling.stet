// When two things that people have typed are the same words.
import unicode

// Two texts are spelled alike if they have the same key. It ignores case and spacing, leaves out
// characters that can't be seen, which pasted text may bring along, and has one mark for all quotes
// and one for any row of dashes.
pub fn key(text: Str) -> Text {
  var spelled = "", last = ' ', has_gap = false
  for c in plain_chars(text) {
    if c == ' ' {
      has_gap = true
    } else if c != '-' or last != '-' {
      if has_gap and not needs_no_gap(last) and not needs_no_gap(c) { spelled.push(' ') }
      spelled.push_char(c)
      (last, has_gap) = (c, false)
    }
  }

  spelled
}

fn needs_no_gap(c: Char) -> Bool { c is ' ' | '\'' | '-' | '.' }

// What can be seen of a text, in lower case, with each accent after its letter.
fn plain_chars(text: Str) -> List<Char> {
  var seen = ""
  for c in text.replace("…", "...").chars {
    if not is_unseen(c) { seen.push_char(c) }
  }

  var chars = List<Char>(), letter = ' '
  for typed in unicode.nfd(unicode.name_key(seen)).chars {
    c = plainly_typed(typed)
    if unicode.mark_category(c) is none { letter = c }

    // İ has become an i with a second dot.
    if letter != 'i' or c != '\u{307}' { chars.push(c) }
  }

  chars
}

// U+FFFC is left where a picture or a dictation was.
fn is_unseen(c: Char) -> Bool {
  is_control = unicode.category(c) is :control and not c.is_space()
  is_control or unicode.is_default_ignorable(c) or c == '\u{fffc}'
}

fn plainly_typed(c: Char) -> Char {
  if c.is_space() or c == '\u{2800}' { return ' ' }  // That's an empty cell of braille.
  if c == 'ı' { return 'i' }
  if is_quote(c) { return '\'' }
  if is_dash(c) { '-' } else { c }
}

// A quotation mark, an apostrophe, or an accent or a prime that may be typed for one.
fn is_quote(c: Char) -> Bool {
  is_usual =
    c is '\'' | '"' | '`' | '´' | '«' | '»' | '‹' | '›' | '\u{2018}'..='\u{201f}' | '\u{2e42}'
  is_prime = c is '\u{2032}' | '\u{2033}' | '\u{2035}' | '\u{2036}'
  is_letter =
    c is '\u{2b9}'..='\u{2bd}' | '\u{2ca}' | '\u{2cb}' | '\u{2ee}' | '\u{a78b}' | '\u{a78c}'
  is_ornament = c is '\u{275b}'..='\u{2760}' | '\u{276e}' | '\u{276f}' | '\u{1f676}'..='\u{1f678}'
  is_east_asian = c is '\u{300c}'..='\u{300f}' | '\u{301d}'..='\u{301f}' | '\u{fe41}'..='\u{fe44}'
  is_resized = c is '\u{ff02}' | '\u{ff07}' | '\u{ff40}' | '\u{ff62}' | '\u{ff63}'
  is_other_script = c is '\u{55a}' | '\u{5f3}' | '\u{5f4}' | '\u{7f4}' | '\u{7f5}'
  is_usual or is_prime or is_letter or is_ornament or is_east_asian or is_resized or is_other_script
}

fn is_dash(c: Char) -> Bool {
  is_minus = c is '\u{2212}' | '\u{2d7}' | '\u{207b}' | '\u{208b}' | '\u{2796}'
  is_swung_dash = c == '\u{2053}'
  is_minus or is_swung_dash or unicode.category(c) is :dash_punctuation
}

pub fn single_spaced(chars: [Char]) -> Text {
  spaced = chars.map(c => if c.is_space() { " " } else { "{c}" }).join("")
  unicode.trim(spaced).words().list().join(" ")
}
