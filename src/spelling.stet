// When two things that people have typed are the same words.
import unicode

// Two texts are spelled alike if they have the same key. It ignores case and spacing, leaves out
// characters that can't be seen, which pasted text may bring along, and undoes a keyboard's smart
// punctuation.
pub fn key(text: Str) -> Text {
  seen = single_spaced(text.chars.list().filter(c => not is_unseen(c)))
  unicode.name_key(seen.chars.list().map(c => plainly_typed(c)).join("").replace("--", "-"))
}

// U+FFFC is left where a picture or a dictation was.
fn is_unseen(c: Char) -> Bool {
  is_control = unicode.category(c) is :control and not c.is_space()
  is_control or unicode.is_default_ignorable(c) or c == '\u{fffc}'
}

fn plainly_typed(c: Char) -> Text {
  match c {
    '‘' | '’' | '‚' | '\u{2bc}' => "'"
    '“' | '”' | '„' => "\""
    '\u{2010}'..='\u{2015}' => "-"  // hyphens and dashes
    '…' => "..."
    else => "{c}"
  }
}

pub fn single_spaced(chars: [Char]) -> Text {
  spaced = chars.map(c => if c.is_space() { " " } else { "{c}" }).join("")
  unicode.trim(spaced).words().list().join(" ")
}
