// Finds names that differ only in ways that a reader can't see.
import unicode

// Unicode doesn't call the blank Braille cell a space, but it looks like one.
pub fn is_space(c: Char) -> Bool { c.is_space() or c == '\u{2800}' }

pub fn is_visible(c: Char) -> Bool { not is_space(c) and not unicode.is_default_ignorable(c) }

pub fn first_pair(names: [Text]) -> (Text, Text)? {
  var seen = Map<Text, Text>()
  for name in names.sorted() {
    key = appearance(name)
    if seen.get(key) is some(earlier) { return (earlier, name) }
    seen[key] = name
  }

  none
}

// Drops what's invisible, and settles on one way to write each accent and each run of spaces.
fn appearance(name: Str) -> Text {
  shown = unicode.split_where(name, unicode.is_default_ignorable).join("")
  unicode.split_where(unicode.nfkc(shown), is_space).filter(word => not word.is_empty()).join(" ")
}

// Writes all but ASCII as in <U+200B>, so that a message can show how two names differ.
pub fn spelled_out(name: Str) -> Text {
  var spelled = ""
  for c in name.chars {
    spelled.add(if Int(c) < 128 { "{c}" } else { "<U+{Int(c).hex(4).upper_ascii()}>" })
  }

  spelled
}
