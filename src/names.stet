// The rules on names: what makes one, which two are too alike, and how they're printed. They all
// keep an order to open one feeder from reading as an order to open another.
import unicode

// A line break in a name could pass for a line of the rota.
pub type Name = Text
  where it.chars.any(c => is_visible(c)), "can't be blank",
    not it.chars.any(c => c.is_unsafe_to_print()), "can't have control characters"

// Unicode doesn't call the blank Braille cell a space, but it looks like one.
fn is_space(c: Char) -> Bool { c.is_space() or c == '\u{2800}' }

fn is_visible(c: Char) -> Bool { not is_space(c) and not unicode.is_default_ignorable(c) }

// The first two names that differ only in ways that a reader can't see.
pub fn first_lookalikes(names: [Text]) -> (Text, Text)? {
  var seen = Map<Text, Text>()
  for name in names.sorted() {
    key = appearance(name)
    if seen.get(key) is some(earlier) { return (earlier, name) }
    seen[key] = name
  }

  none
}

// Drops what's invisible, and settles on one way to write each accent and each run of spaces.
fn appearance(name: Str) -> Text {
  shown = unicode.split_where(name, unicode.is_default_ignorable).join("")
  unicode.split_where(unicode.nfkc(shown), is_space).filter(word => not word.is_empty()).join(" ")
}

// Writes all but ASCII as in <U+200B>, so that a message can show how two names differ.
pub fn spelled_out(name: Str) -> Text {
  var spelled = ""
  for c in name.chars {
    spelled.add(if Int(c) < 128 { "{c}" } else { "<U+{Int(c).hex(4).upper_ascii()}>" })
  }

  spelled
}

// Writes the names with commas between them.
pub fn listed(take names: List<Text>) -> Text {
  for edit name in names {
    if needs_quotes(name) { name = `"` + name.replace(`"`, `""`) + `"` }
  }

  names.join(", ")
}

// Without quotes, a feeder named "South, North" would read as an order to open South, which may
// feed a hospital. So would one named "South ", or one with a full-width comma.
fn needs_quotes(name: Str) -> Bool {
  unicode.nfkc(name).bytes.any(byte => byte is ',' | '"')
    or unicode.trim_where(name, is_space).size != name.size
}
