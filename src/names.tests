// The names that a reader finds in a list, if they can't tell a character from its compatibility
// form, and overlook quotes.
fn as_read(list: Str) -> List<Text> {
  plain = unicode.nfkc(list).replace("\u{2800}", " ").replace(`"`, "")
  plain.split(',').map(name => copy unicode.trim(name))
}

test "whatever character a name has, it isn't printed bare if it reads as the hospital's" {
  for code in 0..=0x10ffff {
    c = Char.of(u32(code)) else continue
    if unicode.category(c) is :unassigned | :private_use { continue }
    for name in ["South{c}", "{c}South", "North{c}South"] {
      if as_read(name).has("South") { expect listed([name]) != name }
    }
  }
}
