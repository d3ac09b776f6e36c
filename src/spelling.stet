// Which spellings count as one serial number, or as one school.
import unicode

// Two names have the same key if they differ only in case, in how accents and spaces were typed, or
// in characters that can't be seen, which scanners and spreadsheets add.
pub fn key(name: Str) -> Text {
  var kept = ""
  for char in name.chars {
    if char.is_space() or is_visible(char) { kept.push_char(char) }
  }

  unicode.name_key(unicode.words(kept).join(" "))
}

pub fn is_blank(name: Str) -> Bool { not name.chars.any(is_visible) }

fn is_visible(char: Char) -> Bool {
  not (char.is_space() or unicode.is_default_ignorable(char) or unicode.category(char) is :control)
}
