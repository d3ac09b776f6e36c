// Which spellings count as one serial number, or as one school.
import unicode

// Two names have the same key if they differ only in case, in spaces, in the kind of dash, in
// width, in the dot of an i, in how accents were typed, or in characters that can't be seen, which
// scanners and spreadsheets add.
pub fn key(name: Str) -> Text {
  var kept = ""
  for char in name.chars {
    if is_visible(char) { kept.push_char(ordinary(char)) }
  }

  folded = unicode.name_key(kept)
  if folded.is_ascii() { folded } else { without_dots_on_i(folded) }
}

pub fn is_blank(name: Str) -> Bool { not name.chars.any(is_visible) }

fn is_visible(char: Char) -> Bool {
  not (char.is_space() or unicode.is_default_ignorable(char) or unicode.category(char) is :control)
}

// NFKC would change more than width, and make one machine of "A²" and "A2".
fn ordinary(char: Char) -> Char {
  match char {
    '！'..='～' => Char(u8(Int(char) - Int('！') + Int('!')))
    '｟' => '⦅'
    '｠' => '⦆'
    '￠' => '¢'
    '￡' => '£'
    '￢' => '¬'
    '￣' => '¯'
    '￤' => '¦'
    '￥' => '¥'
    '￦' => '₩'
    'ı' => 'i'
    '\u{2212}' => '-'  // The minus sign.
    else => if unicode.category(char) is :dash_punctuation { '-' } else { char }
  }
}

// In lower case, İ is an i with a dot among its accents.
fn without_dots_on_i(folded: Str) -> Text {
  var kept = "", is_on_i = false
  for char in unicode.nfd(folded).chars {
    if unicode.category(char) is not :nonspacing_mark { is_on_i = char == 'i' }
    if not (is_on_i and char == '\u{307}') { kept.push_char(char) }
  }

  kept
}
