// When two of a new ship's tanks count as having the same name.
import unicode
import ./units { Name }

// The positions of the first name that repeats an earlier one, and of that one.
pub data Repeat { later: Size, earlier: Size }

pub fn first_repeat(names: [Name]) -> Repeat? {
  var seen = Map<Text, Size>()
  for later, name in names {
    key = key_of(name)
    if seen.get(key) is some(earlier) { return Repeat { later, earlier } }
    seen[key] = later
  }

  none
}

// Invisible characters go first, since one may split a run of spaces, or a letter from its accent.
fn key_of(name: Str) -> Text {
  var visible = ""
  for c in name.chars {
    if not unicode.is_default_ignorable(c) { visible.push_char(c) }
  }

  unicode.words(with_plain_i(unicode.name_key(visible))).join(" ")
}

const dot_above: Char = '\u{307}'

// Turkish pairs i with İ, and ı with I. In lower case, İ is an i with a dot among its accents.
fn with_plain_i(lower_case: Str) -> Text {
  var plain = "", letter: Char = ' '
  for c in unicode.nfd(lower_case).replace("ı", "i").chars {
    if unicode.category(c) is not :nonspacing_mark { letter = c }
    if not (letter == 'i' and c == dot_above) { plain.push_char(c) }
  }

  plain
}
