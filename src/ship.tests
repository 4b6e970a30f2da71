import ./samples { heron_json }

// Why the sample ship is refused once `part` of it is replaced.
fn refusal(part: Str, replacement: Str) -> Text {
  _ = json.decode<Ship>(heron_json.replace(part, replacement)) catch e { return "{e}" }
  "accepted"
}

test "tables that can't be right are refused" {
  expect refusal(`"draft": 8`, `"draft": 5`).contains("drafts and displacements that rise")
  expect refusal("35750", "21500").contains("drafts and displacements that rise")
  expect refusal(`"level": 10`, `"level": 2`).contains("levels that rise")
  expect refusal("11000", "2999").contains("volumes that don't fall")
  expect refusal(`"level": 0,`, `"level": 0.1,`).contains("starting at level 0")
  expect refusal("Fuel", "Ballast").contains("a different name for each tank")
  expect refusal("Fuel", `Fu\nel`).contains("one line")
  expect refusal(`"aft": -8`, `"aft": -45.0001`).contains("within a quarter")
  expect refusal(`"lcf": -6`, `"lcf": 96`).contains("each lcf")
  expect refusal("1.025", "1025").contains("table_density")
}

test "a full tank's volume may stay the same" { expect refusal("11000", "3000") == "accepted" }

fn is_taken_with_names(first: Str, second: Str) -> Bool {
  sent = heron_json.replace(`"Ballast"`, json.quote(first)).replace(`"Fuel"`, json.quote(second))
  _ = json.decode<NewShip>(sent) catch e {
    expect "{e}".contains("a different name for each tank")
    return false
  }

  true
}

// What a reader sees, and the ways to type it, with a slash between them.
table Glyph   | spellings: Str {
  i           | "i/I/\u{131}/\u{130}/I\u{307}/i\u{307}/I\u{200d}\u{307}"
  i_acute     | "\u{ed}/\u{cd}/i\u{301}/\u{131}\u{301}/\u{130}\u{301}"
  i_dot_below | "\u{1ecb}/\u{1eca}/\u{131}\u{323}/\u{130}\u{323}"
  s           | "s/S"
  s_cedilla   | "\u{15f}/\u{15e}/s\u{327}/S\u{34f}\u{327}"
  z           | "z/Z"
  z_dot       | "\u{17c}/\u{17b}/z\u{307}"
  cyrillic_i  | "\u{456}/\u{406}"
  space       | " /  /\u{a0}/\u{2009}/\u{202f} /\u{3000}"
}

const invisibles: [Str] = [
  "",
  "\u{200b}",
  "\u{feff}",
  "\u{ad}",
  "\u{fe0f}",
  "\u{3164}",
  "\u{e0041}",
]

data Typing { spelling: u8, invisible: u8 }
type Glyphs = List<(Glyph, Typing)> where it.size <= 8

// The word joiners let a name begin or end with a space.
fn typed(glyphs: [(Glyph, Typing)]) -> Text {
  parts = glyphs.map(((glyph, typing)) => {
    ways = glyph.spellings.split('/').list()
    "{ways[typing.spelling % ways.size]}{invisibles[typing.invisible % invisibles.size]}"
  })

  "\u{2060}{parts.join("")}\u{2060}"
}

fn words_seen(glyphs: [(Glyph, Typing)]) -> Text {
  letters = glyphs.map(((glyph, _)) => if glyph is :space { " " } else { "<{glyph.name}>" })
  letters.join("").words().list().join(" ")
}

test "a name is refused beside itself, however it's typed" (glyphs: Glyphs, other_way: Typing) {
  expect not is_taken_with_names(typed(glyphs), typed(glyphs.map(it => (it.0, other_way))))
}

test "with one glyph changed, it's taken exactly if it reads differently" (
  start: Glyphs,
  end: Glyphs,
  one: (Glyph, Typing),
  other: (Glyph, Typing),
) {
  (first, second) = (start + [one] + end, start + [other] + end)
  expect is_taken_with_names(typed(first), typed(second))
    == (words_seen(first) != words_seen(second))
}
