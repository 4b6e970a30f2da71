// When two tanks count as having one name, both as a ship is read and through the server.
import json
import server/scenarios
import ./main { with_server }
import ./samples { barge_with_names, heron_json }
import ./scenes/ships { load }
import ./scenes/team { log_in }
import ./ship { NewShip }

// What a reader sees, and the ways to type it, with a slash between them.
table Glyph   | spellings: Str {
  e           | "e/E"
  e_acute     | "\u{e9}/\u{c9}/e\u{301}"
  i           | "i/I/\u{131}/\u{130}/I\u{307}/i\u{307}/I\u{200d}\u{307}"
  i_acute     | "\u{ed}/\u{cd}/i\u{301}/\u{131}\u{301}/\u{130}\u{301}"
  i_dot_below | "\u{1ecb}/\u{1eca}/\u{131}\u{323}/\u{130}\u{323}"
  s           | "s/S"
  s_cedilla   | "\u{15f}/\u{15e}/s\u{327}/S\u{34f}\u{327}"
  z           | "z/Z"
  z_dot       | "\u{17c}/\u{17b}/z\u{307}"
  cyrillic_i  | "\u{456}/\u{406}"
  cyrillic_be | "\u{431}/\u{411}"
  space       | " /  /\u{a0}/\u{2009}/\u{202f} /\u{3000}"
}

fn Glyph.ways(self) -> List<Str> { @spellings.split('/').list() }

const invisibles: [Str] = [
  "",
  "\u{200b}",
  "\u{feff}",
  "\u{ad}",
  "\u{fe0f}",
  "\u{3164}",
  "\u{e0041}",
]

data Typing { spelling: u8, invisible: u8 }
type Glyphs = List<(Glyph, Typing)> where it.size <= 8

// The word joiners let a name begin or end with a space.
fn typed(glyphs: [(Glyph, Typing)]) -> Text {
  parts = glyphs.map(((glyph, typing)) => {
    ways = glyph.ways()
    "{ways[typing.spelling % ways.size]}{invisibles[typing.invisible % invisibles.size]}"
  })

  "\u{2060}{parts.join("")}\u{2060}"
}

fn words_seen(glyphs: [(Glyph, Typing)]) -> Text {
  letters = glyphs.map(((glyph, _)) => if glyph is :space { " " } else { "<{glyph.name}>" })
  letters.join("").words().list().join(" ")
}

fn is_taken_with_names(first: Str, second: Str) -> Bool {
  sent = heron_json.replace(`"Ballast"`, json.quote(first)).replace(`"Fuel"`, json.quote(second))
  _ = json.decode<NewShip>(sent) catch e {
    expect "{e}".contains("a different name for each tank")
    return false
  }

  true
}

test "a name is refused beside itself, however it's typed" (glyphs: Glyphs, other_way: Typing) {
  expect not is_taken_with_names(typed(glyphs), typed(glyphs.map(it => (it.0, other_way))))
}

test "with one glyph changed, it's taken exactly if it reads differently" (
  start: Glyphs,
  end: Glyphs,
  one: (Glyph, Typing),
  other: (Glyph, Typing),
) {
  (first, second) = (start + [one] + end, start + [other] + end)
  expect is_taken_with_names(typed(first), typed(second))
    == (words_seen(first) != words_seen(second))
}

test "two tanks are refused exactly when they have one name, however it's typed" with scenarios {
  with_server(() => {
    clerk = log_in("clerk")
    names = Glyph.all.flat_map(glyph => glyph.ways().map(way => (glyph, "No{way}1")))
    for (first_glyph, first) in names {
      for (second_glyph, second) in names {
        is_taken = load(clerk, barge_with_names([first, second])) == "taken"
        expect is_taken == (first_glyph != second_glyph)
      }
    }
  })
}

test "a tank that's listed twice is refused, by the first name that repeats another"
    with scenarios {
  with_server(() => {
    clerk = log_in("clerk")
    for (first, second) in [
      ("Baş pik", "BAŞ PİK"),
      ("Kıç pik", "KIÇ PİK"),
      ("Бак", "бак"),
      ("Café", "CAFE\u{301}"),
      ("Fore peak", "Fore\u{a0}peak"),
      ("Fore peak", "Fore  peak"),
      ("Forepeak", "Forepeak\u{200b}"),
      ("Forepeak", "\u{feff}Forepeak"),
      ("Forepeak", "Fore\u{ad}peak"),
      ("Forepeak", "Forepeak\u{a0}"),
      ("Forepeak", "Forepeak"),
    ] {
      expect load(clerk, barge_with_names([first, second]))
        .ends_with("tank 2, {second}, repeats tank 1")
    }

    expect load(clerk, barge_with_names(["Aftpeak", "Fuel", "Slops", "FUEL", "Aftpeak"]))
      == "needs a different name for each tank, and tank 4, FUEL, repeats tank 2"
    for (first, second) in [("Baş pik", "Bas pik"), ("WB 1 1", "WB 11"), ("WB 1 P", "WB 1 S")] {
      expect load(clerk, barge_with_names([first, second])) == "taken"
    }
  })
}

test "a tank can't be listed twice, with a no-break space after one of its names" with scenarios {
  with_server(() => {
    twice = heron_json.replace("Fuel", "Ballast\u{a0}")
    reply = log_in("clerk").post("/ships", twice)
    expect reply.status() == 400 and reply.contains("no spaces around them")
  })
}
