import ./examples { Edit, ledger_with, small_font }
import ./shaping { shape }
import ./spacing { Spacing }

fn lines_of(spacing: Spacing, characters: [Char], line_width: Int) -> List<Line> {
  break_lines(characters, shape(spacing, characters), Measure { line_width, missing_width: 500 })
}

// The lines with | between them, and ! after each that overflows.
fn broken(text: Str, line_width: Int, changes: [(Str, Str)] = []) -> Text {
  characters = text.char_list()
  lines_of(ledger_with(changes), characters, line_width)
    .map(line => {
      letters = characters[line.start..line.end].map(it => "{it}").join("")
      if line.overflows { letters + "!" } else { letters }
    })
    .join("|")
}

test "a line that fits exactly isn't broken, and spaces at its end take no room" {
  expect broken("oo oo   oo", 2250) == "oo oo   |oo"
  expect broken("oo oo   oo", 2249) == "oo |oo   |oo"
}

test "kerning and ligatures count" {
  expect broken("AV fi", 1890) == "AV fi"
  expect broken("AV fi", 1889) == "AV |fi"
}

test "kerning with a space counts inside a line, but not at its ends" {
  kerned = [(`"Á":{"W":0}`, `" ":{"o":-100},"o":{" ":-10}`)]
  expect broken("o o", 1140, kerned) == "o o"
  expect broken("o o", 1139, kerned) == "o |o"
  expect broken("o o", 499, kerned) == "o !|o!"
}

test "a line may end after a hyphen inside a word" {
  expect broken("oo-oo", 1300) == "oo-|oo"
  expect broken("o--o", 1100) == "o--|o"
  expect broken("o -o", 1100) == "o |-o"
  expect broken("-o", 500) == "-o!"
}

test "a word that's too long overflows on a line of its own" {
  expect broken("o oooo o", 1000) == "o |oooo !|o"
}

test "an indent takes room, and a blank paragraph is one line" {
  expect broken("  o o", 1250) == "  o |o"
  expect broken("  oo", 1000) == "  oo!"
  expect broken("", 1000) == ""
  expect broken("        ", 1000) == "        "
}

test "a missing character takes its guessed width" {
  expect broken("z z", 1250) == "z z"
  expect broken("z z", 1249) == "z |z"
}

// A slow model, which shapes each line that it tries from scratch.
fn width_alone(spacing: Spacing, line: [Char]) -> Int {
  last = line.find_last_where(it => it != ' ') else return 0
  shape(spacing, line[..=last]).sum(it => it.kerning + (it.width else 500))
}

type Letter = Int where 0 <= it < 4
type LineWidth = Int where 0 <= it <= 5_000

test "lines match a model that measures each one afresh" (
  edits: List<Edit>,
  letters: List<Letter>,
  line_width: LineWidth,
) {
  spacing = small_font(edits)
  characters = letters.map(at => "abc ".char_list()[at])
  var expected = List<Line>(), start = 0, end: Int? = none
  for at in 0..=characters.size {
    starts_word = 0 < at < characters.size
      and characters[at] != ' '
      and characters[at - 1] == ' '
      and characters[..at].any(it => it != ' ')
    if not starts_word and at < characters.size { continue }
    if end is some(last_end) and width_alone(spacing, characters[start..at]) > line_width {
      overflows = width_alone(spacing, characters[start..last_end]) > line_width
      expected.push(Line { start, end: last_end, overflows })
      start = last_end
    }

    end = at
  }

  overflows = width_alone(spacing, characters[start..]) > line_width
  expected.push(Line { start, end: characters.size, overflows })
  expect lines_of(spacing, characters, line_width) == expected
}
