import ./examples { Edit, ledger_with, small_font }
import ./shaping { shape }
import ./spacing { Spacing }

fn lines_of(spacing: Spacing, characters: [Char], line_width: Int) -> List<Line> {
  break_lines(characters, shape(spacing, characters), Measure { line_width, missing_width: 500 })
}

// The lines with | between them, and ! after each that overflows.
fn broken(text: Str, line_width: Int, changes: [(Str, Str)] = []) -> Text {
  characters = text.char_list()
  lines_of(ledger_with(changes), characters, line_width)
    .map(line => {
      letters = characters[line.start..line.end].map(it => "{it}").join("")
      if line.overflows { letters + "!" } else { letters }
    })
    .join("|")
}

test "a line that fits exactly isn't broken, and spaces at its end take no room" {
  expect broken("oo oo   oo", 2250) == "oo oo   |oo"
  expect broken("oo oo   oo", 2249) == "oo |oo   |oo"
}

test "kerning and ligatures count" {
  expect broken("AV fi", 1890) == "AV fi"
  expect broken("AV fi", 1889) == "AV |fi"
}

test "kerning with a space counts inside a line, but not at its ends" {
  kerned = [(`"Á":{"W":0}`, `" ":{"o":-100},"o":{" ":-10}`)]
  expect broken("o o", 1140, kerned) == "o o"
  expect broken("o o", 1139, kerned) == "o |o"
  expect broken("o o", 499, kerned) == "o !|o!"
}

test "a line may end after a hyphen inside a word" {
  expect broken("oo-oo", 1300) == "oo-|oo"
  expect broken("o--o", 1100) == "o--|o"
  expect broken("o -o", 1100) == "o |-o"
  expect broken("-o", 500) == "-o!"
}

test "a line may end after a ligature, but not inside one" {
  expect broken("oo-oo", 1100, [(`"fi":"f_i"`, `"o-":"f_i"`)]) == "oo-|oo"
  expect broken("oo-oo", 1100, [(`"fi":"f_i"`, `"-o":"f_i"`)]) == "oo-oo!"
}

test "a word that's too long overflows on a line of its own" {
  expect broken("o oooo o", 1000) == "o |oooo !|o"
}

test "an indent takes room, and a blank paragraph is one line" {
  expect broken("  o o", 1250) == "  o |o"
  expect broken("  oo", 1000) == "  oo!"
  expect broken("", 1000) == ""
  expect broken("        ", 1000) == "        "
}

test "a missing character takes its guessed width" {
  expect broken("z z", 1250) == "z z"
  expect broken("z z", 1249) == "z |z"
}

// A slow model, which shapes each line that it tries from scratch.
fn width_alone(spacing: Spacing, line: [Char]) -> Int {
  last = line.find_last_where(it => it != ' ') else return 0
  shape(spacing, line[..=last]).sum(it => it.kerning + (it.width else 500))
}

// Where each word but the first starts, and then where the last one ends.
fn word_ends(spacing: Spacing, characters: [Char]) -> List<Int> {
  var ends = List<Int>()
  for placed in shape(spacing, characters) {
    (done, next) = (characters[..placed.start], characters[placed.start])
    token = done[(done.find_last_where(it => it == ' ') else -1) + 1..]
    follows_space = token.is_empty() and done.any(it => it != ' ')
    follows_hyphen = token.size >= 2 and token.last() == '-' and next != '-'
    if next != ' ' and (follows_space or follows_hyphen) { ends.push(placed.start) }
  }

  ends + [characters.size]
}

fn model_lines(spacing: Spacing, characters: [Char], line_width: Int) -> List<Line> {
  var expected = List<Line>(), start = 0, end: Int? = none
  for at in word_ends(spacing, characters) {
    if end is some(last_end) and width_alone(spacing, characters[start..at]) > line_width {
      overflows = width_alone(spacing, characters[start..last_end]) > line_width
      expected.push(Line { start, end: last_end, overflows })
      start = last_end
    }

    end = at
  }

  overflows = width_alone(spacing, characters[start..]) > line_width
  expected + [Line { start, end: characters.size, overflows }]
}

type Letter = Int where 0 <= it < 5
type LineWidth = Int where 0 <= it <= 5_000

test "lines match a model that measures each one afresh" (
  edits: List<Edit>,
  letters: List<Letter>,
  line_width: LineWidth,
) {
  spacing = small_font(edits)
  characters = letters.map(at => "abc -".char_list()[at])
  expect lines_of(spacing, characters, line_width) == model_lines(spacing, characters, line_width)
}

// Generated texts seldom have a kerned hyphen just where a line ends.
test "lines match the model for every text of six letters, hyphens and spaces" {
  spacing = ledger_with([
    (`"fi":"f_i"`, `"-f":"f_i"`),
    (`"Á":{"W":0}`, `"-":{"o":-900,"-":70},"o":{"-":40," ":-20}," ":{"o":30}`),
  ])

  for number in 0..4.pow(6) {
    characters = List.filled_by(6, place => "of- ".char_list()[number / 4.pow(place) % 4])
    for line_width in [400, 840, 1340] {
      expect lines_of(spacing, characters, line_width)
        == model_lines(spacing, characters, line_width)
    }
  }
}
