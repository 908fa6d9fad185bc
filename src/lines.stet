// Breaks a shaped paragraph into lines, each of which takes as many words as fit.
import ./shaping { Placed }

// In font units. A character that the font lacks comes from some other font, so its width is a
// guess.
pub data Measure { line_width: Int, missing_width: Int }

// The characters from `start` up to `end`. Spaces at the end of a line are part of it, but take no
// room. A line overflows if it has a single word that doesn't fit.
pub data Line { start: Int, end: Int, overflows: Bool }

// An empty paragraph is one empty line.
pub fn break_lines(characters: [Char], run: [Placed], measure: Measure) -> List<Line> {
  all_words = words(characters, run, measure)
  var lines = List<Line>(), line = all_words[0]
  for word in all_words[1..] {
    longer = line.joined(word)
    if longer.width <= measure.line_width {
      line = longer
    } else {
      lines.push(line.to_line(measure))
      line = word
    }
  }

  lines.push(line.to_line(measure))
  lines
}

// A word or several, and the spaces after them. `kerning` is against the glyph before, and is lost
// at the start of a line.
data Stretch { start: Int = 0, end: Int = 0, kerning: Int = 0, width: Int = 0, gap: Int = 0 }

fn Stretch.joined(self, next: Stretch) -> Stretch {
  Stretch { ..self, end: next.end, width: @width + @gap + next.kerning + next.width, gap: next.gap }
}

fn Stretch.to_line(self, measure: Measure) -> Line {
  Line { start: @start, end: @end, overflows: @width > measure.line_width }
}

// Spaces at the start of a paragraph are an indent, and belong to its first word. There's always
// a word, even if it's empty.
fn words(characters: [Char], run: [Placed], measure: Measure) -> List<Stretch> {
  indent = characters.find_where(character => character != ' ') else characters.size
  var found = List<Stretch>(), word = Stretch {}
  for placed in run {
    var advance = placed.kerning + (placed.width else measure.missing_width)
    if placed.start > indent and may_break_before(characters, placed.start) {
      found.push(word)
      word = Stretch { start: placed.start, kerning: placed.kerning }
      advance -= placed.kerning
    }

    word.end = placed.end
    if characters[placed.start] == ' ' {
      word.gap += advance
    } else {
      word.width += word.gap + advance
      word.gap = 0
    }
  }

  found.push(word)
  found
}

// A line may end after spaces, or after a hyphen inside a word, but not after a minus as in "-5".
fn may_break_before(characters: [Char], at: Int) -> Bool {
  match characters[..=at] {
    [.., ' '] => false
    [.., ' ', _] => true
    [.., first, '-', next] => first != ' ' and next != '-'
    else => false
  }
}
