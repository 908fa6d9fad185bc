// Breaks a shaped paragraph into lines, each of which takes as many words as fit.
import ./first_fit { ShapedParagraph }
import ./shaping { Placed, end_of, is_in_order }

// In font units. A character that the font lacks comes from some other font, so its width is a
// guess.
pub data Measure { line_width: Int, missing_width: Int }

// The characters from `start` up to `end`. Spaces at the end of a line are part of it, but take no
// room. A line overflows if it has a single word that doesn't fit.
pub data Line { start: Int, end: Int, overflows: Bool }

// An empty paragraph is one empty line.
pub fn break_lines(characters: [Char], run: [Placed], measure: Measure) -> List<Line> {
  spec paragraph = ShapedParagraph { characters, run, measure }
  proved require is_in_order(run, characters.size)
  claim paragraph.breaks_into(result)

  // No line runs into the margin if there was anywhere to break it.
  claim every line in result {
    paragraph.fits(line.start, line.end) or paragraph.is_one_word(line.start, line.end)
  }

  all_words = words(characters, run, measure)
  var lines = List<Line>(), line = all_words[0]
  for at, word in all_words[1..] {
    invariant paragraph.starts_with(lines) and line.start == (lines.last()?.end else 0)
    invariant line.end == all_words[at].end and line.is_measured(paragraph)
    invariant line.start < line.end or characters.is_empty()
    invariant paragraph.added_words_fit(line.start, line.end)

    // A line only grows by a word that fits, so one that overflows is a single word.
    invariant paragraph.fits(line.start, line.end) or paragraph.is_one_word(line.start, line.end)
    invariant every done in lines {
      paragraph.fits(done.start, done.end) or paragraph.is_one_word(done.start, done.end)
    }

    prove word == all_words[at + 1]

    // So this tries the same word that `is_line` asks about.
    prove word.end == paragraph.word_end(word.start)
    longer = line.joined(word)
    if longer.width <= measure.line_width {
      line = longer
    } else {
      lines.push(line.to_line(measure))
      line = word
    }
  }

  lines.push(line.to_line(measure))
  lines
}

// A word or several, and the spaces after them. `kerning` is against the glyph before, and is lost
// at the start of a line.
data Stretch { start: Int = 0, end: Int = 0, kerning: Int = 0, width: Int = 0, gap: Int = 0 }

spec fn Stretch.is_measured(self, paragraph: ShapedParagraph) -> Bool {
  @kerning == paragraph.kerning_at(@start)
    and @width == paragraph.width(@start, @end)
    and @gap == paragraph.pen_at(@end) - paragraph.ink_before(@end)
}

// Whether this is a word, or the start of one, that comes after these others.
spec fn Stretch.follows(self, earlier: [Stretch], paragraph: ShapedParagraph) -> Bool {
  @is_measured(paragraph)
    and paragraph.is_one_word(@start, @end)
    and 0 <= @start <= @end <= paragraph.characters.size
    and if earlier.last() is some(last) {
      @start == last.end and paragraph.may_break(@start) and @start < @end
    } else {
      @start == 0
    }
}

spec fn are_words(found: [Stretch], paragraph: ShapedParagraph) -> Bool {
  every i in 0..found.size { found[i].follows(found[..i], paragraph) }
}

fn Stretch.joined(self, next: Stretch) -> Stretch {
  Stretch { ..self, end: next.end, width: @width + @gap + next.kerning + next.width, gap: next.gap }
}

fn Stretch.to_line(self, measure: Measure) -> Line {
  Line { start: @start, end: @end, overflows: @width > measure.line_width }
}

// Spaces at the start of a paragraph are an indent, and belong to its first word. There's always
// a word, even if it's empty.
fn words(characters: [Char], run: [Placed], measure: Measure) -> List<Stretch> {
  spec paragraph = ShapedParagraph { characters, run, measure }
  proved require is_in_order(run, characters.size)
  claim are_words(result, paragraph) and result.last()?.end == characters.size

  indent = characters.find_where(character => character != ' ') else characters.size
  var found = List<Stretch>(), word = Stretch {}
  for at, placed in run {
    invariant are_words(found, paragraph)
    invariant word.follows(found, paragraph) and word.end == end_of(run[..at])

    proof first_fit.passes_glyph(paragraph, at)
    var advance = placed.kerning + (placed.width else measure.missing_width)
    if placed.start > indent and may_break_before(characters, placed.start) {
      found.push(word)
      word = Stretch { start: placed.start, kerning: placed.kerning }
      advance -= placed.kerning
    }

    word.end = placed.end
    if characters[placed.start] == ' ' {
      word.gap += advance
    } else {
      word.width += word.gap + advance
      word.gap = 0
    }
  }

  found.push(word)
  found
}

// A line may end after spaces, or after a hyphen inside a word, but not after a minus as in "-5".
fn may_break_before(characters: [Char], at: Int) -> Bool {
  match characters[..=at] {
    [.., ' '] => false
    [.., ' ', _] => true
    [.., first, '-', next] => first != ' ' and next != '-'
    else => false
  }
}
