// Where a paragraph's lines have to end, said apart from the code that breaks them. Only claims use
// this module. Every position is a count of characters.
import ./lines { Line, Measure }
import ./shaping { Placed, is_in_order }

pub spec data ShapedParagraph { characters: List<Char>, run: List<Placed>, measure: Measure }

// Whether these are the paragraph's lines. They hold each character once and in order, and a blank
// paragraph has one.
pub spec fn ShapedParagraph.breaks_into(self, lines: [Line]) -> Bool {
  lines.last()?.end == @characters.size
    and @starts_with(lines)
    and (lines.size == 1 or not @characters.is_empty())
}

pub spec fn ShapedParagraph.starts_with(self, lines: [Line]) -> Bool {
  every i in 0..lines.size {
    lines[i].start == (if i == 0 { 0 } else { lines[i - 1].end }) and @is_line(lines[i])
  }
}

// A line has its first word, and then each word that fits, up to the first that doesn't.
pub spec fn ShapedParagraph.is_line(self, line: Line) -> Bool {
  (line.start < line.end or @characters.is_empty())
    and @added_words_fit(line.start, line.end)
    and (line.end == @characters.size
      or (@may_break(line.end) and not @fits(line.start, @word_end(line.end))))
    and line.overflows == not @fits(line.start, line.end)
}

pub spec fn ShapedParagraph.added_words_fit(self, start: Int, end: Int) -> Bool {
  every at in start + 1..end {
    if @may_break(at) { @fits(start, @word_end(at)) }
  }
}

pub spec fn ShapedParagraph.is_one_word(self, start: Int, end: Int) -> Bool {
  every at in start + 1..end { not @may_break(at) }
}

// The next place where a line may end.
pub spec fn ShapedParagraph.word_end(self, start: Int) -> Int {
  decreases @characters.size - start
  claim if start < @characters.size { start < result <= @characters.size }
  claim @is_one_word(start, result) and (result == @characters.size or @may_break(result))

  next = start + 1
  if next >= @characters.size { return @characters.size }
  if @may_break(next) { next } else { @word_end(next) }
}

// A ligature is never split.
pub spec fn ShapedParagraph.may_break(self, at: Int) -> Bool {
  starts_word(@characters, at) and any placed in @run { placed.start == at }
}

// After the spaces that follow a word, or after a word's hyphens.
spec fn starts_word(characters: [Char], at: Int) -> Bool {
  0 < at < characters.size
    and characters[at] != ' '
    and ((characters[at - 1] == ' ' and any i in 0..at { characters[i] != ' ' })
      or (characters[at - 1] == '-'
        and characters[at] != '-'
        and at >= 2
        and characters[at - 2] != ' '))
}

pub spec fn ShapedParagraph.fits(self, start: Int, end: Int) -> Bool {
  @width(start, end) <= @measure.line_width
}

// A line has no kerning against the line before, and the spaces at its end take no room.
pub spec fn ShapedParagraph.width(self, start: Int, end: Int) -> Int {
  @ink_before(end) - @pen_at(start) - @kerning_at(start)
}

// How far along this position would be, if the paragraph were all on one line.
pub spec fn ShapedParagraph.pen_at(self, at: Int) -> Int {
  opaque
  @length_of(@glyphs_before(at))
}

// The same, without the spaces just before it.
pub spec fn ShapedParagraph.ink_before(self, at: Int) -> Int {
  opaque
  @length_of(@without_last_spaces(@glyphs_before(at)))
}

pub spec fn ShapedParagraph.kerning_at(self, at: Int) -> Int {
  opaque
  @run.get(@glyphs_before(at).size)?.kerning else 0
}

spec fn ShapedParagraph.glyphs_before(self, at: Int) -> [Placed] {
  @run.filter(it => it.start < at)
}

spec fn ShapedParagraph.length_of(self, glyphs: [Placed]) -> Int {
  glyphs.sum(it => it.kerning + (it.width else @measure.missing_width))
}

spec fn ShapedParagraph.without_last_spaces(self, glyphs: [Placed]) -> [Placed] {
  last = glyphs.last() else return []
  if @characters.get(last.start) == ' ' {
    @without_last_spaces(glyphs[..glyphs.size - 1])
  } else {
    glyphs
  }
}

// What one more glyph does to each distance.
pub proof fn passes_glyph(paragraph: ShapedParagraph, index: Int) {
  require is_in_order(paragraph.run, paragraph.characters.size), 0 <= index < paragraph.run.size

  spec placed = paragraph.run[index]
  claim paragraph.kerning_at(placed.start) == placed.kerning
  claim paragraph.pen_at(placed.end)
    == paragraph.pen_at(placed.start)
      + placed.kerning
      + (placed.width else paragraph.measure.missing_width)
  claim paragraph.ink_before(placed.end)
    == if paragraph.characters[placed.start] == ' ' {
      paragraph.ink_before(placed.start)
    } else {
      paragraph.pen_at(placed.end)
    }

  claim paragraph.is_one_word(placed.start, placed.end)

  splits_at(paragraph, placed.start, index)
  splits_at(paragraph, placed.end, index + 1)
}

proof fn splits_at(paragraph: ShapedParagraph, at: Int, count: Int) {
  require 0 <= count <= paragraph.run.size
  require every i in 0..paragraph.run.size { (paragraph.run[i].start < at) == (i < count) }
  claim paragraph.glyphs_before(at) == paragraph.run[..count]

  filter_join(paragraph.run[..count], paragraph.run[count..], it => it.start < at)
}
