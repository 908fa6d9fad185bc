// What every comparison does, of a sample or a document: it sets each paragraph before and after an
// update, and adds up what differs.
import ./lines { Line, Measure, break_lines }
import ./notes { keeps_spacing }
import ./reflows { Reflow, shows, texts_of }
import ./shaping { label_speaks_for, safe_update_moves_nothing, shape }
import ./spacing { Spacing }
import ./verdicts { Both, PageChange, Verdict, judge }

pub fn keeps_glyphs(paragraph: Str, before: Spacing, after: Spacing) -> Bool {
  shape(before, paragraph.char_list()) == shape(after, paragraph.char_list())
}

pub fn lines_in(spacing: Spacing, paragraph: Str, measure: Measure) -> List<Line> {
  characters = paragraph.char_list()
  break_lines(characters, shape(spacing, characters), measure)
}

pub fn count_overflows(broken: [Line]) -> Size {
  claim result == broken.filter(line => line.overflows).size
  claim (result == 0) == every line in broken { not line.overflows }

  broken.count(line => line.overflows)
}

// One paragraph's lines on each side of an update.
pub data TwiceSet {
  characters: List<Char>,
  before: List<Line>,
  after: List<Line>,
  keeps_glyphs: Bool,
}

pub fn set_twice(paragraph: Str, measure: Measure, before: Spacing, after: Spacing) -> TwiceSet {
  claim result.characters == paragraph.char_list()
  claim result.before == lines_in(before, paragraph, measure)
  claim result.after == lines_in(after, paragraph, measure)
  claim result.before.size > 0 and result.after.size > 0
  claim result.keeps_glyphs == keeps_glyphs(paragraph, before, after)
  claim if result.keeps_glyphs { result.before == result.after }
  claim if keeps_spacing(before, after) and label_speaks_for(result.characters, before, after) {
    result.keeps_glyphs
  }

  characters = paragraph.char_list()
  (old_run, new_run) = (shape(before, characters), shape(after, characters))
  prove if keeps_spacing(before, after) and label_speaks_for(characters, before, after) {
    old_run == new_run
  } by {
    safe_update_moves_nothing(before, after, characters)
  }

  old_lines = break_lines(characters, old_run, measure)
  new_lines = break_lines(characters, new_run, measure)
  TwiceSet { characters, before: old_lines, after: new_lines, keeps_glyphs: old_run == new_run }
}

// The totals over the paragraphs that have been added. `is_unchanged` says that every glyph stays
// where it is.
pub type Differences {
  paragraph_count: Int = 0,
  pub readonly lines: Both<Int> = Both { before: 0, after: 0 },
  pub readonly overflowing_lines: Both<Int> = Both { before: 0, after: 0 },
  pub readonly reflows: List<Reflow> = [],
  pub readonly is_unchanged: Bool = true,
  pub readonly added: ProofOnly<List<TwiceSet>> = proof_only([]),
}
  claim @paragraph_count == @added.size
  claim @lines.before >= @added.size and @lines.after >= @added.size
  claim @is_unchanged == every it in @added { it.keeps_glyphs }
  claim if @is_unchanged { @reflows.is_empty() }
  claim if @reflows.is_empty() { @lines.before == @lines.after }
  claim @overflowing_lines.before >= 0 and @overflowing_lines.after >= 0
  claim if @overflowing_lines.before + @overflowing_lines.after == 0 {
    every it in @added {
      count_overflows(it.before) == 0 and count_overflows(it.after) == 0
    }
  }

  // A paragraph is shown exactly when it breaks differently, and as it was set on each side.
  claim @reflows.is_empty() == every it in @added { it.before == it.after }
  claim every at, it in @added {
    (any reflow in @reflows { reflow.paragraph == at + 1 }) == (it.before != it.after)
  }

  claim every reflow in @reflows {
    @added.get(reflow.paragraph - 1) is some(it)
      and shows(reflow.before, it.before, it.characters)
      and shows(reflow.after, it.after, it.characters)
  }

pub fn Differences.new() -> Differences { Differences {} }

pub fn Differences.add(edit self, paragraph: TwiceSet) {
  proved require paragraph.before.size > 0 and paragraph.after.size > 0
  proved require if paragraph.keeps_glyphs { paragraph.before == paragraph.after }
  claim @added == old @added + [paragraph]

  @added = proof_only(@added + [paragraph])
  @paragraph_count += 1
  @lines.before += paragraph.before.size
  @lines.after += paragraph.after.size
  @overflowing_lines.before += count_overflows(paragraph.before)
  @overflowing_lines.after += count_overflows(paragraph.after)
  if not paragraph.keeps_glyphs { @is_unchanged = false }
  if paragraph.before != paragraph.after {
    @reflows.push(Reflow {
      paragraph: @paragraph_count,
      before: texts_of(paragraph.before, paragraph.characters),
      after: texts_of(paragraph.after, paragraph.characters),
    })
  }
}

pub fn Differences.verdict(self, pages: PageChange, is_estimated: Bool) -> Verdict {
  judge(
    @is_unchanged,
    has_reflows: not @reflows.is_empty(),
    pages,
    is_estimated,
    has_overflows: @overflowing_lines.before + @overflowing_lines.after > 0,
  )
}

pub fn Differences.into_reflows(take self) -> List<Reflow> { take @reflows }
