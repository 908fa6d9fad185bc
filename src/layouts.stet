// The layout of a sample or a specimen, and what moves when it's set in another spacing.
import json { Json }
import ./lengths { Length, measure_of }
import ./lines { Line, Measure, break_lines }
import ./missing_characters { Missing, covers_all, lists_missing, missing_in, needs_guess }
import ./notes { keeps_spacing }
import ./paragraphs { max_text_size, paragraphs_of }
import ./reflows { Reflow, keeps_glyphs, lines_in, shows, texts_of }
import ./shaping { safe_update_moves_nothing, shape }
import ./spacing { Spacing, UnitsPerEm }
import ./verdicts { Both, Verdict, judge }

pub type LayoutText = Text where 1 <= it.size <= max_text_size
pub type LinesPerPage = Int where it >= 1

// Each line of `text` is a paragraph. `size` and `line_width` are in points.
pub data Layout { text: LayoutText, size: Length, line_width: Length, lines_per_page: LinesPerPage }
pub Layout is Json

fn Layout.paragraphs(self) -> List<Str> {
  claim not result.is_empty()
  claim result == @text.lines() or (@text.lines().is_empty() and result == [""])

  paragraphs_of(@text)
}

fn Layout.measure(self, units_per_em: UnitsPerEm) -> Measure {
  claim every units: Int {
    (units <= result.line_width) == (units * @size.units <= @line_width.units * units_per_em)
  }

  claim units_per_em - 1 <= 2 * result.missing_width <= units_per_em

  measure_of(@size, @line_width, units_per_em)
}

pub data Comparison {
  verdict: Verdict,
  lines: Both<Int>,
  overflowing_lines: Both<Int>,
  pages: Both<Int>,
  missing_characters: Missing,
  reflows: List<Reflow>,
}

pub Comparison is Json

fn count_overflows(broken: [Line]) -> Size {
  claim result == broken.filter(line => line.overflows).size
  claim (result == 0) == every line in broken { not line.overflows }

  broken.count(line => line.overflows)
}

pub spec fn Layout.is_covered_by(self, spacing: Spacing) -> Bool {
  covers_all(spacing, @paragraphs())
}

// Whether the lines fit on these pages, and wouldn't on fewer.
spec fn Layout.fills(self, line_count: Int, page_count: Int) -> Bool {
  (page_count - 1) * @lines_per_page < line_count <= page_count * @lines_per_page
}

pub fn compare(
  layout: Layout,
  units_per_em: UnitsPerEm,
  before: Spacing,
  after: Spacing,
) -> Comparison {
  // Nobody is told that their lines hold when one would change, or the other way around.
  claim (result.verdict is :unchanged | :same_breaks | :uncertain)
    == every paragraph in layout.paragraphs() {
      lines_in(before, paragraph, layout.measure(units_per_em))
        == lines_in(after, paragraph, layout.measure(units_per_em))
    }

  claim (result.verdict is :unchanged)
    == every paragraph in layout.paragraphs() { keeps_glyphs(paragraph, before, after) }
  claim (result.verdict is :page_count_changes) == (result.pages.before != result.pages.after)
  claim result.verdict is not :page_breaks_change

  // Where glyphs move, a promise that the breaks hold never rests on a guess or an overflow.
  claim if result.verdict is :same_breaks | :uncertain {
    (result.verdict is :same_breaks)
      == (covers_all(before, layout.paragraphs())
        and covers_all(after, layout.paragraphs())
        and result.overflowing_lines == Both { before: 0, after: 0 })
  }

  // Another typesetter may well break a line that overflows in this one.
  claim if result.verdict is :same_breaks {
    every paragraph in layout.paragraphs() {
      lines_in(before, paragraph, layout.measure(units_per_em)).all(line => not line.overflows)
        and lines_in(after, paragraph, layout.measure(units_per_em)).all(line => not line.overflows)
    }
  }

  // A layout-safe update leaves alone any layout whose characters the font already had.
  claim if keeps_spacing(before, after)
      and (every paragraph in layout.paragraphs() { before.covers(paragraph.char_list()) }) {
    result.verdict is :unchanged
  }

  // Every line is counted, and the pages are as few as can hold them.
  claim result.lines.before
    == layout.paragraphs().sum(it => lines_in(before, it, layout.measure(units_per_em)).size)
  claim result.lines.after
    == layout.paragraphs().sum(it => lines_in(after, it, layout.measure(units_per_em)).size)
  claim layout.fills(result.lines.before, result.pages.before)
  claim layout.fills(result.lines.after, result.pages.after)
  claim result.pages.before >= 1 and result.pages.after >= 1

  claim result.overflowing_lines.before == layout.paragraphs()
    .sum(it => count_overflows(lines_in(before, it, layout.measure(units_per_em))))
  claim result.overflowing_lines.after == layout.paragraphs()
    .sum(it => count_overflows(lines_in(after, it, layout.measure(units_per_em))))

  // A paragraph is shown exactly when it breaks differently.
  claim every at, paragraph in layout.paragraphs() {
    (any reflow in result.reflows { reflow.paragraph == at + 1 })
      == (lines_in(before, paragraph, layout.measure(units_per_em))
        != lines_in(after, paragraph, layout.measure(units_per_em)))
  }

  // And it's shown as it was set in each spacing.
  claim every reflow in result.reflows {
    layout.paragraphs().get(reflow.paragraph - 1) is some(paragraph)
      and shows(
        reflow.before,
        lines_in(before, paragraph, layout.measure(units_per_em)),
        paragraph.char_list(),
      )
      and shows(
        reflow.after,
        lines_in(after, paragraph, layout.measure(units_per_em)),
        paragraph.char_list(),
      )
  }

  claim lists_missing(result.missing_characters.before, before, layout.paragraphs())
  claim lists_missing(result.missing_characters.after, after, layout.paragraphs())
  claim result.missing_characters.before.is_empty() == layout.is_covered_by(before)
  claim result.missing_characters.after.is_empty() == layout.is_covered_by(after)

  measure = layout.measure(units_per_em)
  var line_counts = Both { before: 0, after: 0 }, overflowing_lines = Both { before: 0, after: 0 }
  var reflows = List<Reflow>(), is_unchanged = true
  paragraphs = layout.paragraphs()
  for at, paragraph in paragraphs {
    invariant is_unchanged == every i in 0..at { keeps_glyphs(paragraphs[i], before, after) }
    invariant reflows.is_empty() == every i in 0..at {
      lines_in(before, paragraphs[i], measure) == lines_in(after, paragraphs[i], measure)
    }

    invariant every reflow in reflows { 1 <= reflow.paragraph <= at }
    invariant every reflow in reflows {
      shown = paragraphs[reflow.paragraph - 1]
      shows(reflow.before, lines_in(before, shown, measure), shown.char_list())
        and shows(reflow.after, lines_in(after, shown, measure), shown.char_list())
    }

    invariant every i in 0..at {
      (any reflow in reflows { reflow.paragraph == i + 1 })
        == (lines_in(before, paragraphs[i], measure) != lines_in(after, paragraphs[i], measure))
    }

    invariant line_counts.before == paragraphs[..at].sum(it => lines_in(before, it, measure).size)
    invariant line_counts.after == paragraphs[..at].sum(it => lines_in(after, it, measure).size)
    invariant overflowing_lines.before
      == paragraphs[..at].sum(it => count_overflows(lines_in(before, it, measure)))
    invariant overflowing_lines.after
      == paragraphs[..at].sum(it => count_overflows(lines_in(after, it, measure)))
    invariant overflowing_lines.before >= 0 and overflowing_lines.after >= 0
    invariant if overflowing_lines.before + overflowing_lines.after == 0 {
      every i in 0..at {
        count_overflows(lines_in(before, paragraphs[i], measure)) == 0
          and count_overflows(lines_in(after, paragraphs[i], measure)) == 0
      }
    }

    invariant line_counts.before >= at and line_counts.after >= at
    invariant if is_unchanged { reflows.is_empty() }
    invariant if reflows.is_empty() { line_counts.before == line_counts.after }

    characters = paragraph.char_list()
    (old_run, new_run) = (shape(before, characters), shape(after, characters))
    old_lines = break_lines(characters, old_run, measure)
    new_lines = break_lines(characters, new_run, measure)
    line_counts.before += old_lines.size
    line_counts.after += new_lines.size
    overflowing_lines.before += count_overflows(old_lines)
    overflowing_lines.after += count_overflows(new_lines)
    prove if keeps_spacing(before, after) and before.covers(characters) { old_run == new_run } by {
      safe_update_moves_nothing(before, after, characters)
    }

    if old_run != new_run { is_unchanged = false }
    if old_lines != new_lines {
      reflows.push(Reflow {
        paragraph: at + 1,
        before: texts_of(old_lines, characters),
        after: texts_of(new_lines, characters),
      })
    }
  }

  pages = Both {
    before: line_counts.before.ceil_div(layout.lines_per_page),
    after: line_counts.after.ceil_div(layout.lines_per_page),
  }

  missing = missing_in(paragraphs, before, after)
  verdict = judge(
    is_unchanged,
    has_reflows: not reflows.is_empty(),
    pages: if pages.before == pages.after { :same_count } else { :count_differs },
    is_estimated: needs_guess(missing),
    has_overflows: overflowing_lines.before + overflowing_lines.after > 0,
  )

  Comparison {
    verdict,
    lines: line_counts,
    overflowing_lines,
    pages,
    missing_characters: missing,
    reflows,
  }
}
