// The layout of a sample or a specimen, and what moves when it's set in another spacing.
import json { Json }
import ./differences { Differences, count_overflows, keeps_glyphs, lines_in, set_twice }
import ./lengths { Length, measure_of }
import ./lines { Measure }
import ./missing_characters { Missing, covers_all, lists_missing, missing_in, needs_guess }
import ./notes { keeps_spacing }
import ./paragraphs { max_text_size, paragraphs_of }
import ./reflows { Reflow, shows }
import ./spacing { Spacing, UnitsPerEm }
import ./verdicts { Both, Verdict }

pub type LayoutText = Text where 1 <= it.size <= max_text_size
pub type LinesPerPage = Int where it >= 1

// Each line of `text` is a paragraph. `size` and `line_width` are in points.
pub data Layout { text: LayoutText, size: Length, line_width: Length, lines_per_page: LinesPerPage }
pub Layout is Json

fn Layout.paragraphs(self) -> List<Str> {
  claim not result.is_empty()
  claim result == @text.lines() or (@text.lines().is_empty() and result == [""])

  paragraphs_of(@text)
}

fn Layout.measure(self, units_per_em: UnitsPerEm) -> Measure {
  claim every units: Int {
    (units <= result.line_width) == (units * @size.units <= @line_width.units * units_per_em)
  }

  claim units_per_em - 1 <= 2 * result.missing_width <= units_per_em

  measure_of(@size, @line_width, units_per_em)
}

pub data Comparison {
  verdict: Verdict,
  lines: Both<Int>,
  overflowing_lines: Both<Int>,
  pages: Both<Int>,
  missing_characters: Missing,
  reflows: List<Reflow>,
}

pub Comparison is Json

pub spec fn Layout.is_covered_by(self, spacing: Spacing) -> Bool {
  covers_all(spacing, @paragraphs())
}

// Whether the lines fit on these pages, and wouldn't on fewer.
spec fn Layout.fills(self, line_count: Int, page_count: Int) -> Bool {
  (page_count - 1) * @lines_per_page < line_count <= page_count * @lines_per_page
}

pub fn compare(
  layout: Layout,
  units_per_em: UnitsPerEm,
  before: Spacing,
  after: Spacing,
) -> Comparison {
  // Nobody is told that their lines hold when one would change, or the other way around.
  claim (result.verdict is :unchanged | :same_breaks | :uncertain)
    == every paragraph in layout.paragraphs() {
      lines_in(before, paragraph, layout.measure(units_per_em))
        == lines_in(after, paragraph, layout.measure(units_per_em))
    }

  claim (result.verdict is :unchanged)
    == every paragraph in layout.paragraphs() { keeps_glyphs(paragraph, before, after) }
  claim (result.verdict is :page_count_changes) == (result.pages.before != result.pages.after)
  claim result.verdict is not :page_breaks_change

  // Where glyphs move, a promise that the breaks hold never rests on a guess or an overflow.
  claim if result.verdict is :same_breaks | :uncertain {
    (result.verdict is :same_breaks)
      == (covers_all(before, layout.paragraphs())
        and covers_all(after, layout.paragraphs())
        and result.overflowing_lines == Both { before: 0, after: 0 })
  }

  // Another typesetter may well break a line that overflows in this one.
  claim if result.verdict is :same_breaks {
    every paragraph in layout.paragraphs() {
      lines_in(before, paragraph, layout.measure(units_per_em)).all(line => not line.overflows)
        and lines_in(after, paragraph, layout.measure(units_per_em)).all(line => not line.overflows)
    }
  }

  // A layout-safe update leaves alone any layout whose characters the font already had.
  claim if keeps_spacing(before, after)
      and (every paragraph in layout.paragraphs() { before.covers(paragraph.char_list()) }) {
    result.verdict is :unchanged
  }

  // Every line is counted, and the pages are as few as can hold them.
  claim result.lines.before
    == layout.paragraphs().sum(it => lines_in(before, it, layout.measure(units_per_em)).size)
  claim result.lines.after
    == layout.paragraphs().sum(it => lines_in(after, it, layout.measure(units_per_em)).size)
  claim layout.fills(result.lines.before, result.pages.before)
  claim layout.fills(result.lines.after, result.pages.after)
  claim result.pages.before >= 1 and result.pages.after >= 1

  claim result.overflowing_lines.before == layout.paragraphs()
    .sum(it => count_overflows(lines_in(before, it, layout.measure(units_per_em))))
  claim result.overflowing_lines.after == layout.paragraphs()
    .sum(it => count_overflows(lines_in(after, it, layout.measure(units_per_em))))

  // A paragraph is shown exactly when it breaks differently.
  claim every at, paragraph in layout.paragraphs() {
    (any reflow in result.reflows { reflow.paragraph == at + 1 })
      == (lines_in(before, paragraph, layout.measure(units_per_em))
        != lines_in(after, paragraph, layout.measure(units_per_em)))
  }

  // And it's shown as it was set in each spacing.
  claim every reflow in result.reflows {
    layout.paragraphs().get(reflow.paragraph - 1) is some(paragraph)
      and shows(
        reflow.before,
        lines_in(before, paragraph, layout.measure(units_per_em)),
        paragraph.char_list(),
      )
      and shows(
        reflow.after,
        lines_in(after, paragraph, layout.measure(units_per_em)),
        paragraph.char_list(),
      )
  }

  claim lists_missing(result.missing_characters.before, before, layout.paragraphs())
  claim lists_missing(result.missing_characters.after, after, layout.paragraphs())
  claim result.missing_characters.before.is_empty() == layout.is_covered_by(before)
  claim result.missing_characters.after.is_empty() == layout.is_covered_by(after)

  (paragraphs, measure) = (layout.paragraphs(), layout.measure(units_per_em))
  var found = Differences()
  for at, paragraph in paragraphs {
    invariant found.added.size == at and every i in 0..at {
      found.added[i] == set_twice(paragraphs[i], measure, before, after)
    }

    invariant found.lines.before == paragraphs[..at].sum(it => lines_in(before, it, measure).size)
    invariant found.lines.after == paragraphs[..at].sum(it => lines_in(after, it, measure).size)
    invariant found.overflowing_lines.before
      == paragraphs[..at].sum(it => count_overflows(lines_in(before, it, measure)))
    invariant found.overflowing_lines.after
      == paragraphs[..at].sum(it => count_overflows(lines_in(after, it, measure)))

    found.add(set_twice(paragraph, measure, before, after))
  }

  pages = Both {
    before: found.lines.before.ceil_div(layout.lines_per_page),
    after: found.lines.after.ceil_div(layout.lines_per_page),
  }

  missing = missing_in(paragraphs, before, after)
  verdict = found.verdict(
    pages: if pages.before == pages.after { :same_count } else { :count_differs },
    is_estimated: needs_guess(missing),
  )

  Comparison {
    verdict,
    lines: found.lines,
    overflowing_lines: found.overflowing_lines,
    pages,
    missing_characters: missing,
    reflows: found.into_reflows(),
  }
}
