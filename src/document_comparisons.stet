// Sets a document before and after an update to its fonts, and says what moves.
import json { Json }
import ./document_layouts { DocumentLayout, Paragraph }
import ./layouts { Both, Reflow, Verdict, judge, measure_of, missing_from, texts_of }
import ./lines { Line, break_lines }
import ./page_changes { Move, Paged, changed_pages, moves }
import ./pagination { SetLine }
import ./shaping { shape }
import ./spacing { Spacing, UnitsPerEm }

pub data FontUpdate { units_per_em: UnitsPerEm, before: Frozen<Spacing>, after: Frozen<Spacing> }

// By each font's id.
pub type FontUpdates = Map<Text, FontUpdate>

pub data DocumentComparison {
  verdict: Verdict,
  lines: Both<Int>,
  pages: Both<Int>,
  missing_characters: Map<Text, Both<List<Text>>>,
  estimated: Bool,
  changed_pages: List<Int>,
  moves: List<Move>,
  reflows: List<Reflow>,
}

pub DocumentComparison is Json

pub fn compare(layout: DocumentLayout, fonts: FontUpdates) -> DocumentComparison {
  require layout.uses_only(fonts)

  paragraphs = layout.paragraphs()
  Reset { old_lines, new_lines, reflows, is_unchanged } = take reset(paragraphs, fonts)
  (before, after) = (Paged(old_lines, layout.page_height), Paged(new_lines, layout.page_height))
  missing = missing_by_font(paragraphs, fonts)
  is_covered = missing.all((_, it) => it.before.is_empty() and it.after.is_empty())

  var verdict = judge(
    is_unchanged,
    has_reflows: not reflows.is_empty(),
    keeps_page_count: before.pages.size == after.pages.size,
    is_covered,
  )

  if verdict is :lines_change and before.page_starts() != after.page_starts() {
    verdict = :page_breaks_change
  }

  DocumentComparison {
    verdict,
    lines: Both { before: before.lines.size, after: after.lines.size },
    pages: Both { before: before.pages.size, after: after.pages.size },
    missing_characters: missing,
    estimated: not is_covered,
    changed_pages: changed_pages(before, after),
    moves: moves(before, after),
    reflows,
  }
}

// `is_unchanged` says that every glyph stays where it is.
data Reset {
  old_lines: List<SetLine> = [],
  new_lines: List<SetLine> = [],
  reflows: List<Reflow> = [],
  is_unchanged: Bool = true,
}

fn reset(paragraphs: [Paragraph], fonts: FontUpdates) -> Reset {
  var done = Reset {}
  for at, paragraph in paragraphs {
    style = paragraph.style
    font = fonts[style.font]
    measure = measure_of(style.size, style.line_width, font.units_per_em)
    characters = paragraph.text.char_list()
    (old_run, new_run) = (shape(font.before, characters), shape(font.after, characters))
    old_lines = break_lines(characters, old_run, measure)
    new_lines = break_lines(characters, new_run, measure)
    add_lines(edit done.old_lines, at + 1, paragraph, old_lines)
    add_lines(edit done.new_lines, at + 1, paragraph, new_lines)

    if old_run != new_run { done.is_unchanged = false }
    if old_lines != new_lines {
      done.reflows.push(Reflow {
        paragraph: at + 1,
        before: texts_of(old_lines, characters),
        after: texts_of(new_lines, characters),
      })
    }
  }

  done
}

fn add_lines(edit lines: List<SetLine>, number: Int, paragraph: Paragraph, broken: [Line]) {
  flow = paragraph.style.flow()
  for line in broken { lines.push(SetLine { paragraph: number, line, flow }) }
}

fn missing_by_font(paragraphs: [Paragraph], fonts: FontUpdates) -> Map<Text, Both<List<Text>>> {
  var missing = Map<Text, Both<List<Text>>>()
  for id, font in fonts {
    texts = texts_in(id, paragraphs)
    missing[id] = Both {
      before: missing_from(font.before, texts),
      after: missing_from(font.after, texts),
    }
  }

  missing
}

fn texts_in(font: Str, paragraphs: [Paragraph]) -> List<Str> {
  from paragraphs

  paragraphs.filter(it => it.style.font == font).map(it => it.text)
}
