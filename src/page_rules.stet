// Where a document's pages have to end, said apart from the code that cuts them. Only claims use
// this module. Every position is a count of lines, and every height is in hundredths of a point.
import ./pagination { Page, SetLine }

pub spec data Galley { lines: List<SetLine>, page_height: Int }

// Whether these pages hold each of so many lines once and in order, and none is empty.
pub spec fn hold_lines(pages: [Page], line_count: Int) -> Bool {
  (pages.last()?.end else 0) == line_count and every i in 0..pages.size {
    pages[i].start == (if i == 0 { 0 } else { pages[i - 1].end })
      and 0 <= pages[i].start < pages[i].end <= line_count
  }
}

pub spec fn Galley.breaks_into(self, pages: [Page]) -> Bool {
  hold_lines(pages, @lines.size) and every page in pages { @is_page(page.start, page.end) }
}

// A page ends at the last allowed place that fits. If there's none, it takes all the lines that
// fit.
pub spec fn Galley.is_page(self, start: Int, end: Int) -> Bool {
  @fits(start, end)
    and (@may_end(end) or every earlier in start + 1..end { not @may_end(earlier) })
    and every later in end + 1..@lines.size + 1 {
      if @fits(start, later) { @may_end(end) and not @may_end(later) }
    }
}

pub spec fn Galley.fits(self, start: Int, end: Int) -> Bool {
  @height(start, end) <= @page_height and every at in start + 1..end { not @must_end(at) }
}

pub spec fn Galley.must_end(self, at: Int) -> Bool {
  @lines.get(at) is some(next) and @is_between_paragraphs(at) and next.flow.new_page
}

pub spec fn Galley.may_end(self, at: Int) -> Bool {
  last = @lines.get(at - 1) else return false
  if at == @lines.size or @must_end(at) { return true }
  if @is_between_paragraphs(at) { return not last.flow.keep_with_next }
  not (@lines[at].flow.widow_control
    and (@is_between_paragraphs(at - 1) or @is_between_paragraphs(at + 1)))
}

// The document's two ends count too.
spec fn Galley.is_between_paragraphs(self, at: Int) -> Bool {
  @lines.get(at - 1)?.paragraph != @lines.get(at)?.paragraph
}

// What these lines take, if the first is at the top of a page.
pub spec fn Galley.height(self, start: Int, end: Int) -> Int {
  decreases end - start

  if end <= start { return 0 }
  last = @lines.get(end - 1) else return 0
  has_space = end - 1 > start and @is_between_paragraphs(end - 1)
  space = if has_space { last.flow.space_before.units } else { 0 }
  @height(start, end - 1) + space + last.flow.leading.units
}

pub proof fn more_lines_take_more(galley: Galley, start: Int, end: Int, later: Int) {
  require 0 <= start <= end <= later <= galley.lines.size
  claim galley.height(start, end) <= galley.height(start, later)
  decreases later - end

  if end < later { more_lines_take_more(galley, start, end, later - 1) }
}
