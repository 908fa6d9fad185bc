// Says how a document's pages differ between two settings of its text.
import ./layouts { Length }
import ./pagination { Page, SetLine, paginate }

// A document's lines, and the pages that they're on. The first page is number 1.
pub type Paged { pub readonly lines: List<SetLine>, pub readonly pages: List<Page> }

pub fn Paged.new(take lines: List<SetLine>, page_height: Length) -> Paged {
  pages = paginate(lines, page_height)
  Paged { lines, pages }
}

// Returns none if there's no such page.
pub fn Paged.lines_on(self, number: Int) -> [SetLine]? {
  page = try @pages.get(number - 1)
  @lines[page.start..page.end]
}

pub fn changed_pages(before: Paged, after: Paged) -> List<Int> {
  var changed = List<Int>()
  for number in 1..max(before.pages.size, after.pages.size) + 1 {
    if before.lines_on(number) != after.lines_on(number) { changed.push(number) }
  }

  changed
}

// Where in the text each page starts, as a paragraph and a position in it.
pub fn Paged.page_starts(self) -> List<(Int, Int)> {
  @pages.map(page => (@lines[page.start].paragraph, @lines[page.start].line.start))
}

// The page that a paragraph's first line was on, and the one that it goes to.
pub data Move { paragraph: Int, before: Int, after: Int }

pub fn moves(before: Paged, after: Paged) -> List<Move> {
  (old_pages, new_pages) = (before.first_pages(), after.first_pages())
  var found = List<Move>()
  for at, old_page in old_pages {
    if old_page != new_pages[at] {
      found.push(Move { paragraph: at + 1, before: old_page, after: new_pages[at] })
    }
  }

  found
}

// The page that each paragraph starts on.
fn Paged.first_pages(self) -> List<Int> {
  var found = List<Int>()
  for done, page in @pages {
    for at in page.start..page.end {
      if @lines[at].line.start == 0 { found.push(done + 1) }
    }
  }

  found
}
