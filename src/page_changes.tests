import ./lines { Line }
import ./pagination { Flow }

// Sets paragraphs, given where each of their lines ends, two lines to a page.
fn paged(paragraphs: [List<Int>], overflows: Bool = false) -> Paged {
  var lines = List<SetLine>()
  for at, ends in paragraphs {
    for index, end in ends {
      line = Line { start: ends.get(index - 1) else 0, end, overflows }
      lines.push(SetLine { paragraph: at + 1, line, flow: Flow { leading: 10 } })
    }
  }

  Paged(lines, 20)
}

test "a page changes if a line's paragraph, start, end or overflow does" {
  expect changed_pages(paged([[2, 5]]), paged([[2, 5]])) == []
  expect changed_pages(paged([[2, 5]]), paged([[3, 5]])) == [1]
  expect changed_pages(paged([[2, 5]]), paged([[2, 5]], overflows: true)) == [1]

  // On page 2, only the paragraphs' numbers differ. Page 3 is on one side alone.
  (short, long) = (paged([[5], [1], [1], [1]]), paged([[2, 5], [1], [1], [1]]))
  expect changed_pages(short, long) == [1, 2, 3] and changed_pages(long, short) == [1, 2, 3]
}

test "a page between two changed pages may stay as it is" {
  expect changed_pages(paged([[1, 3, 5, 7, 9, 12]]), paged([[2, 3, 5, 7, 10, 12]])) == [1, 3]
}

test "a page can start elsewhere in one paragraph, which then doesn't move" {
  (before, after) = (paged([[1], [2, 5]]), paged([[1], [3, 5]]))
  expect before.page_starts() == [(1, 0), (2, 2)] and after.page_starts() == [(1, 0), (2, 3)]
  expect moves(before, after) == []
}

test "a paragraph moves with its first line, even if that's blank" {
  (before, after) = (paged([[5], [0], [1], [1, 2]]), paged([[2, 5], [0], [1], [1, 2]]))
  expect moves(before, after)
    == [Move { paragraph: 2, before: 1, after: 2 }, Move { paragraph: 4, before: 2, after: 3 }]
}
