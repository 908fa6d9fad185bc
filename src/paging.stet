// The shape of every list's query and reply, and where a page of comparisons ends.
import json { Json }
import server/http
import ./paragraphs { max_text_size }

// In the slowest fonts, comparing this many bytes takes about 3 s.
pub const max_page_text = 10 * max_text_size

type PageSize = Int where 1 <= it <= 200

// `from` is the `next` of the page before.
pub data Wanted { from: Text = "", limit: PageSize = 50 }
pub Wanted is http.Query

// The limit for a page whose items each have to be compared, given their bytes of text.
pub fn Wanted.limit_for(self, text_sizes: [Size]) -> PageSize {
  claim result <= @limit
  claim min(result, text_sizes.size) == 1 or text_sizes.first_items(result).sum() <= max_page_text

  // A page ends early only if the next item wouldn't fit.
  claim result == @limit
    or (result < text_sizes.size and text_sizes[..=result].sum() > max_page_text)

  var total = 0
  for at, size in text_sizes.first_items(@limit) {
    total += size
    if total > max_page_text and at > 0 { return at }
  }

  @limit
}

expect Wanted { limit: 200 }.limit_for(List.filled(200, 12_500)) == 200
expect Wanted { limit: 200 }.limit_for(List.filled(200, 12_501)) == 199
expect Wanted { limit: 7 }.limit_for(List.filled(200, 250_000)) == 7

pub data ListPage<T> { items: List<T>, next: Text? }
pub ListPage<T: Json> is Json { writes_null = true }
