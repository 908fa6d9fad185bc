// How much a request may send, and how much time and work it may take. A route that names none of
// these options gets `max_body`, and the library's 30 s and 250 ms of CPU time.
import server/http
import ./document_layouts { max_blocks, max_styles }
import ./paging { PageSize }
import ./paragraphs { max_text_size }

pub const max_body = 65_536

// Comparisons are costly, so one customer mustn't take every slot.
pub const calls_per_customer = 8

// For saving a sample or a specimen. JSON may spend six bytes on each byte of the text.
pub const layout_upload = http.Options { max_body: 6 * max_text_size + 10_000 }

// Besides the text, each block and style has a name, which JSON may spend 480 bytes on.
pub const document_upload = http.Options {
  max_body: 6 * max_text_size + 1_000 * (max_blocks + max_styles) + 10_000,
}

// For saving or reading a whole draft, whose JSON can take longer than 250 ms to read or write.
pub const whole_draft = http.Options { max_body: 8_000_000, cpu: 1s }

// The longest that a read waits in one of the queues in src/turns.stet.
pub const max_wait = 40s

// For a read that takes a turn. It takes a few seconds alone, and several times that when every
// queue is full. That has to fit in what's left after `max_wait`. It may compute for only 40 times
// `cpu` in all.
pub const queued_read = http.Options { time_limit: 120s, cpu: 1500ms }

// For a release and a draft's notes, which compare every pair of a font's glyphs. They're for staff
// and take no turn, but they share the cores with the reads that do. With less `cpu` than those,
// they would give way to every one, for as long as a crowd keeps their core busy.
pub const draft_review = queued_read

// For a draft's specimens, which are for staff too. A page is at most `max_page_text` of work, and
// waits in no queue, so it needs less time than `queued_read`. It has the usual `cpu`, after which
// it gives way to other requests, so it gets twice the usual time.
pub const draft_specimens = http.Options { time_limit: 60s }

// The most text that one page of an impact list or of a draft's specimens compares. In the slowest
// fonts, this many bytes take about 3 s.
pub const max_page_text = 10 * max_text_size

// How many items such a page may have, given the caller's limit and each one's bytes of text.
pub fn page_size(limit: PageSize, text_sizes: [Size]) -> PageSize {
  claim result <= limit
  claim min(result, text_sizes.size) == 1 or text_sizes.first_items(result).sum() <= max_page_text

  // A page ends early only if the next item wouldn't fit.
  claim result == limit
    or (result < text_sizes.size and text_sizes[..=result].sum() > max_page_text)

  var total = 0
  for at, size in text_sizes.first_items(limit) {
    total += size
    if total > max_page_text and at > 0 { return at }
  }

  limit
}

expect page_size(200, List.filled(200, 12_500)) == 200
expect page_size(200, List.filled(200, 12_501)) == 199
expect page_size(7, List.filled(200, 250_000)) == 7
