// Writes a long text while the other cores make the rest of it.
import ./buffer { Buffer }

const pages_per_round = 6

// Calls `make_page` for each page on any core, and passes the text to `write` in order.
pub fn stream<E>(
  page_count: Size,
  make_page: pure fn(Int, edit Buffer),
  write: nonblocking fn([u8]) fails E,
) {
  var rounds = List.filled(2, List.filled(pages_per_round, Buffer.new()))
  _ = rounds.pipeline(
    page_count.ceil_div(pages_per_round),
    (round, edit pages) => {
      first = round * pages_per_round
      pages.truncate(page_count - first)
      pages.parallel_each((at, edit page) => {
        page.clear()
        make_page(first + at, edit page)
      })

      true
    },
    (_, edit pages) => for page in pages { write(page.written()) },
  )
}
