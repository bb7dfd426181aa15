// Prints a long text while the rest of it is still being made.
import cores
import io
import ./buffer { Buffer }

// Calls `make_page` for each page on any core, and prints the pages in order.
pub fn print_pages<P>(pages: [P], make_page: concurrent fn(P) -> Buffer) {
  _ = cores.fold(pages, :in_order, 0, make_page, (edit _, take out) => print(out.written()))
}

pub fn print(text: [u8]) {
  Stdout.write(text)
  if Stdout.flush() is :failed(reason) { fail io.Error { path: "standard output", reason } }
}
