// The state of the browser, and what a carrier can do to it. This module knows nothing about keys
// or the screen.
import ./book { Book, Place }

// The state is copied for each key, so its large parts are Frozen.
pub type App {
  pub readonly book: Frozen<Book>,
  // The places on the screen.
  pub readonly rows: List<Place>,
  pub selected: Size = 0,
}

pub fn App.new(take book: Book) -> App {
  rows = book.places_in(:route)
  App { book: Frozen.of(book), rows }
}
