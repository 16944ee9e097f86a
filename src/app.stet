// The state of the browser, and what a carrier can do to it. This module knows nothing about keys
// or the screen.
import ./book { Book, Place }
import ./comparison { Comparison, Mode, Shifts }
import ./picker { Picker, Step }
import ./pocket
import ./remarks { Remark }

// How an attempt to save the pocket list went.
pub type Saving = saved(file: Text) | failed(reason: Text)

pub data Preview { lines: Frozen<List<Text>>, saving: Saving? = none }

// The state is copied for each key, so its large parts are Frozen.
pub type App {
  pub readonly book: Frozen<Book>,
  pub readonly comparison: Frozen<Comparison>,
  pub readonly remarks: Frozen<List<List<Remark>>>,
  pub readonly opened: Place = :route,
  // The places inside the one that's open.
  pub readonly rows: List<Place>,
  pub selected: Size = 0,
  // This is set while the calendar is showing.
  pub picker: Picker? = none,
  // This is set while the pocket list is showing.
  pub preview: Preview? = none,
}
  // The comparison and the remarks are always those of this book, the two nights and the mode.
  claim @comparison.is_for(@book)
  claim remarks.explain(@remarks, @book, @comparison.shifts, @comparison.mode)
  // The rows are the places inside the one that's open, with none left out.
  claim @book.has(@opened) and @book.lists(@rows, @opened)
  // Nothing changes the book, and only the calendar changes the nights.
  claim every method { @book == old @book }
  claim every method except [confirm_date] { @comparison.shifts == old @comparison.shifts }
  // Picking other nights stays in the news.
  claim every method except [switch_mode] { @comparison.mode == old @comparison.mode }

pub fn App.new(take book: Book, shifts: Shifts, mode: Mode = :changes) -> App {
  claim result.book == old book and result.comparison.shifts == shifts
  claim result.comparison.mode == mode

  rows = book.places_in(:route)
  comparison = Frozen.of(Comparison.new(book, shifts, mode))
  explained = Frozen.of(remarks.by_mailbox(book, comparison))
  App { book: Frozen.of(book), comparison, remarks: explained, rows }
}

pub fn App.start_picking(edit self, step: Step) { @picker = Picker.new(step, @comparison.shifts) }

// The nights change only once both have been picked, and the carrier keeps her place in the book.
pub fn App.confirm_date(edit self) {
  claim if old @picker is some(picked) and picked.step is :last_worked {
    @comparison.shifts.tonight == picked.shifts.tonight
      and @comparison.shifts.last_worked == picked.cursor
  } else {
    @comparison.shifts == old @comparison.shifts
  }

  // The first date that's confirmed is kept as tonight, while the other is picked.
  claim if old @picker is some(first) and first.step is :tonight {
    @picker is some(second)
      and second.step is :last_worked
      and second.shifts.tonight == first.cursor
  }

  edit picking = @picker else return
  shifts = picking.confirm() else return
  @picker = none
  @comparison = Frozen.of(Comparison.new(@book, shifts, @comparison.mode))
  @remarks = Frozen.of(remarks.by_mailbox(@book, @comparison))
}

// Goes from the changes to the news or back, and keeps the carrier's place.
pub fn App.switch_mode(edit self) {
  claim @comparison.mode != old @comparison.mode
  claim @opened == old @opened and @selected == old @selected

  mode: Mode = if @comparison.mode is :news { :changes } else { :news }
  @comparison = Frozen.of(Comparison.new(@book, @comparison.shifts, mode))
  @remarks = Frozen.of(remarks.by_mailbox(@book, @comparison))
}

pub fn App.pocket_list(self) -> Text { pocket.text(@book, @comparison, @remarks) }

pub fn App.show_pocket_list(edit self) {
  @preview = Preview { lines: Frozen.of(@pocket_list().lines().map(line => copy line)) }
}

pub fn App.selected_place(self) -> Place? { @rows.get(@selected) }

pub fn App.open_selected(edit self) {
  if @selected_place() is some(place) { @open(place) }
}

// Goes up a level, and selects the place that was open.
pub fn App.go_back(edit self) { @go_to(@opened) }

// Selects the next marked mailbox along the route. After the last one, it starts over.
pub fn App.go_to_next_mark(edit self) {
  marked = @comparison.marked
  if marked.is_empty() { return }
  here = @position()
  next = marked.find_where(at => @book.walking_order(:mailbox(at)) > here) else 0
  @go_to(:mailbox(marked[next]))
}

pub fn App.go_to_previous_mark(edit self) {
  marked = @comparison.marked
  if marked.is_empty() { return }
  here = @position()
  previous =
    marked.find_last_where(at => @book.walking_order(:mailbox(at)) < here) else marked.size - 1
  @go_to(:mailbox(marked[previous]))
}

fn App.position(self) -> (Int, Int, Int) { @book.walking_order(@selected_place() else @opened) }

fn App.open(edit self, place: Place) {
  proved require @book.has(place)

  @opened = place
  @rows = @book.places_in(place)
  @selected = 0
}

fn App.go_to(edit self, place: Place) {
  outer = @book.around(place) else return
  @open(outer)
  @selected = @rows.find(place) else panic("a place is inside the one around it")
}
