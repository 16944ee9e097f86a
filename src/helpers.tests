// What the tests share: nights, books, and ways to read the screen and the lists.
import time { Date }
import unicode
import extra/term_ui as ui
import extra/tui { Frame }
import ./app { App }
import ./book_file
import ./comparison { Mode, Shifts }
import ./view

// In January 2027, the 4th and the 11th are Mondays.
pub fn january(day: Int) -> Date { Date.of(2027, 1, day) else panic("January has 31 days") }

// `night(7).against(6)` means that tonight is 7 January 2027, and she last worked on the 6th.
pub type Night { date: Date }

pub fn night(day: Int) -> Night { Night { date: january(day) } }

pub fn Night.against(self, last_worked: Int) -> Shifts {
  Shifts { last_worked: january(last_worked), tonight: @date }
}

pub fn Night.against_december(self, last_worked: Int) -> Shifts {
  date = Date.of(2026, 12, last_worked) else panic("December has 31 days")
  Shifts { last_worked: date, tonight: @date }
}

pub fn app_for(book: Str, shifts: Shifts, mode: Mode = :changes) -> App {
  App.new(book_file.parse(book), shifts, mode)
}

// Returns what's wrong with a book, as "LINE: MESSAGE".
pub fn mistake_in(text: Str) -> Text {
  _ = book_file.parse(text) catch e { return "{e.line}: {e.message}" }
  "nothing"
}

// Returns a book in which Berg, at mailbox 0, has these lines, and Red cabin is the last mailbox.
// `missing` has any `no edition` lines, each with its line break. Without those, Berg's lines begin
// at line 7.
pub fn book_with(lines: Str, missing: Str = "") -> Text {
  """
    route R
    title POST Morning Post
    title FIN Finance Daily
    {missing}street Elm
    entrance 1
    mailbox Berg
    {lines}
    street Lake Lane
    entrance Cabins
    mailbox Red cabin
    """
}

pub const to_cabin = "to Lake Lane / Cabins / Red cabin"
pub const no_fin = "no edition FIN on 2027-01-06\n"

pub const sample: [u8] = embed "../sample/birch-hill.txt"

// Between Monday the 4th and Wednesday the 6th, Ann goes to her cabin and Cy goes on vacation.
pub const small_book = """
  route Birch Hill
  title POST Morning Post
  title FIN Finance Daily
  street Oak
    entrance 9
      note Door code 4471
      mailbox Ann
        takes POST daily
        move from 2027-01-05 through 2027-01-08 to Elm / Cabin / Ann
      mailbox Bo
        note Beware of the dog
        takes POST daily copies 2
        takes FIN mon-fri
    entrance 2
      mailbox Cy
        takes POST daily
        hold from 2027-01-06 through 2027-01-10
  street Elm
    entrance Cabin
      mailbox Ann
  street Ash
  """

pub const up = "\x1b[A"
pub const down = "\x1b[B"
pub const right = "\x1b[C"
pub const left = "\x1b[D"
pub const page_up = "\x1b[5~"
pub const page_down = "\x1b[6~"
pub const escape = "\x1b"

// Runs the view with no terminal.
pub data Browser { app: App, session: ui.Session }

pub fn Browser.new(take app: App, columns: Size = 120, rows: Size = 24) -> Browser {
  Browser { app, session: ui.Session.new((columns, rows)) }
}

pub fn Browser.render(edit self) -> Frame {
  edit app = @app
  @session.render((edit provider) => with ui.View = edit provider {
    view.show(edit app, _ => :saved("list.txt"))
  })
}

pub fn Browser.press(edit self, keys: Str) -> Frame {
  @session.send_keys(keys)
  @render()
}

// Puts single spaces between words, and leaves out the borders and the scrollbar.
pub fn squeezed(text: Str) -> Text {
  unicode.words(text.replace("│", " ").replace("┃", " ")).join(" ")
}

// The words of the selected row, and of the whole screen.
pub data Seen { row: Text, screen: Text }

pub fn shown_after(take app: App, keys: Str, columns: Size = 120) -> Seen {
  var browser = Browser(app, columns)
  frame = browser.press(keys)
  Seen { row: squeezed(ui.highlighted_text(frame)), screen: squeezed(frame.text()) }
}

// Returns the words for each stop on the pocket list or the news list.
pub fn stops_on_list(app: App) -> List<Text> {
  app.pocket_list().split_text("[ ] ").list()[1..].map(entry => squeezed(entry.cut_text("---").0))
}

// Returns each stop on the pocket list, and expects its row on the screen to say the same.
pub fn changes(book: Str, shifts: Shifts) -> List<Text> {
  app = app_for(book, shifts)
  stops = stops_on_list(app)
  for at, stop in stops {
    row = shown_after(app, "n".repeat(at + 1)).row
    expect row.words().filter(word => not ["*", "POST:", "FIN:"].has(word)).sorted()
      == "{stop} changed".words().list().sorted()
  }

  stops
}

// Returns each stop on the news list, and expects its row on the screen to say all of that too.
pub fn news(book: Str, shifts: Shifts) -> List<Text> {
  app = app_for(book, shifts, :news)
  stops = stops_on_list(app)
  for at, stop in stops {
    row = shown_after(app, "n".repeat(at + 1)).row
    expect row.starts_with("! {stop.cut(' ').0}") and row.contains(" news ")
    for word in stop.words() { expect row.words().has(word) }
  }

  screen = shown_after(app, "").screen
  expect if stops.is_empty() {
    not screen.contains("!")
  } else {
    screen.contains(" {stops.size} news")
  }

  stops
}
