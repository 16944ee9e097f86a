// What the tests share: nights, books, and ways to read the screen and the lists.
import time { Date }
import unicode
import extra/term_ui as ui
import extra/tui { Frame }
import ./app { App }
import ./book_file
import ./comparison { Shifts }
import ./view

// In January 2027, the 4th and the 11th are Mondays.
pub fn january(day: Int) -> Date { Date.of(2027, 1, day) else panic("January has 31 days") }

pub fn shifts_of(last_worked: Int, tonight: Int) -> Shifts {
  Shifts { last_worked: january(last_worked), tonight: january(tonight) }
}

// Returns what's wrong with a book, as "LINE: MESSAGE".
pub fn mistake_in(text: Str) -> Text {
  _ = book_file.parse(text) catch e { return "{e.line}: {e.message}" }
  "nothing"
}

// Returns a book in which Berg, at mailbox 0, has these lines, and Red cabin is the last mailbox.
// `missing` has any `no edition` lines, each with its line break. Without those, Berg's lines begin
// at line 7.
pub fn book_with(lines: Str, missing: Str = "") -> Text {
  """
    route R
    title POST Morning Post
    title FIN Finance Daily
    {missing}street Elm
    entrance 1
    mailbox Berg
    {lines}
    street Lake Lane
    entrance Cabins
    mailbox Red cabin
    """
}

pub const to_cabin = "to Lake Lane / Cabins / Red cabin"
pub const no_fin = "no edition FIN on 2027-01-06\n"

pub const sample: [u8] = embed "../sample/birch-hill.txt"

// Between Monday the 4th and Wednesday the 6th, Ann goes to her cabin and Cy goes on vacation.
pub const small_book = """
  route Birch Hill
  title POST Morning Post
  title FIN Finance Daily
  street Oak
    entrance 9
      note Door code 4471
      mailbox Ann
        takes POST daily
        move from 2027-01-05 through 2027-01-08 to Elm / Cabin / Ann
      mailbox Bo
        note Beware of the dog
        takes POST daily copies 2
        takes FIN mon-fri
    entrance 2
      mailbox Cy
        takes POST daily
        hold from 2027-01-06 through 2027-01-10
  street Elm
    entrance Cabin
      mailbox Ann
  street Ash
  """

pub const up = "\x1b[A"
pub const down = "\x1b[B"
pub const right = "\x1b[C"
pub const left = "\x1b[D"
pub const page_up = "\x1b[5~"
pub const page_down = "\x1b[6~"
pub const escape = "\x1b"

// Runs the view with no terminal.
pub data Browser { app: App, session: ui.Session }

pub fn Browser.new(take app: App, columns: Size = 120, rows: Size = 24) -> Browser {
  Browser { app, session: ui.Session.new((columns, rows)) }
}

pub fn Browser.render(edit self) -> Frame {
  edit app = @app
  @session.render((edit provider) => with ui.View = edit provider {
    view.show(edit app, _ => :saved("list.txt"))
  })
}

pub fn Browser.press(edit self, keys: Str) -> Frame {
  @session.send_keys(keys)
  @render()
}

// Puts single spaces between words, and leaves out the borders and the scrollbar.
pub fn squeezed(text: Str) -> Text {
  unicode.words(text.replace("│", " ").replace("┃", " ")).join(" ")
}

// The words of the selected row, and of the whole screen.
pub data Seen { row: Text, screen: Text }

pub fn shown_after(take app: App, keys: Str, columns: Size = 120) -> Seen {
  var browser = Browser(app, columns)
  frame = browser.press(keys)
  Seen { row: squeezed(ui.highlighted_text(frame)), screen: squeezed(frame.text()) }
}

// Returns the words for each stop on the pocket list or the news list.
pub fn stops_on_list(app: App) -> List<Text> {
  app.pocket_list().split_text("[ ] ").list()[1..].map(entry => squeezed(entry.cut_text("---").0))
}
