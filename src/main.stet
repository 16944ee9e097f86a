// paper-route BOOK
//
// Loads a route book, and lets a carrier browse it on the terminal.
import cli
import io
import screen_io { ScreenIo }
import system
import terminal
import time { Date }
import zone
import extra/term_ui as ui
import ./app { App, Saving }
import ./book { Book }
import ./book_file
import ./comparison { Shifts }
import ./nights
import ./view

// Browses a newspaper route, and shows what has changed since you last walked it.
data Options {
  book: cli.File,
  tonight: Date?,      // the date on tonight's papers, such as 2027-01-06
  last_worked: Date?,  // the date on the papers that you last delivered
  news: Bool,          // show what isn't part of the weekly routine, instead of every change
  print: Bool,         // print the pocket list or the news list, instead of opening the browser
  out: cli.File?,      // where the browser saves the pocket list, instead of pocket-list.txt
}

Options is cli.Cli {
  book as "BOOK", tonight as "--tonight DATE", last_worked as "--last DATE", out as "--out FILE"
}

// Saving the pocket list is the only way in which the program writes to a file.
claim never uses files except [files.read, save_pocket_list]

type Failure { message: LogLine }

// How long the program has to finish after a signal such as SIGTERM.
const time_to_stop = 5s

fn read_book(options: Options) -> Book {
  bytes = io.read(options.book.path()) catch e {
    fail Failure { message: "can't read the book: {e}" }
  }

  book_file.parse(book_file.decode(bytes)) catch e {
    fail Failure { message: "{options.book}, line {e.line}: {system.unquoted_line(e.message)}" }
  }
}

fn tonight_by_the_clock() -> Date {
  local = zone.local(system.time_zone()) catch e {
    fail Failure { message: "can't tell the date, so give --tonight: {e}" }
  }

  nights.tonight_at(local.to_local(Clock.now()))
}

fn save_pocket_list(options: Options, list: Str) -> Saving {
  // The list is only saved once its file has been found not to be the book.
  claim before io.save(file, _) {
    any io.is_same_file(one, other) returned false { one == file and other == options.book.path() }
  }

  claim never uses files except [files.read, io.is_same_file, io.save]

  path: Path = if options.out is some(file) { file.path() } else { "pocket-list.txt" }
  {
    if io.is_same_file(path, options.book.path()) { return :failed("that would replace the book") }
    io.save(path, list)
  } catch e {
    return :failed("{e}")
  }

  :saved(path.display())
}

// Takes over the terminal, runs the view until it ends, and then puts the terminal back.
fn browse(edit app: App, options: Options) -> u8 {
  (ending, received) = terminal.full_screen(time_to_stop, screen => with ScreenIo = screen.io() {
    ui.run(edit app, (edit draft, edit provider) => with ui.View = edit provider {
      view.show(edit draft, list => save_pocket_list(options, list))
    })
  }) catch e {
    fail Failure { message: "can't use the terminal: {e}" }
  }

  // If a signal stopped the program, it exits by that signal once main has returned.
  if received is some(signal) { Signals.exit_with_signal(signal) }
  match ending {
    :quit => 0
    :interrupted => 130  // as a shell reports Ctrl-C
  }
}

fn run(options: Options) -> u8 {
  if options.print and options.out is not none {
    return cli.report(cli.invalid("paper-route", "--print writes to standard output, not to --out"))
  }

  tonight = options.tonight else tonight_by_the_clock()
  last_worked = options.last_worked else nights.night_before(tonight)
  if last_worked > tonight {
    return cli.report(cli.invalid("paper-route", "--last is after tonight, which is {tonight}"))
  }

  shifts = Shifts { last_worked, tonight }
  var app = App.new(read_book(options), shifts, if options.news { :news } else { :changes })
  if options.print {
    io.write_stdout(app.pocket_list()) catch e { fail Failure { message: "can't print: {e}" } }
    return 0
  }

  if options.last_worked is none {
    app.start_picking(if options.tonight is none { :tonight } else { :last_worked })
  }

  browse(edit app, options)
}

fn main() -> u8 {
  options = cli.read<Options>("paper-route") catch e { return cli.report(e) }
  run(options) catch failure { io.report(1, "paper-route: {failure.message}") }
}
