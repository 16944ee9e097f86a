// These tests run the real main on a fake terminal. Time is simulated, so waiting takes no time.
import sockets { FakeSignals }
import system { FakeDisk, FakeEnv, FakeLog, FakeStdin, FakeStdout }
import unix { FakeTerminal }
import ./helpers { small_book }

fn disk_with_book() -> FakeDisk {
  var disk = FakeDisk.new()
  disk.files["book.txt"] = copy small_book.bytes
  disk
}

with Env = FakeEnv { vars: Map(), arguments: ["book.txt"] },
  Fs, Disk, FileInfo, FileControl = disk_with_book(),
  Log = FakeLog.new(),
  Signals = FakeSignals.new(),
  Stdin = FakeStdin { input: [], stays_open: true },
  Stdout, Console = FakeStdout.new(),
  Terminal = FakeTerminal.new()

test "q quits, and the terminal is put back" {
  // If the q were lost, the program would rightly keep running.
  run_as_written()
  Stdin.after(2s, "q")
  expect main() == 0 and Terminal.mode is :normal
  expect Stdout.out.contains("Birch Hill")
}

test "Ctrl-C isn't a success" {
  run_as_written()
  Stdin.after(1s, "\x03")
  expect main() == 130
}

test "the terminal is put back after SIGTERM" {
  run_as_written()  // If the signal were lost, the program would rightly keep running.
  Signals.after(1s, :term)
  _ = main()
  expect Terminal.mode is :normal and Signals.exit_signal == :term
}

test "it says so if there's no terminal" {
  Terminal.attached = false
  expect main() == 1 and Log.lines.any(line => line.contains("can't use the terminal"))
}

const not_utf8 = "this line isn't UTF-8. Retype it, or save the book as UTF-8"

test "a mistake in the book is reported with its line" {
  Fs.files["book.txt"] = copy "route R\nstret Elm".bytes
  expect main() == 1
  expect Log.lines == ["paper-route: book.txt, line 2: a line can't begin with 'stret'"]
}

test "a book that isn't UTF-8 is reported with the first line that isn't" {
  start = "route R\ntitle POST Post\ntitle FIN Finance\nstreet Elm\nentrance 1\nmailbox Bj"
  middle = "rn\ntakes POST daily\nstreet Lake Lane\nentrance S"
  Fs.files["book.txt"] = concat([start, [0xf8], middle, [0xf8], "r\nmailbox Red cabin"])
  expect main() == 1
  expect Log.lines == ["paper-route: book.txt, line 6: {not_utf8}"]
}

test "bytes that aren't UTF-8 are found on any line" {
  // These are Latin-1, a character that's cut off, and half of a UTF-16 pair.
  samples: List<List<u8>> = [[0xf8], [0xe2, 0x82], [0xed, 0xa0, 0x80]]
  lines = ["\u{feff}route Ø", "", "# Café", "street Elm"]
  (at, ending) = (each(0..lines.size), each("\n", "\r\n"))
  rest = lines[at + 1..].map(line => "{ending}{line}").join("")
  Fs.files["book.txt"] = concat([lines[..at + 1].join(ending), each(samples), rest])
  expect main() == 1
  expect Log.lines == ["paper-route: book.txt, line {at + 1}: {not_utf8}"]
}

test "a book that's missing is reported" {
  Fs.files.clear()
  expect main() == 1 and Log.lines.any(line => line.contains("can't read the book"))
}

test "the night last worked can't be after tonight" {
  Env.arguments = ["book.txt", "--tonight", "2027-01-06", "--last", "2027-01-07"]
  expect main() == 2 and Log.lines.any(line => line.contains("--last is after tonight"))
}

test "it asks for the nights that the command line leaves out" {
  run_as_written()
  (options, asked) = each(
    ("", "What date is on"),
    ("--tonight 2027-01-06", "Which night did"),
    ("--tonight 2027-01-06 --last 2027-01-04", "nothing"),
  )
  Env.arguments = "book.txt {options}".words().map(word => copy word)
  Stdin.after(1s, "q")
  expect main() == 0
  for question in ["What date is on", "Which night did"] {
    expect Stdout.out.contains(question) == (question == asked)
  }
}

test "--print writes the pocket list, and needs no terminal" {
  run_as_written()
  Terminal.attached = false
  Env.arguments = ["book.txt", "--print", "--tonight", "2027-01-06"]
  expect main() == 0 and Stdout.out.starts_with("Birch Hill\n")
  expect Stdout.out.contains("Last worked: Tue 5 Jan 2027") and Stdout.out.contains("[ ] Cy")
}

test "--print --news writes the news list" {
  run_as_written()
  Terminal.attached = false
  Env.arguments = ["book.txt", "--print", "--news", "--tonight", "2027-01-11"]
  expect main() == 0 and Stdout.out.starts_with("NEWS\nBirch Hill\n")
  expect Stdout.out.contains("[ ] Cy") and not Stdout.out.contains("[ ] Bo")
}

// Opens the pocket list for Monday and Wednesday, asks to save it, and quits.
fn save_list(options: [Text]) {
  run_as_written()
  Env.arguments = ["book.txt", "--tonight", "2027-01-06", "--last", "2027-01-04"]
  Env.arguments.extend(options)
  Stdin.after(1s, "ps")
  Stdin.after(2s, "q")
  expect main() == 0
}

test "s saves the same list that --print writes" {
  save_list([])
  save_list(["--out", "slip.txt"])
  Stdout.out.clear()
  Env.arguments = ["book.txt", "--tonight", "2027-01-06", "--last", "2027-01-04", "--print"]
  expect main() == 0
  expect Fs.files["pocket-list.txt"] == Stdout.out and Fs.files["slip.txt"] == Stdout.out
}

test "--news starts in the news, where s saves the list that --print --news writes" {
  save_list(["--news"])
  Stdout.out.clear()
  Env.arguments.push("--print")
  expect main() == 0 and Stdout.out.starts_with("NEWS\n")
  expect Fs.files["pocket-list.txt"] == Stdout.out
}

test "the pocket list never replaces the book" {
  save_list(["--out", each("book.txt", "./book.txt")])
  expect Fs.files["book.txt"] == small_book and Stdout.out.contains("that would replace the book")
}

test "a save that fails is reported, and the browser carries on" {
  Fs.free_bytes = 0
  save_list([])
  expect Stdout.out.contains("Not saved") and not Fs.files.has("pocket-list.txt")
}

test "--print and --out don't go together" {
  Env.arguments = ["book.txt", "--print", "--out", "slip.txt"]
  expect main() == 2
}
