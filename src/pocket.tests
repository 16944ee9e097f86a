import ./book_file
import ./comparison { Mode }
import ./helpers { shifts_of, small_book }

fn list_for(source: Str, last_worked: Int, tonight: Int, mode: Mode = :changes) -> Text {
  book = book_file.parse(source)
  comparison = Comparison.new(book, shifts_of(last_worked, tonight), mode)
  text(book, comparison, remarks.by_mailbox(book, comparison))
}

test "it lists the changed stops in walking order, and no others" {
  expect list_for(small_book, 4, 6) == """
    Birch Hill
    Tonight:     Wed 6 Jan 2027
    Last worked: Mon 4 Jan 2027
    Carry:       3 POST (-1)
                 1 FIN
    3 stops have changed.
    --------------------------------
    OAK
    9
    (Door code 4471)
    [ ] Ann
        0 POST (-1)
          moved to Elm / Cabin / Ann
          through Fri 8 Jan
    2
    [ ] Cy
        0 POST (-1)
          on hold through Sun 10 Jan
    --------------------------------
    ELM
    Cabin
    [ ] Ann
        1 POST (+1)
          moved here from Oak / 9 /
          Ann through Fri 8 Jan

    """
}

test "a changed stop has its notes, and all of tonight's papers" {
  bo = "[ ] Bo\n    (Beware of the dog)\n    2 POST\n    1 FIN (+1)\n      comes on Mondays\n"
  expect list_for(small_book, 3, 4).ends_with(bo)
}

test "it says so if nothing has changed" {
  expect list_for(small_book, 4, 11).ends_with("1 FIN\nNo stop has changed.\n")
}

test "long and wide names are wrapped to fit, and not cut off" {
  name = each("x", "é", "山", "x ").repeat(50)
  slip = list_for("route R\ntitle P Post\nstreet S\nentrance 1\nmailbox {name}\ntakes P mon", 4, 5)
  expect slip.lines().all(line => unicode.display_width(line) <= 32)
  expect slip.words().list().join("").contains(name.replace(" ", ""))
}

test "a long count to carry stays on one line" {
  papers = "takes AFTENPOSTEN daily copies 120\ntakes AFTENPOSTEN wed copies 12"
  slip = list_for("route R\ntitle AFTENPOSTEN A\nstreet S\nentrance 1\nmailbox Ann\n{papers}", 4, 6)
  expect slip.contains("Carry:\n           132 AFTENPOSTEN (+12)\n1 stop has changed.")
}

test "the news list has the pocket list's layout and notes, and leaves out the routine" {
  expect list_for(small_book, 10, 11, :news) == """
    NEWS
    Birch Hill
    Tonight:     Mon 11 Jan 2027
    Last worked: Sun 10 Jan 2027
    Carry:       4 POST (+1)
                 1 FIN
    1 stop has news.
    --------------------------------
    OAK
    2
    [ ] Cy
        1 POST (+1)
          back from hold

    """
  expect list_for(small_book, 4, 5, :news).contains("OAK\n9\n(Door code 4471)\n[ ] Ann\n")
}
