import ./helpers { app_for, book_with, night, small_book }

test "it lists the changed stops in walking order, and no others" {
  expect app_for(small_book, night(6).against(4)).pocket_list() == """
    Birch Hill
    Tonight:     Wed 6 Jan 2027
    Last worked: Mon 4 Jan 2027
    Carry:       3 POST (-1)
                 1 FIN
    3 stops have changed.
    --------------------------------
    OAK
    9
    (Door code 4471)
    [ ] Ann
        0 POST (-1)
          moved to Elm / Cabin / Ann
          through Fri 8 Jan
    2
    [ ] Cy
        0 POST (-1)
          on hold through Sun 10 Jan
    --------------------------------
    ELM
    Cabin
    [ ] Ann
        1 POST (+1)
          moved here from Oak / 9 /
          Ann through Fri 8 Jan

    """
}

test "a changed stop has its notes, and all of tonight's papers" {
  bo = "[ ] Bo\n    (Beware of the dog)\n    2 POST\n    1 FIN (+1)\n      comes on Mondays\n"
  expect app_for(small_book, night(4).against(3)).pocket_list().ends_with(bo)
}

test "it says so if nothing has changed" {
  expect app_for(small_book, night(11).against(4))
    .pocket_list()
    .ends_with("1 FIN\nNo stop has changed.\n")
}

test "long and wide names are wrapped to fit, and not cut off" {
  name = each("x", "é", "山", "x ").repeat(50)
  slip = app_for(book_with("mailbox {name}\ntakes POST mon"), night(5).against(4)).pocket_list()
  expect slip.lines().all(line => unicode.display_width(line) <= 32)
  expect slip.words().list().join("").contains(name.replace(" ", ""))
}

test "a long count to carry stays on one line" {
  papers = "takes AFTENPOSTEN daily copies 120\ntakes AFTENPOSTEN wed copies 12"
  slip = app_for(book_with("title AFTENPOSTEN A\n{papers}"), night(6).against(4)).pocket_list()
  expect slip.contains("Carry:\n           132 AFTENPOSTEN (+12)\n1 stop has changed.")
}

test "the news list has the pocket list's layout and notes, and leaves out the routine" {
  expect app_for(small_book, night(11).against(10), :news).pocket_list() == """
    NEWS
    Birch Hill
    Tonight:     Mon 11 Jan 2027
    Last worked: Sun 10 Jan 2027
    Carry:       4 POST (+1)
                 1 FIN
    1 stop has news.
    --------------------------------
    OAK
    2
    [ ] Cy
        1 POST (+1)
          back from hold

    """
  expect app_for(small_book, night(5).against(4), :news)
    .pocket_list()
    .contains("OAK\n9\n(Door code 4471)\n[ ] Ann\n")
}

const readme: [u8] = embed "../README.md"
const elm: [u8] = embed "../sample/elm.txt"

test "README.md shows its example's book, and the list that it prints" {
  book = elm.utf8_lossy()
  for shown in [book, app_for(book, night(6).against(4)).pocket_list()] {
    expect readme.contains("```text\n{shown}```")
  }
}
