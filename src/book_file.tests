import ./helpers { book_with, january, mistake_in }

const one_mailbox = "route R\nstreet Elm\nentrance 1\nmailbox Ann\n"

test "places keep the order of their lines, and a street can be walked twice" {
  route = parse("route R\nstreet Oak\nentrance 9\nentrance 2\nstreet Elm\nstreet Oak\nentrance 1")
  expect route.streets.map(street => copy street.name) == ["Oak", "Elm", "Oak"]
  expect route.places_in(:street(0)) == [:entrance(0), :entrance(1)]
  expect route.places_in(:street(1)).is_empty()
  expect route.places_in(:street(2)) == [:entrance(2)]
}

test "spacing, comments, CR LF and a byte-order mark don't matter" {
  untidy = "\u{feff}# Hello\r\nroute  R\r\n\r\n street\tElm \r\nentrance 1\r\n  mailbox Ann"
  expect parse(untidy) == parse(one_mailbox)
}

test "a note belongs to the place above it" {
  route = parse("route R\nstreet Elm\nnote Icy\nentrance 1\nnote Key #4\nmailbox Ann\nnote Dog")
  expect route.streets[0].notes == ["Icy"] and route.entrances[0].notes == ["Key #4"]
  expect route.mailboxes[0].notes == ["Dog"]
}

test "a line that's out of place is refused" {
  expect mistake_in("") == "1: {route_comes_first}"
  expect mistake_in("\nstreet Elm") == "2: {route_comes_first}"
  expect mistake_in("route R\nroute S") == "2: a book has only one route"
  expect mistake_in("route R\nentrance 1") == "2: an entrance belongs under a street"
  expect mistake_in("route R\nnote Icy").starts_with("2: a note belongs under")
  expect mistake_in("{one_mailbox}street Oak\nmailbox Bo")
    == "6: a mailbox belongs under an entrance"
}

test "a line that makes no sense is refused" {
  expect mistake_in("route R\nstret Elm") == "2: a line can't begin with 'stret'"
  expect mistake_in("route R\nstreet") == "2: this line needs a name or some text"
  expect mistake_in("route R\nstreet \x1b[2J") == "2: this line has a control character"
}

test "two mailboxes can't have the same address" {
  expect mistake_in("{one_mailbox}mailbox ANN") == "5: there's already a mailbox at Elm / 1 / ANN"
  expect mistake_in("{one_mailbox}entrance 2\nmailbox Ann") == "nothing"
}

// The next line after this is line 6.
const with_title = "{one_mailbox}title POST Morning Post\n"

test "a subscription is due on its weekdays, between its dates" {
  route = parse("{with_title}takes post mon-wed through 2027-01-11 copies 2 from 2027-01-05")
  paper = route.subscriptions[0]
  expect route.titles == [Title { code: "POST", name: "Morning Post" }] and paper.order.copies == 2
  expect [4, 5, 6, 7, 11, 12].map(day => paper.whereabouts(january(day)))
    == [:before_first_paper, :home, :home, :day_off, :home, :ended]
}

test "a title or a subscription that makes no sense is refused" {
  (line, message) = each(
    ("title post Evening Post", "there's already a title post"),
    ("title FIN", "write a code and a name, as in: title POST Morning Post"),
    ("takes POST", "write a title and days, as in: takes POST mon-sat"),
    ("takes FIN daily", "no title FIN is listed above"),
    ("takes POST often", "'often' isn't days such as daily, mon-sat or wed,fri"),
    ("takes POST mon, tue", "'mon,' isn't days such as daily, mon-sat or wed,fri"),
    ("takes POST mon tue", "'tue' isn't one of: copies, from, through"),
    ("takes POST mon from", "'from' needs a value after it"),
    ("takes POST mon copies 2 copies 3", "'copies' is given twice"),
    ("takes POST mon copies 0", "'0' isn't a number of copies"),
    ("takes POST mon copies 1000000001", "'1000000001' isn't a number of copies"),
    ("takes POST mon from 2027-02-29", "'2027-02-29' isn't a date such as 2027-01-06"),
    ("takes POST mon from 2027-01-05 through 2027-01-04", "this ends before it begins"),
  )
  expect mistake_in("{with_title}{line}") == "6: {message}"
}

// The next line after this is line 4.
const two_titles = "route R\ntitle POST Post\ntitle FIN Finance\n"

test "a 'no edition' line is for one title and one night, and may be repeated" {
  once = "{two_titles}no edition fin on 2027-01-06\nno edition FIN on 2027-01-13\n"
  titles = parse(once).titles
  expect titles[0].editions.value == Editions.new()
  expect january(1).through(january(31)).filter(night => not titles[1].editions.has(night))
    == [january(6), january(13)]
  expect parse("{once}no edition FIN on 2027-01-06") == parse(once)
}

test "a 'no edition' line that makes no sense is refused" {
  (line, message) = each(
    ("no edition SPORT on 2027-01-06", "no title SPORT is listed above"),
    ("no edition FIN on 2027-02-30", "'2027-02-30' isn't a date such as 2027-01-06"),
    ("no edition FIN", no_edition_form),
    ("no edition", no_edition_form),
    ("no FIN on 2027-01-06", no_edition_form),
    ("no edition FIN on", "'on' needs a value after it"),
    ("no edition FIN 2027-01-06", "'2027-01-06' isn't one of: on"),
    ("no edition FIN on 2027-01-06 through 2027-01-08", "'through' isn't one of: on"),
    ("no edition FIN on 2027-01-06 on 2027-01-07", "'on' is given twice"),
  )
  expect mistake_in("{two_titles}{line}\nstreet Elm") == "4: {message}"
}

test "a 'no edition' line is refused after the first street, or above a title" {
  line = "no edition FIN on 2027-01-13"
  places = each("street Elm", "street Elm\nentrance 1", "street Elm\nentrance 1\nmailbox Berg")
  expect mistake_in("{two_titles}{places}\n{line}")
    == "{4 + places.lines().size}: {no_edition_goes}"
  expect mistake_in("{two_titles}{line}\n{line}\ntitle SUN The Sun")
    == "4: {no_edition_goes}, but line 6 is a title"
  expect mistake_in("{two_titles}{line}\n{places}\ntitle SUN The Sun").starts_with("4: ")
  expect mistake_in("route R\n{line}\ntitle FIN Finance").starts_with("2: ")
}

test "a subscription belongs to a mailbox" {
  expect mistake_in("{with_title}entrance 2\ntakes POST daily")
    == "7: this line belongs under a mailbox"
}

// Berg takes two titles, and these lines begin at line 9. Her cabin is mailbox 2, and has a slash
// in its name.
fn with_two_papers(lines: Str) -> Text {
  book_with("takes POST daily\ntakes FIN mon-fri\n{lines}") + "\nmailbox 1/2"
}

// Returns the mailbox that gets a subscription's paper on each night from Thursday to Monday.
fn mailboxes_of(text: Str, subscription: Size) -> List<Size?> {
  paper = parse(text).subscriptions[subscription]
  [7, 8, 9, 10, 11].map(day => paper.delivered_to(january(day)))
}

test "a hold stops every title from its first night through its last" {
  text = with_two_papers("hold from 2027-01-08 through 2027-01-10")
  expect mailboxes_of(text, 0) == [0, none, none, none, 0]
  expect mailboxes_of(text, 1) == [0, none, none, none, 0]
}

test "a hold also covers a subscription that's listed after it" {
  text = with_two_papers("hold from 2027-01-09\ntakes POST daily")
  expect mailboxes_of(text, 2) == [0, 0, none, none, none]
}

test "a moved paper keeps its weekdays" {
  text = with_two_papers("move from 2027-01-08 to lake lane / cabins / 1/2")
  expect mailboxes_of(text, 0) == [0, 2, 2, 2, 2]
  expect mailboxes_of(text, 1) == [0, 2, none, none, 2]
}

test "one title can be forwarded while another is moved" {
  text = with_two_papers(
    "forward from 2027-01-08 only FIN to Way to Rome\nmove from 2027-01-08 only POST to Lake Lane / Cabins / 1/2"
  )
  expect mailboxes_of(text, 0) == [0, 2, 2, 2, 2]
  expect mailboxes_of(text, 1) == [0, none, none, none, none]
  expect parse(text).subscriptions[1].detours[0].to == :elsewhere("Way to Rome")
}

test "a paper can't have two destinations on one night" {
  move = "move from 2027-01-04 through 2027-01-08 to Lake Lane / Cabins / 1/2"
  (verb, ending) = each(
    ("forward", "to Rome"),
    ("forward", "only FIN to Rome"),
    ("move", "to Elm / 1 / Bo\nmailbox Bo"),
  )
  expect mistake_in(with_two_papers("{move}\n{verb} from 2027-01-08 {ending}"))
    == "10: line 9 has other plans for this paper on these nights"
  expect mistake_in(with_two_papers("{move}\n{verb} from 2027-01-09 {ending}")) == "nothing"
}

test "a clash names the line that it's with, among the mailbox's others" {
  others = "hold from 2027-01-01 only POST\nhold from 2027-01-01 through 2027-01-02 only FIN"
  clash = "forward from 2027-01-08 only FIN to Oslo\nforward from 2027-01-09 only FIN to Rome"
  expect mistake_in(with_two_papers("{others}\n{clash}"))
    == "12: line 11 has other plans for this paper on these nights"
}

test "a hold wins on a night that it shares with a move" {
  (only, post) = each(("", none), ("only FIN", some(2)))
  move = "move from 2027-01-04 through 2027-01-08 to Lake Lane / Cabins / 1/2"
  text = with_two_papers("{move}\nhold from 2027-01-08 {only}")
  expect mailboxes_of(text, 0)[1] == post
  expect mailboxes_of(text, 1) == [2, none, none, none, none]
}

test "a cabin's own hold doesn't stop a paper that was moved there" {
  text = with_two_papers("move from 2027-01-08 to Lake Lane / Cabins / 1/2")
  expect mailboxes_of("{text}\ntakes POST daily\nhold from 2027-01-01", 0) == [0, 2, 2, 2, 2]
}

test "holds may overlap" {
  text = with_two_papers(
    "hold from 2027-01-08 through 2027-01-09\nhold from 2027-01-09 through 2027-01-10"
  )
  expect mailboxes_of(text, 0) == [0, none, none, none, 0]
}

test "a hold or a move that makes no sense is refused" {
  (line, message) = each(
    ("hold", "say when this begins"),
    ("hold from 2027-01-04 only SUN", "no title SUN"),
    ("move from 2027-01-04", "end this line with 'to'"),
    ("move from 2027-01-04 to", "this line needs a name"),
    ("move from 2027-01-04 to Lake Lane / Cabins / 3", "no mailbox is at 'Lake Lane / Cabins / 3'"),
    ("move from 2027-01-04 to Elm / 1 / Berg", "this moves the papers to their own mailbox"),
    ("forward from 2027-01-04 to Lake Lane / Cabins / 1/2", "that's on this route"),
  )
  expect mistake_in(with_two_papers(line)).starts_with("9: {message}")
  expect mistake_in("{with_title}hold from 2027-01-04")
    .starts_with("6: this mailbox takes no paper")
}

test "a line can't hide behind a line break of another kind" {
  start = each("# Away", "note Dog", "mailbox Bo")
  mark = each("\r", "\x0b", "\x0c", "\u{85}", "\u{2028}", "\u{2029}")
  expect mistake_in(with_two_papers("{start}{mark}hold from 2027-01-08"))
    == "9: this line has an unusual line break in it. Save the book as plain text, with LF or CR LF"
  expect mistake_in(with_two_papers("{mark}{start}{mark}")) == "nothing"
}

const vocabulary = [
  "\n", "\nroute", "\ntitle", "\nstreet", "\nentrance", "\nmailbox", "\nnote", "\ntakes", "\nhold",
  "\nmove", "\nforward", "POST", "daily", "from 2027-01-04", "through", "only", "copies", "2", "to",
  "Elm / 1 / Ann", "é", "\nno", "edition", "on 2027-01-06",
]

test "any jumble of words is either a book or a mistake on one of its lines" (choices: List<u8>) {
  jumble = choices.map(choice => vocabulary[choice % vocabulary.size]).join(" ")
  text = "{with_title}takes POST daily\n{jumble}"
  _ = parse(text) catch e {
    expect 7 <= e.line <= text.lines().size
    return
  }
}
