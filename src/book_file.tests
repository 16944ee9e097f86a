// Returns what's wrong with a book, as "LINE: MESSAGE".
fn mistake_in(text: Str) -> Text {
  _ = parse(text) catch e { return "{e.line}: {e.message}" }
  "nothing"
}

const one_mailbox = "route R\nstreet Elm\nentrance 1\nmailbox Ann\n"

test "places keep the order of their lines, and a street can be walked twice" {
  route = parse("route R\nstreet Oak\nentrance 9\nentrance 2\nstreet Elm\nstreet Oak\nentrance 1")
  expect route.streets.map(street => copy street.name) == ["Oak", "Elm", "Oak"]
  expect route.places_in(:street(0)) == [:entrance(0), :entrance(1)]
  expect route.places_in(:street(1)).is_empty()
  expect route.places_in(:street(2)) == [:entrance(2)]
}

test "spacing, comments, CR LF and a byte-order mark don't matter" {
  untidy = "\u{feff}# Hello\r\nroute  R\r\n\r\n street\tElm \r\nentrance 1\r\n  mailbox Ann"
  expect parse(untidy) == parse(one_mailbox)
}

test "a note belongs to the place above it" {
  route = parse("route R\nstreet Elm\nnote Icy\nentrance 1\nnote Key #4\nmailbox Ann\nnote Dog")
  expect route.streets[0].notes == ["Icy"] and route.entrances[0].notes == ["Key #4"]
  expect route.mailboxes[0].notes == ["Dog"]
}

test "a line that's out of place is refused" {
  expect mistake_in("") == "1: {route_comes_first}"
  expect mistake_in("\nstreet Elm") == "2: {route_comes_first}"
  expect mistake_in("route R\nroute S") == "2: a book has only one route"
  expect mistake_in("route R\nentrance 1") == "2: an entrance belongs under a street"
  expect mistake_in("route R\nnote Icy").starts_with("2: a note belongs under")
  expect mistake_in("{one_mailbox}street Oak\nmailbox Bo")
    == "6: a mailbox belongs under an entrance"
}

test "a line that makes no sense is refused" {
  expect mistake_in("route R\nstret Elm") == "2: a line can't begin with 'stret'"
  expect mistake_in("route R\nstreet") == "2: this line needs a name or some text"
  expect mistake_in("route R\nstreet \x1b[2J") == "2: this line has a control character"
}

test "two mailboxes can't have the same address" {
  expect mistake_in("{one_mailbox}mailbox ANN") == "5: there's already a mailbox at Elm / 1 / ANN"
  expect mistake_in("{one_mailbox}entrance 2\nmailbox Ann") == "nothing"
}
