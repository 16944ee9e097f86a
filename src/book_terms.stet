// The terms at the end of a line, such as "from 2027-01-04 through 2027-01-10".
part of book_file

// Reads pairs of a name and its value, in any order.
fn read_terms(words: [Str], allowed: [Str]) -> Map<Text, Text> {
  var terms = Map<Text, Text>()
  for pair in words.chunks(2) {
    name = pair[0]
    if not allowed.has(name) { fail problem("'{name}' isn't one of: {allowed.join(", ")}") }
    if terms.has(name) { fail problem("'{name}' is given twice") }
    terms[name] = pair.get(1) else fail problem("'{name}' needs a value after it")
  }

  terms
}

fn read_date(terms: Map<Text, Text>, name: Str) -> Date? {
  text = try terms.get(name)
  Date.parse(text) else fail problem("'{text}' isn't a date such as 2027-01-06")
}

fn read_span(terms: Map<Text, Text>) -> Span {
  span = Span { first: read_date(terms, "from"), last: read_date(terms, "through") }
  if span.first is some(first) and span.ends_before(first) {
    fail problem("this ends before it begins")
  }

  span
}

fn read_copies(terms: Map<Text, Text>) -> Copies {
  text = terms.get("copies") else return 1
  if text.to_int() is some(number) and Copies.of(number) is some(copies) { return copies }
  fail problem("'{text}' isn't a number of copies")
}
