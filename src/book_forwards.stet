// Addresses off the route. Any text will do as one, so a mistake in it would go unnoticed.
part of book_file

const word_breaks =
  ascii_set_where(byte => not (byte.is_letter() or byte.is_digit() or byte == '-'))

// Returns the words in lower case, without their punctuation. A date stays in one piece.
fn plain_words(text: Str) -> List<Text> {
  key = unicode.name_key(text)
  key.split_in(word_breaks)
    .map(word => copy word.trim_chars("-"))
    .filter(word => not word.is_empty())
}

// Destinations are compared as text, so each address is stored in just one spelling.
fn Draft.first_spelling(edit self, address: Str) -> Text {
  @first_spelling_by_address.get_or_insert(unicode.name_key(address), address)
}

// An end or a title that's written after 'to' would be ignored.
fn Draft.refuse_terms_in(self, address: Str) {
  words = plain_words(address)
  for at, word in words {
    precedes_number = words[at + 1..].first_items(2).any(next => next.bytes[0].is_digit())
    if word == "through" and precedes_number { fail problem("put 'through' before 'to'") }
    if (word == "until" and precedes_number) or looks_like_date(word) {
      fail problem("an address can't have a date. Write: from DATE through DATE to ADDRESS")
    }
  }

  if words.has("only")
      and @titles.any(title => mentions(words, title.code) or mentions(words, title.name)) {
    fail problem("put 'only' before 'to'")
  }
}

// This includes dates that are mistyped, such as 2027-1-10 and 2027-02-30.
fn looks_like_date(word: Str) -> Bool {
  parts = word.split('-').list()
  parts.size == 3 and parts[0].size == 4 and parts.all(part => part.to_u64() is not none)
}

fn mentions(words: [Text], name: Str) -> Bool {
  wanted = plain_words(name)
  any at in 0..words.size { words[at..].starts_with(wanted) }
}
