// Addresses off the route. Almost any text will do as one, so a mistake in it would go unnoticed.
part of book_file

const word_breaks =
  ascii_set_where(byte => not (byte.is_letter() or byte.is_digit() or byte == '-'))

// Returns the words in lower case, without their punctuation. A date stays in one piece.
fn plain_words(text: Str) -> List<Text> {
  key = unicode.name_key(text)
  key.split_in(word_breaks)
    .map(word => copy word.trim_chars("-"))
    .filter(word => not word.is_empty())
}

// Destinations are compared as text, so each address is stored in just one spelling.
fn Draft.first_spelling(edit self, address: Str) -> Text {
  @first_spelling_by_address.get_or_insert(unicode.name_key(address), address)
}

const through_in_address =
  "put 'through' before 'to', as in: from DATE through DATE to ADDRESS. Or reword the address"

const date_in_address = "an address can't have a date. Write: from DATE through DATE to ADDRESS"

const until_in_address =
  "an address can't have 'until'. Reword it, or write: from DATE through DATE to ADDRESS"

const only_in_address =
  "put 'only' before 'to', as in: from DATE only CODE to ADDRESS. Or reword the address"

const slash_in_address = "a forward's address can't have a space beside a slash. For a mailbox on this route, use 'move'. Otherwise write a comma"

// An end or a title that's written after 'to' would be ignored, and a misspelled cabin would be
// walked past.
fn refuse_mistakes_in(address: Str) {
  // Unlike in `plain_words`, all punctuation ends a word, as in "FIN-only" or "Rome—until May".
  key = unicode.name_key(address)
  words =
    unicode.split_where(key, char => char.is_space() or unicode.is_punctuation_or_symbol(char))
  if words.has("through") { fail problem(through_in_address) }
  if plain_words(address).any(word => looks_like_date(word)) { fail problem(date_in_address) }
  if words.has("until") { fail problem(until_in_address) }
  if words.has("only") { fail problem(only_in_address) }
  if address.contains(" /") or address.contains("/ ") { fail problem(slash_in_address) }
}

// This includes dates that are mistyped, such as 2027-1-10 and 2027-02-30.
fn looks_like_date(word: Str) -> Bool {
  parts = word.split('-').list()
  parts.size == 3 and parts[0].size == 4 and parts.all(part => part.to_u64() is not none)
}
