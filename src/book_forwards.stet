// Addresses off the route. Almost any text will do as one, so a mistake in it would go unnoticed.
part of book_file

// Returns the words in lower case. Punctuation of every kind only ends a word.
fn plain_words(text: Str) -> List<Text> {
  unicode
    .split_where(text, char => char.is_space() or unicode.is_punctuation_or_symbol(char))
    .filter(word => not word.is_empty())
    .map(word => unicode.name_key(word))
}

// Destinations are compared as text, so each address is stored in just one spelling.
fn Draft.first_spelling(edit self, address: Str) -> Text {
  @first_spelling_by_address.get_or_insert(unicode.name_key(address), address)
}

const through_in_address =
  "put 'through' before 'to', as in: from DATE through DATE to ADDRESS. Or reword the address"

const date_in_address = "an address can't have a date. Write: from DATE through DATE to ADDRESS"

const until_in_address =
  "an address can't have 'until'. Reword it, or write: from DATE through DATE to ADDRESS"

const only_in_address =
  "put 'only' before 'to', as in: from DATE only CODE to ADDRESS. Or reword the address"

const slash_in_address = "a forward's address can't have a space beside a slash. For a mailbox on this route, use 'move'. Otherwise write a comma"

// An end or a title that's written after 'to' would be ignored, and a misspelled cabin would be
// walked past.
fn refuse_mistakes_in(address: Str) {
  words = plain_words(address)
  if words.has("through") { fail problem(through_in_address) }
  if has_book_date(address) { fail problem(date_in_address) }
  if words.has("until") { fail problem(until_in_address) }
  if words.has("only") { fail problem(only_in_address) }
  if address.contains(" /") or address.contains("/ ") { fail problem(slash_in_address) }
}

const date_breaks =
  ascii_set_where(byte => not (byte.is_letter() or byte.is_digit() or byte == '-'))

// Finds a date as the book writes one, even if it's mistyped, as in 2027-02-30 or 2027-001-10.
fn has_book_date(address: Str) -> Bool {
  address.split_in(date_breaks).any(word => {
    parts = word.trim_chars("-").split('-').list()
    parts.size == 3 and parts[0].size == 4 and parts.all(part => part.to_u64() is not none)
  })
}
