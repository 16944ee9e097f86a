// Addresses off the route. Almost any text will do as one, so a mistake in it would go unnoticed.
part of book_file

// Returns the words in lower case. Punctuation of every kind only ends a word.
fn plain_words(text: Str) -> List<Text> {
  unicode
    .split_where(text, char => char.is_space() or unicode.is_punctuation_or_symbol(char))
    .filter(word => not word.is_empty())
    .map(word => unicode.name_key(word))
}

// Destinations are compared as text, so each address is stored in just one spelling.
fn Draft.first_spelling(edit self, address: Str) -> Text {
  @first_spelling_by_address.get_or_insert(unicode.name_key(address), address)
}

const through_in_address =
  "put 'through' before 'to', as in: from DATE through DATE to ADDRESS. Or reword the address"

const date_in_address = "an address can't have a date. Write: from DATE through DATE to ADDRESS"

const until_in_address =
  "an address can't have 'until'. Reword it, or write: from DATE through DATE to ADDRESS"

const only_in_address =
  "put 'only' before 'to', as in: from DATE only CODE to ADDRESS. Or reword the address"

const slash_in_address = "a forward's address can't have a space beside a slash. For a mailbox on this route, use 'move'. Otherwise write a comma"

// An end or a title that's written after 'to' would be ignored, and a misspelled cabin would be
// walked past.
fn refuse_mistakes_in(address: Str) {
  words = plain_words(address)
  if words.has("through") { fail problem(through_in_address) }
  if has_book_date(address) { fail problem(date_in_address) }
  if words.has("until") { fail problem(until_in_address) }
  if words.has("only") { fail problem(only_in_address) }
  if address.contains(" /") or address.contains("/ ") { fail problem(slash_in_address) }
  if has_other_date(address) { fail problem(date_in_address) }
}

const date_breaks =
  ascii_set_where(byte => not (byte.is_letter() or byte.is_digit() or byte == '-'))

// Finds a date as the book writes one, even if it's mistyped, as in 2027-02-30 or 2027-001-10.
fn has_book_date(address: Str) -> Bool {
  address.split_in(date_breaks).any(word => {
    parts = word.trim_chars("-").split('-').list()
    parts.size == 3 and parts[0].size == 4 and parts.all(part => part.to_u64() is not none)
  })
}

// Finds a date such as 10.01.2027 or January 10, 2027. Only one that names its month may have
// spaces, since "Storgata 12-14, 2000 Lillestrøm" isn't one.
fn has_other_date(address: Str) -> Bool {
  has_three(plain_words(address), is_date_in_words)
    or unicode.words(address).any(joined => has_three(plain_words(joined), is_date_in_numbers))
}

fn has_three(words: [Text], is_match: fn(Str, Str, Str) -> Bool) -> Bool {
  any at in 2..words.size { is_match(words[at - 2], words[at - 1], words[at]) }
}

fn is_date_in_numbers(first: Str, second: Str, third: Str) -> Bool {
  is_short_number(second)
    and ((is_year(first) and is_short_number(third)) or (is_short_number(first) and is_year(third)))
}

fn is_date_in_words(first: Str, second: Str, third: Str) -> Bool {
  is_year(third)
    and ((is_short_number(first) and is_month(second))
      or (is_month(first) and is_short_number(second)))
}

fn is_year(word: Str) -> Bool { word.size == 4 and word.to_u64() is not none }
fn is_short_number(word: Str) -> Bool { word.size <= 2 and word.to_u64() is not none }

const months = [
  "january", "february", "march", "april", "may", "june", "july", "august", "september", "october",
  "november", "december",
]

fn is_month(word: Str) -> Bool {
  months.any(month => word == month or word == month.first_bytes(3))
}
