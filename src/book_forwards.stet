// Addresses off the route. Almost any text will do as one, so a mistake in it would go unnoticed.
part of book_file

// Returns the words in lower case. Punctuation of every kind only ends a word.
fn plain_words(text: Str) -> List<Text> {
  unicode
    .split_where(text, char => char.is_space() or unicode.is_punctuation_or_symbol(char))
    .filter(word => not word.is_empty())
    .map(word => unicode.name_key(word))
}

// Destinations are compared as text, so each address is stored in just one spelling.
fn Draft.first_spelling(edit self, address: Str) -> Text {
  @first_spelling_by_address.get_or_insert(unicode.name_key(address), address)
}

const on_this_route = "that's on this route, so use 'move'"

const through_in_address =
  "put 'through' before 'to', as in: from DATE through DATE to ADDRESS. Or reword the address"

const date_in_address = "an address can't have a date. Write: from DATE through DATE to ADDRESS"

const until_in_address =
  "an address can't have 'until'. Reword it, or write: from DATE through DATE to ADDRESS"

const only_in_address =
  "put 'only' before 'to', as in: from DATE only CODE to ADDRESS. Or reword the address"

const slash_in_address = "a forward's address can't have a space beside a slash. For a mailbox on this route, use 'move'. Otherwise write a comma"

// Returns why a forward's address is refused, if it is. An end or a title that's written after 'to'
// would be ignored, and a cabin on the route would be walked past.
//
// An address may have several mistakes, and the first one here picks the message. So a hyphenated
// date is reported before 'until', 'only' and a slash, and any other date after them.
fn Draft.mistake_in_forward(self, address: Str) -> Str? {
  words = plain_words(address)
  date = find_date(address)
  if @plain_addresses.has(words) { return on_this_route }
  if words.has("through") { return through_in_address }
  if date == :hyphenated { return date_in_address }
  if words.has("until") { return until_in_address }
  if words.has("only") { return only_in_address }
  if address.contains(" /") or address.contains("/ ") { return slash_in_address }
  if date is not none { return date_in_address }
  none
}

// No form has to be a real day.
type DateForm =
  | hyphenated       // as the book writes one, even if it's mistyped: 2027-01-10 or 2027-001-10
  | in_numbers       // 10.01.2027 or 2027/1/10
  | with_month_name  // 10 Jan 2027 or January 10, 2027

// Returns the first of those forms that an address has. Each has its own rule for where a date may
// begin and end.
fn find_date(address: Str) -> DateForm? {
  // Only ASCII sets this form apart, so it doesn't cover "Rome—2027-001-10".
  if address.split_in(ascii_gaps).any(word => is_hyphenated_date(word)) { return :hyphenated }

  // Numbers alone can't have a space between them, since "Storgata 12-14, 2000 Lillestrøm" is no
  // date.
  if unicode.words(address).any(joined => has_three(plain_words(joined), is_date_in_numbers)) {
    return :in_numbers
  }

  if has_three(plain_words(address), is_date_with_month_name) { :with_month_name } else { none }
}

const ascii_gaps = ascii_set_where(byte => not (byte.is_letter() or byte.is_digit() or byte == '-'))

fn is_hyphenated_date(word: Str) -> Bool {
  parts = word.trim_chars("-").split('-').list()
  parts.size == 3 and is_year(parts[0]) and parts.all(part => part.to_u64() is not none)
}

fn is_date_in_numbers(first: Str, second: Str, third: Str) -> Bool {
  is_short_number(second)
    and ((is_year(first) and is_short_number(third)) or (is_short_number(first) and is_year(third)))
}

fn is_date_with_month_name(first: Str, second: Str, third: Str) -> Bool {
  is_year(third)
    and ((is_short_number(first) and is_month(second))
      or (is_month(first) and is_short_number(second)))
}

fn has_three(words: [Text], is_match: fn(Str, Str, Str) -> Bool) -> Bool {
  any at in 2..words.size { is_match(words[at - 2], words[at - 1], words[at]) }
}

fn is_year(word: Str) -> Bool { word.size == 4 and word.to_u64() is not none }
fn is_short_number(word: Str) -> Bool { word.size <= 2 and word.to_u64() is not none }

const months = [
  "january", "february", "march", "april", "may", "june", "july", "august", "september", "october",
  "november", "december",
]

fn is_month(word: Str) -> Bool {
  months.any(month => word == month or word == month.first_bytes(3))
}
