import time { Date }
import ./book_file
import ./comparison { Shifts }

// In January 2027, the 4th and the 11th are Mondays.
pub fn january(day: Int) -> Date { Date.of(2027, 1, day) else panic("January has 31 days") }

pub fn shifts_of(last_worked: Int, tonight: Int) -> Shifts {
  Shifts { last_worked: january(last_worked), tonight: january(tonight) }
}

// Returns what's wrong with a book, as "LINE: MESSAGE".
pub fn mistake_in(text: Str) -> Text {
  _ = book_file.parse(text) catch e { return "{e.line}: {e.message}" }
  "nothing"
}

// Between Monday the 4th and Wednesday the 6th, Ann goes to her cabin and Cy goes on vacation.
pub const small_book = """
  route Birch Hill
  title POST Morning Post
  title FIN Finance Daily
  street Oak
    entrance 9
      note Door code 4471
      mailbox Ann
        takes POST daily
        move from 2027-01-05 through 2027-01-08 to Elm / Cabin / Ann
      mailbox Bo
        note Beware of the dog
        takes POST daily copies 2
        takes FIN mon-fri
    entrance 2
      mailbox Cy
        takes POST daily
        hold from 2027-01-06 through 2027-01-10
  street Elm
    entrance Cabin
      mailbox Ann
  street Ash
  """
