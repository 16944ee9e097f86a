import ./book_file
import ./helpers { book_with, january, night, to_cabin }

// Returns the remarks for Berg's home, which has these lines, and for two cabins. The nights are
// Monday the 4th and Wednesday the 6th.
fn remarks_for(lines: Str, mode: Mode = :changes) -> List<Text> {
  book = book_file.parse("{book_with(lines)}\nmailbox Boathouse")
  by_mailbox(book, Comparison.new(book, night(6).against(4), mode))
    .map(remarks => remarks.map(remark => remark.reason.text(book, january(6))).join("; "))
}

fn remarks_for_daily(lines: Str) -> List<Text> { remarks_for("takes POST daily\n{lines}") }

test "a subscription's dates and weekdays explain a change" {
  expect remarks_for("takes POST daily from 2027-01-05") == ["new subscription", "", ""]
  expect remarks_for("takes POST daily through 2027-01-05") == ["subscription ended", "", ""]
  expect remarks_for("takes POST wed") == ["comes on Wednesdays", "", ""]
  expect remarks_for("takes POST mon") == ["not on Wednesdays", "", ""]
}

test "there's nothing to say of papers that are the same" {
  expect remarks_for("takes POST daily\ntakes POST sun") == ["", "", ""]
  expect remarks_for("takes POST mon\ntakes POST wed") == ["", "", ""]
}

test "a hold is mentioned while it lasts, and when it has just ended" {
  expect remarks_for_daily("hold from 2027-01-06") == ["on hold", "", ""]
  expect remarks_for_daily("hold from 2027-01-01 through 2027-01-09")[0]
    == "on hold through Sat 9 Jan"
  expect remarks_for_daily("hold from 2027-01-01 through 2028-01-09")[0]
    == "on hold through Sun 9 Jan 2028"
  expect remarks_for_daily("hold from 2027-01-01 through 2027-01-05")[0] == "back from hold"
}

test "a hold that's extended by another ends when that one does" {
  first = "hold from 2027-01-05 through 2027-01-07"
  (more, remark) = each(
    ("hold from 2027-01-06 through 2027-01-20", "on hold through Wed 20 Jan"),
    ("hold from 2027-01-08 through 2027-01-20", "on hold through Wed 20 Jan"),
    (
      "hold from 2027-01-10 through 2027-01-20\nhold from 2027-01-08 through 2027-01-09",
      "on hold through Wed 20 Jan",
    ),
    ("hold from 2027-01-08", "on hold"),
    ("hold from 2027-01-09 through 2027-01-20", "on hold through Thu 7 Jan"),
    ("forward from 2027-01-08 to Rome", "on hold through Thu 7 Jan"),
  )
  expect remarks_for_daily("{first}\n{more}")[0] == remark
  expect remarks_for_daily("{more}\n{first}")[0] == remark
}

test "so does a move that's extended" {
  first = "move from 2027-01-05 through 2027-01-07 {to_cabin}"
  expect remarks_for_daily("{first}\nmove from 2027-01-08 through 2027-01-09 {to_cabin}") == [
    "moved {to_cabin} through Sat 9 Jan",
    "moved here from Elm / 1 / Berg through Sat 9 Jan",
    "",
  ]
}

test "a forward is extended by one whose address has other capitals" {
  first = "forward from 2027-01-05 through 2027-01-07 to Rome"
  more = "forward from {each("2027-01-08", "2027-01-07")} through 2027-01-20 to ROME"
  expect remarks_for_daily("{first}\n{more}")[0]
    == "forwarded off the route to Rome through Wed 20 Jan"
}

test "each end of a move names the other" {
  expect remarks_for_daily("move from 2027-01-05 {to_cabin}")
    == ["moved {to_cabin}", "moved here from Elm / 1 / Berg", ""]
  expect remarks_for_daily("move from 2027-01-01 through 2027-01-05 {to_cabin}")
    == ["back from Lake Lane / Cabins / Red cabin", "gone home to Elm / 1 / Berg", ""]
}

test "a paper can go from one cabin to another" {
  to_boathouse = "to Lake Lane / Cabins / Boathouse"
  first = "move from 2027-01-01 through 2027-01-05 {to_cabin}"
  expect remarks_for_daily("{first}\nmove from 2027-01-06 {to_boathouse}")
    == ["moved {to_boathouse}", "moved {to_boathouse}", "moved here from Elm / 1 / Berg"]
}

test "a forwarded paper's address is given at its home" {
  expect remarks_for_daily("forward from 2027-01-05 to Rome")[0]
    == "forwarded off the route to Rome"
  expect remarks_for_daily("forward from 2027-01-01 through 2027-01-04 to Rome")[0]
    == "back from Rome"
}

test "the news gives tonight's lines in written order, and just once" {
  lines = """
    takes POST daily copies 2 from 2027-01-05
    takes POST mon through 2027-01-05
    takes POST sat,sun
    takes POST wed from 2027-01-06
    """
  expect remarks_for(lines, :news) == ["now takes 2 daily and 1 Sat Sun and 1 Wed", "", ""]
}

test "a new weekly order is given at home, though the papers are at a cabin" {
  lines = "takes POST daily through 2027-01-05\nmove from 2027-01-01 {to_cabin}"
  expect remarks_for(lines, :news)
    == ["subscription ended", "Elm / 1 / Berg: subscription ended", ""]
  expect remarks_for("{lines}\ntakes POST sun", :news)
    == ["now takes 1 Sun", "Elm / 1 / Berg: now takes 1 Sun", ""]
}

test "a cabin gives a reason once for each household that it's true of" {
  lines = """
    takes POST mon-fri through 2027-01-05
    takes POST daily through 2027-01-05
    takes POST sun
    move from 2027-01-01 {to_cabin}
    """
  expect remarks_for("{lines}\nmailbox Bo\n{lines}", :news)[2]
    == "Elm / 1 / Berg: now takes 1 Sun; Elm / 1 / Bo: now takes 1 Sun"
}

test "a cabin's own household isn't named beside one whose paper was moved there" {
  ending = "takes POST daily through 2027-01-05"
  lines = "{ending}\nmailbox Bo\n{ending}\nmove from 2027-01-01 to Elm / 1 / Berg"
  expect remarks_for(lines, each(Mode.all))[0]
    == "subscription ended; Elm / 1 / Bo: subscription ended"
}
