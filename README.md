# Tonight's Paper Route

A newspaper carrier learns her route by heart, so it's the changes that trip her up. This terminal program reads a route book, which lists the mailboxes and the papers that they take. It compares tonight with the night that she last worked, and shows how many copies to carry and which stops are different. She can browse the route street by street, or print those stops as a pocket list.

## An example
A route book is a text file that lists its places in walking order. This one is sample/elm.txt.

```text
route Elm and the lake
title POST Morning Post
title FIN Finance Daily

street Elm
  entrance 1
    note Door code 4471
    mailbox Berg
      takes POST daily
      move from 2027-01-05 through 2027-01-17 to Lake Lane / Cabins / Red cabin
    mailbox Dahl
      takes POST daily
      takes FIN wed,sat
    mailbox Lund
      takes POST mon-sat copies 2

street Lake Lane
  entrance Cabins
    mailbox Red cabin
```

Say that you last worked on Monday 4 January 2027, and that tonight's papers are dated Wednesday the 6th. These commands build the program and print your pocket list.

    stet build
    tmp/main sample/elm.txt --tonight 2027-01-06 --last 2027-01-04 --print

```text
Elm and the lake
Tonight:     Wed 6 Jan 2027
Last worked: Mon 4 Jan 2027
Carry:       4 POST
             1 FIN (+1)
3 stops have changed.
--------------------------------
ELM
1
(Door code 4471)
[ ] Berg
    0 POST (-1)
      moved to Lake Lane /
      Cabins / Red cabin through
      Sun 17 Jan
[ ] Dahl
    1 POST
    1 FIN (+1)
      comes on Wednesdays
--------------------------------
LAKE LANE
Cabins
[ ] Red cabin
    1 POST (+1)
      moved here from Elm / 1 /
      Berg through Sun 17 Jan
```

Each count is tonight's, and `(+1)` or `(-1)` is its difference from Monday. Lund isn't listed, since Lund gets the same papers on both nights. If you leave out `--last`, the list compares tonight with the night before.

## Browsing the route
Without `--print`, the program opens a full-screen browser, which starts with a calendar if you leave out `--last`. You open streets, entrances and mailboxes in turn. Each level shows how many copies of each title to carry in, and `*` marks what has changed. There's a longer route to try in sample/birch-hill.txt.

| Key | What it does |
|-|-|
| Up, Down, PgUp, PgDn, Home, End | Select a row |
| Enter or Right | Open it |
| Left, Esc or Backspace | Go back |
| `n`, `N` | Go to the next or the previous marked mailbox |
| `w` | Switch between the changes and the news |
| `>`, `<` | Scroll the counts and notes at the top, on a small screen |
| `d` | Pick the two nights |
| `p` | Show this view's list. There, `s` saves it over pocket-list.txt, or the file that `--out` names |
| `q` | Quit |

The second view, the news, leaves out the weekly routine. You know that Dahl gets FIN on Wednesdays, but you'd be caught out if that paper went on hold, though it's no change from Monday. So the news compares tonight with the usual papers, which are those that you'd deliver from habit, and `!` marks what differs. Deliver the usual papers, except where the news list says otherwise. `--news` starts in this view, and `--print --news` prints its list.

## What's proved and what's tested
Stet's prover shows that these rules hold for any book and any two nights.

- **Each paper goes to the right place.** It's due between its dates, on its weekdays. A paper that's held, is forwarded or has no edition goes to no mailbox. Any other that's due goes to the one mailbox that it was moved to, or else home. A hold, a move or a forward applies to just the papers that it's for, and one that applies to none or sends a paper to a second place is refused.
- **The counts add up.** A mailbox's count is exactly the copies that go to it, and an entrance, a street and the route each have the sum of their mailboxes. Joining renewals changes nobody's copies, and one title's missing editions change no count of another.
- **The marks and the lists are exact.** A mailbox is marked just when it has changed, or has news. Each list has the marked stops and no others, in walking order and under their own headings. A stop that the news list leaves out gets just its usual papers.
- **The usual papers follow the rules given below.** If a stop had a household's paper on a weekday that has stayed in the order, and has had every paper since, then it's expected to get the paper of each line for that weekday whose dates include the night last worked, however the lines have changed.
- **The reasons are true.** Each title that has changed or has news at a mailbox has a reason. Every reason is true of a paper there, and so is the end that it gives, and none is given twice. Working them out can't panic, which isn't proved of the rest of the program.
- **The browser stays in step.** Its counts, marks and reasons are always those of its book, its two nights and its view. The only file that's written is the saved list, and only after the system has said that it isn't the book.

The proofs begin once the book's lines have been read, and end before anything is put into words or drawn. So these things are only tested:

- Reading the book is only tested, including which mailbox an address names, which forwarding addresses are refused and finding every renewal.
- So are the wording of counts and reasons, the text of the lists, the screen and its keys, that the saved list is the one that was shown, and taking the nights from the command line or the clock.
- It's only tested that the reasons include the cause of a change and come in their order, that a hold or a move is mentioned when the count hasn't changed, and that "now takes" always has a line to list.
- It's only tested that a carrier who works every night finds a stop on the news list when its paper stops coming. Looking back past the calendar's first date is only tested too.

The tests compare the program with a plain model on generated books, read screens from 30 columns by 10 rows, and print both lists for 100,000 mailboxes. Three things are checked on every run, and not proved: that the book's places are linked and in walking order, that two joined lines really are a renewal, and that the night last worked isn't after tonight. To repeat the checks, run `stet prove --thorough` and `stet test --thorough --scripts`.

## The fine points
### Writing a book
A book is in UTF-8. Indenting is optional, and a line that begins with `#` is a comment. A night goes by the date on its papers, and both `from` and `through` include their dates. Capitals don't matter in codes, days or addresses. A book with a mistake is refused, and the message gives the line.

- `title` gives a one-word code, and then the paper's name.
- `no edition FIN on 2027-01-06` says that nobody gets that title that night, and both lists and the browser then say "No FIN tonight." Such lines go after all the titles and before the first street, and may be repeated.
- `takes` is a subscription, whose `copies`, `from` and `through` are optional. Its days are `daily`, or days and ranges such as `mon-wed,fri` or `fri-mon`.
- A renewal is a `takes` line with the same mailbox, title, days and copies as another, which begins the night after the other ends. The two count as one unbroken line.
- `hold` stops a mailbox's papers, `move` sends them to another mailbox in the book, and `forward` sends them off the route. Each needs `from`. It has no end without `through`, and is for every title without `only`. Those go before `to`, as in `forward from 2027-03-01 through 2027-03-14 only FIN to Summit Lodge, Highfell`.
- A hold wins on a night that it shares with a move or a forward, which then goes on to its own end. Two moves or forwards of one paper to different places on one night are refused, even under a hold, and the message names both lines.

A forward is refused if its address has just the words of a mailbox's street, entrance and name, in that order and with any punctuation. It's also refused if the address has a slash next to a space, the word `through`, `until` or `only`, or a date in one of three forms.

- A four-digit year stands before or after two numbers of one or two digits, joined by punctuation with no spaces, as in `2027/01/10` or `10.1.2027`.
- A day of one or two digits and an English month, in either order, stand before a four-digit year, as in `10 Jan 2027` or `January 10, 2027`. The month is written whole or as its first three letters.
- A four-digit year and just two numbers of any length are joined by plain hyphens, as in the mistyped `2027-001-10`. This form needs a space, ASCII punctuation or an end of the address on each side, while the others may touch any punctuation.

### The usual papers and the news
- The usual papers come from each `takes` line whose weekdays include tonight's and whose dates include the night last worked, if its title has an edition tonight. The paper is expected where it went on the latest of its weekdays that had an edition, up to and including the night last worked. That's nowhere if it was held or forwarded, or hadn't begun.
- A line carries on an earlier habit if, on the night before it began, the household took that title on any of the line's weekdays. Until its own first paper is due and has an edition, it's expected where the household's paper of that title last went, under any line. That's nowhere if that one was held or forwarded, or there was none.
- A title has news at a stop if tonight's count isn't the usual one, or if the household's weekly order differs between the two nights. The weekly order is the copies on each weekday, whatever the holds, moves and forwards. A different one is also news at each cabin where one of the household's lines for the title is expected, whatever tonight's weekday or edition. So a stop with news may show `0 POST`.
- In the news, `(+1)` and `(-1)` are differences from the usual count. A hold or a move that begins or ends on a night with no edition is news when the paper next comes out.

NOTES.md says when each reason is given, and has the remaining rules.

## Limits
- The book is read only at the start, so you must restart the program after you edit it.
- The news assumes that you knew the route up to the night last worked, even on nights that you didn't walk it. If a Sunday paper went on hold on your Sunday off, and you've worked since, it won't be news next Sunday. To catch up, pick an earlier night as the one last worked.
- A changed line is expected where the household's latest paper went, under any line. So a cabin that had only some weekdays' papers may never get "gone home". That happens if just one weekend's papers go to a cabin, the weekday papers then come home, and the weekend line changes.
- A partial, reordered or misspelled address in a forward counts as off the route, as `Red cabin` and `Lake Lane, Cabins, Red cabbin` do.
- A date in any other form counts as part of a forward's address, as `10.1.27`, `10th Jan 2027` and `Rome2027-01-10` do. The forward then never ends.
- Turkish `ı` and `İ` don't match `I` and `i`. So `IŞIK SOKAK` isn't taken for `Işık Sokak`: a move there is refused, and a forward counts as off the route.
- On a very small screen, a row may be too tall to show whole. Open its place to read its counts.

## The code
The three rules of SPEC.md are claimed on `Subscription`, `marks_are_changes` and `Load.new`, each under a comment that begins with "SPEC.md".

| In src/ | What it has |
|-|-|
| nights, subscription, book | Dates, where one paper goes on a night, and the route's places |
| book_file, with book_terms, book_detours and book_forwards | Reading a book |
| editions | The nights on which a title comes out |
| history | Which lines carry on a habit, and when a household's last paper was due |
| renewals | Joining a `takes` line with those that renew it |
| plans | Which subscriptions each hold, move and forward applies to |
| round | Where a paper goes on one night, or is expected from habit |
| weekly_order | What a household takes in a week, and the stops where a different one is news |
| load, comparison | One round's counts, and what differs between two: the changes or the news |
| reason, remarks | Why a paper has come or gone, and which mailboxes say so |
| pocket | The pocket list and the news list |
| app, picker | The browser's state |
| view, with the view_ files | The screen and its keys |
| main | The command line, the clock and files |
| model.tests | The plain model, which agreement.tests, habit.tests and screen.tests compare the program with |
| helpers.tests, model_helpers.tests | What the tests share, for written books and for generated ones |
