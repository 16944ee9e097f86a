# Tonight's Paper Route

A newspaper carrier's route book for the terminal. Pick tonight and the night you last worked, and then open streets, entrances and mailboxes. Each level shows how many copies of each title to carry in, and marks what's different. The differences print as a pocket list. A second view, the news, leaves out the weekly routine.

    stet build
    tmp/main sample/birch-hill.txt --tonight 2027-01-06 --last 2027-01-04

```text
 Tonight Wed 6 Jan 2027   Last worked Mon 4 Jan 2027
╭ Birch Hill ──────────────────────────────────────────────────────────────────╮
│ * Carry in               11 POST   4 FIN (-1)   1 LOCAL (+1)      8 changed  │
│ ──────────────────────────────────────────────────────────────────────────── │
│ * Station Road           6 POST   3 FIN (-1)   1 LOCAL (+1)       3 changed  │
│   Church Street          2 POST                                              │
│ * Birch Road             2 POST (-1)   0 FIN (-1)                 4 changed  │
│ * Lake Lane              1 POST (+1)   1 FIN (+1)                 1 changed  │
```

Without `--last`, it starts with a calendar. A night goes by the date that's on its papers.

| Key | What it does |
|-|-|
| Up, Down, PgUp, PgDn, Home, End | Select a row |
| Enter or Right | Open it |
| Left, Esc or Backspace | Go back |
| `n`, `N` | Go to the next or the previous marked mailbox |
| `w` | Switch between the changes and the news |
| `>`, `<` | Scroll the counts and notes at the top, if a small screen has no room for them all |
| `d` | Pick the two nights |
| `p` | Show the pocket list, or in the news view, the news list. There, `s` saves it over pocket-list.txt, or the file that `--out` names |
| `q` | Quit |

`--print` writes the pocket list to standard output, ready to pipe to a printer. If `--last` is left out, it compares with the night before.

    tmp/main sample/birch-hill.txt --tonight 2027-01-06 --last 2027-01-04 --print

## The news
A carrier knows "comes on Wednesdays" by heart, and can be caught out by a Wednesday paper that has gone on hold, though that's no change from Monday. So the news compares tonight with the usual papers, and not with the night last worked. `w` switches to it, `--news` starts in it, and `--print --news` prints the news list.

```text
 News  Tonight Wed 6 Jan 2027   Last worked Mon 4 Jan 2027
╭ Birch Hill ──────────────────────────────────────────────────────────────────╮
│ ! Carry in               11 POST   4 FIN (-1)   1 LOCAL              7 news  │
│ ──────────────────────────────────────────────────────────────────────────── │
│ ! Station Road           6 POST   3 FIN (-1)   1 LOCAL               2 news  │
│   Church Street          2 POST                                              │
```

- **The usual papers** come from each `takes` line, joined with its renewals, whose weekdays include tonight's and whose dates include the night last worked. Its paper is expected where it went on the latest of its weekdays that had an edition, up to and including that night. That's nowhere if it was held, forwarded or hadn't begun. A title with no edition tonight isn't among them.
- **A line carries on an earlier habit** if, on the night before it began, the household took that title on any of the line's weekdays. Until its own first paper is due and has an edition, it's expected where the household's paper of that title last went, under any line, up to and including the night last worked. That's nowhere if that one was held or forwarded, or there was none.
- **A title has news** at a stop if tonight's count isn't the usual one, or if that household's weekly order for it differs between the two nights. The weekly order is the copies on each weekday, whatever the holds, moves and forwards. So a stop can have news without being changed, and may show `0 POST`.
- **A different weekly order is also news at each cabin** where one of that household's lines for the title is expected, whatever tonight's weekday or edition. That goes by the lines whose dates include the night last worked.
- `!` marks a stop with news, and the places around it. `(+1)` and `(-1)` are differences from the usual count.
- Holds, moves, forwards and returns are judged from where the paper is expected. A different order gives "subscription ended", or the household's lines for tonight, such as "now takes 2 daily and 1 Sat Sun".
- A missing edition is just one line, such as "No FIN tonight." Neither that nor the paper's coming out again is news at a stop. A hold or a move that begins or ends on such a night is news when the paper next comes out.

Deliver the usual papers, except where the news list says otherwise.

**The news assumes that you knew the route up to the night last worked,** even on the nights that you didn't walk it. If a Sunday paper went on hold on a Sunday that you had off, and you've worked since, it won't be news next Sunday. To catch up, pick an earlier night as the one last worked.

## Writing a route book
A book is a UTF-8 text file that lists its places in walking order. Indenting is optional, and a line that begins with `#` is a comment. A book with a mistake is refused, and the message gives the line.

```text
route Birch Hill
title POST Morning Post
title FIN Finance Daily
no edition FIN on 2027-01-06

street Station Road
  entrance 2 A
    note Door code 4471
    mailbox Andersen
      takes POST daily
      takes FIN mon-wed,fri copies 2 from 2027-01-04 through 2027-06-30
      move from 2027-01-05 through 2027-01-17 to Lake Lane / Cabins / Red cabin
      hold from 2027-02-01 through 2027-02-07 only FIN
      forward from 2027-03-01 through 2027-03-14 to Summit Lodge, Highfell

street Lake Lane
  entrance Cabins
    mailbox Red cabin
```

- `title` gives a one-word code, and then the paper's name.
- `no edition` says that a title doesn't come out on a date, so nobody gets it, at home or at a cabin. Write one line for each title and date, after all the titles and before the first street. Repeating one does no harm.
  - That night, both lists say "No FIN tonight." above the number of stops, and the browser says so under the counts of the open place.
  - The changes and the pocket list still go by the papers. Where a missing edition alone changes a count, the reason is "no edition tonight", or "no edition on Wed 6 Jan" if that was the night last worked.
- `takes` is a subscription. Its `copies`, `from` and `through` are optional.
- A renewal is a `takes` line with the same mailbox, title, days and copies as another, which begins the night after the other ends. The two give the reasons that one unbroken line would.
- "subscription ended" means that none of the household's lines for the title has tonight in its dates, and "new subscription" that none has the night last worked. Any other line that begins or ends gives "subscription changed", once for that title at that stop. The news says "now takes" in place of those last two.
- At a cabin, "new subscription", "subscription ended", "subscription changed" and "now takes" name the household if they're about a paper that was moved there, as in "Elm / 1 / Berg: now takes 1 Sat Sun". A line that begins during a move gives its reason there as well as "moved here".
- `hold` stops a mailbox's papers, `move` sends them to another mailbox in the book, and `forward` sends them off the route. Each needs `from`. Without `through` it has no end, and without `only` it's for every title. Those go before `to`.
- A hold wins on a night that it shares with a move or a forward of the same paper, whichever line comes first. The move or forward then goes on, and the end that's given for it is still its own.
- Two moves or forwards of one paper to different places on one night are refused, even under a hold. The message names both lines.
- A forward is refused if its words are just those of a mailbox's street, entrance and name, in that order, as in `Lake Lane – Cabins – Red cabin`. Use `move` for that. Punctuation of every kind only ends a word, in the address and in the book's names alike. A partial, reordered or misspelled address still counts as off the route, such as `Red cabin` or `Lake Lane, Cabins, Red cabbin`.
- A forward is refused if its address has a slash next to a space, or `through`, `until` or `only` as a whole word, in any capitals.
- A forward is refused if its address has a date in one of these forms, since the forward would never end. No others are caught, so `10.1.27`, `10th Jan 2027` and `Rome2027-01-10` count as part of the address.
  - A four-digit year before or after two numbers of one or two digits, all joined by punctuation with no spaces, as in `2027/01/10` or `10.1.2027`. It may touch other punctuation.
  - A day of one or two digits and an English month, in either order, and then a four-digit year, as in `10 Jan 2027` or `January 10, 2027`. The month is written whole or as its first three letters. This may touch punctuation too.
  - A four-digit year and then just two numbers of any length, joined by plain hyphens, as in the mistyped `2027-001-10`. This needs a space, an end of the address or other ASCII punctuation on each side.
- Both dates are included. Capitals don't matter in codes, days or addresses.

## Limits
- The book is read only at the start, so restart the program after you edit it.
- A changed line is expected where the household's latest paper went, under any line. So a cabin that had only some weekdays' papers may never get "gone home".
- Turkish `ı` and `İ` don't match `I` and `i`.

## What's proved
These rules are proved for any book and any two nights. The proofs begin once the book's lines have been read, and end before anything is put into words or drawn. So these jobs are only tested:

- **Reading the book:** each line's words and dates, the mailbox that it stands under, the mailbox that an address names, whether two addresses are the same, which forwarding addresses are refused, the line numbers in messages, and putting the parts together.
- **Showing the answers:** the wording of counts, reasons and "No FIN tonight.", the text of both lists, the screen and its keys.
- **Taking the nights** from the command line or the clock.

### Where a paper goes
- A paper is due between its dates, on its weekdays. A range such as `fri-mon` has just the days from the first to the last.
- Joining renewals never changes how many copies a household is due on any night. That two joined lines really are a renewal is checked each time. Finding every renewal is only tested.
- A hold, a move or a forward applies to all of its mailbox's subscriptions, or with `only` to that title's, and to no others. If its words and its address are accepted, it's refused just when it applies to none, or when a paper would be moved or forwarded to two places on one night.
- A paper that's on hold goes to no mailbox, and nor does one that's forwarded. Any other that's due and has an edition goes to the one mailbox that it was moved to, or else home.
- No mailbox gets a title on a night when it has no edition, and it isn't among that night's usual papers. One title's missing editions change no count of another.

### Counts and marks
- A mailbox's count is exactly the copies that go to it, and its usual count is the copies that are expected there. An entrance, a street and the route each have the sum of their mailboxes, and the route has each copy once.
- The usual papers follow the rules under "The news", including those for a line that carries on a habit, except that looking back past the calendar's first date is only tested. A paper with no dates, holds, moves or forwards always goes where it's expected, whichever editions are missing.
- A mailbox is marked as changed exactly when its count of some title differs between the two nights. It has news exactly when some count isn't the usual one, or a weekly order differs that's its own, or is for a line that's expected there.
- An entrance, a street and the route count the marked mailboxes in them.

### The two lists
- The pocket list has every changed stop, and the news list every stop with news, once each and in walking order. Neither has any other stop.
- Each stop stands under its own street and entrance, and no heading is for a place with nothing marked.
- A stop that the news list leaves out gets just its usual papers.

### Habits
A change of lines never makes the news forget a stop. If a stop had a household's paper on one of a line's weekdays, that weekday has stayed in the order, and every paper since has gone there too, then the line's paper is expected there.

It's only tested that a carrier who works every night then finds that stop on the news list when the paper stops coming. **Otherwise it isn't proved that the usual papers are what you'd deliver from habit.**

### Reasons
- At a mailbox, each title that has changed or has news has a reason. Every reason is true of a paper of that title there, and none is given twice. In the news, reasons are judged from where the paper is expected.
- "subscription ended" is said only if none of the household's lines for the title has tonight in its dates, and "new subscription" only if none has the night last worked.
- A held paper is never said to be moved or forwarded. The end that's given for a hold, a move or a forward is its own last night, with any extensions.
- "no edition" is said only of one of the two nights, at a stop that would have had a copy then.
- "new subscription", "subscription ended", "subscription changed" and "now takes" name the household just when the paper was moved there from another mailbox.
- The news never gives a weekday, "no edition", "new subscription" or "subscription changed" as a reason.
- In the news, a different weekly order gives "subscription ended" or "now takes" at the household's own mailbox, and at each cabin where one of its lines is expected. "now takes" lists just its lines for tonight, in written order. That it always has a line to list is only tested.

A true reason needn't be the whole story. It's only tested that the reasons include the cause of the change, such as "no edition" where that alone changes a count, or a line that has begun during a move, and that a hold or a move is mentioned when the count hasn't changed.

### The browser and its files
- The browser's counts, marks and reasons are always those of its book, its two nights and its view. Its rows are all the places inside the open one, in order.
- The nights change only when you confirm them on the calendar, and then to those that you picked. Picking them keeps the view. Switching views keeps the nights, the open place and the selected row.
- The only file that's written is the saved list, and only after the system has said that it isn't the book. That the saved list is the one that was shown is only tested.
- Working out the reasons can't panic. That isn't proved of the rest of the program.

Two things are checked each time the program runs, and not proved: that the book's records are properly linked and in walking order, and that the night last worked isn't after tonight.

### How the rest is tested
Generated books are compared with a plain model, from their text to each row on a wide screen, each reason and the whole pocket list, in both views. They have up to eight mailboxes, streets that are walked twice, plans with no end, renewals and lines that nearly are, orders that keep changing, holds during moves, missing editions, and fortnights that cross a new year or a leap day. Forwarding addresses are drawn with punctuation from all over Unicode. Other tests read the open place's counts, the pocket list's counts and the calendar on screens from 30 columns by 10 rows. A row in the list may be taller than such a screen has room for, and then its place has to be opened. A script prints both lists for 100,000 mailboxes.

## The code
| In src/ | What it has |
|-|-|
| nights, subscription, book | Dates, where one paper goes on a night, and the route's places |
| book_file, with book_terms, book_detours and book_forwards | Reading a book |
| editions | The nights on which a title comes out |
| history | Which lines carry on a habit, and when a household's last paper was due |
| renewals | Joining a `takes` line with those that renew it |
| plans | Which subscriptions each hold, move and forward applies to |
| round | Where a paper goes on one night, or is expected from habit |
| weekly_order | What a household takes in a week, and the stops where a different one is news |
| load, comparison | One round's counts, and what differs between two: the changes or the news |
| reason, remarks | Why a paper has come or gone, and which mailboxes say so |
| pocket | The pocket list and the news list |
| app, picker | The browser's state |
| view, with the view_ files | The screen and its keys |
| main | The command line, the clock and files |
| model.tests, with agreement.tests, habit.tests and screen.tests | The plain model, and the tests that compare the program with it |
