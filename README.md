# Tonight's Paper Route

A newspaper carrier's route book for the terminal. Pick tonight and the night you last worked, and then open streets, entrances and mailboxes. Each level shows how many copies of each title to carry in, and marks what's different. The differences print as a pocket list.

    stet build
    tmp/main sample/birch-hill.txt --tonight 2027-01-06 --last 2027-01-04

```text
 Tonight Wed 6 Jan 2027   Last worked Mon 4 Jan 2027
╭ Birch Hill ──────────────────────────────────────────────────────────────────╮
│ * Carry in               11 POST   4 FIN (-1)   1 LOCAL (+1)      8 changed  │
│ ──────────────────────────────────────────────────────────────────────────── │
│ * Station Road           6 POST   3 FIN (-1)   1 LOCAL (+1)       3 changed  │
│   Church Street          2 POST                                              │
│ * Birch Road             2 POST (-1)   0 FIN (-1)                 4 changed  │
│ * Lake Lane              1 POST (+1)   1 FIN (+1)                 1 changed  │
```

Without `--last`, it starts with a calendar. A night goes by the date that's on its papers.

| Key | What it does |
|-|-|
| Up, Down, PgUp, PgDn, Home, End | Select a row |
| Enter or Right | Open it |
| Left, Esc or Backspace | Go back |
| `n`, `N` | Go to the next or the previous changed mailbox |
| `>`, `<` | Scroll the counts and notes at the top, if a small screen has no room for them all |
| `d` | Pick the two nights |
| `p` | Show the pocket list. There, `s` saves it over pocket-list.txt, or the file that `--out` names |
| `q` | Quit |

`--print` writes the pocket list to standard output, ready to pipe to a printer. If `--last` is left out, it compares with the night before.

    tmp/main sample/birch-hill.txt --tonight 2027-01-06 --last 2027-01-04 --print

## Writing a route book
A book is a UTF-8 text file that lists its places in walking order. Indenting is optional, and a line that begins with `#` is a comment. A book with a mistake is refused, and the message gives the line.

```text
route Birch Hill
title POST Morning Post
title FIN Finance Daily

street Station Road
  entrance 2 A
    note Door code 4471
    mailbox Andersen
      takes POST daily
      takes FIN mon-wed,fri copies 2 from 2027-01-04 through 2027-06-30
      move from 2027-01-05 through 2027-01-17 to Lake Lane / Cabins / Red cabin
      hold from 2027-02-01 through 2027-02-07 only FIN
      forward from 2027-03-01 through 2027-03-14 to Summit Lodge, Highfell

street Lake Lane
  entrance Cabins
    mailbox Red cabin
```

- `title` gives a one-word code, and then the paper's name.
- `takes` is a subscription. Its `copies`, `from` and `through` are optional.
- A renewal is a `takes` line with the same mailbox, title, days and copies as another, which begins the night after the other ends. The two give the reasons that one unbroken line would.
- "subscription ended" means that none of the household's lines for the title has tonight in its dates, and "new subscription" that none has the night last worked. Any other line that begins or ends gives "subscription changed", once for that title at that stop.
- `hold` stops a mailbox's papers, `move` sends them to another mailbox in the book, and `forward` sends them off the route. Each needs `from`. Without `through` it has no end, and without `only` it's for every title. Those go before `to`.
- A hold wins on a night that it shares with a move or a forward of the same paper, whichever line comes first. The move or forward then goes on, and the end that's given for it is still its own.
- Two moves or forwards of one paper to different places on one night are refused, even under a hold. The message names both lines.
- A forward is refused if its address has a slash next to a space, or `through`, `until` or `only` as a whole word, in any capitals. That doesn't catch every mistake: a misspelled cabin that's written any other way, such as `Lake Lane, Cabins, Red cabbin`, counts as off the route.
- Both dates are included. Capitals don't matter in codes, days or addresses.

## What's proved
The proofs begin once a book's lines have been read, and end before anything is put into words or drawn. For any book and any two nights:

| What's proved | What's only tested there |
|-|-|
| Joining renewals never changes how many copies of a title a household is due on any night. That two lines which are joined are a renewal is checked each time. | That every renewal is found, and listing an open mailbox's lines |
| Each hold, move and forward reaches every subscription of its mailbox, or those of its one title, and no other. It's refused at this stage just when it reaches none, or is a move or forward that clashes with an earlier move or forward. | Reading a line, which mailbox it stands under, which one an address names, whether two addresses are the same, which of a forward's addresses are refused, the line numbers in messages, and putting the parts of the book together |
| A paper is due between its dates, on its weekdays. Days that are accepted, such as `fri-mon`, include just the days from the first to the last. | The days' names, and which spellings are accepted |
| A paper is never sent to two addresses on one night. One that's on hold goes to no mailbox. Any other that's due goes to the mailbox that it was moved to, to no mailbox if it's forwarded, and otherwise home. | |
| The counts that are looked up for a mailbox are exactly the copies that go to it. Those for an entrance, a street and the route are the sums of their mailboxes, and the route has each copy once. | Writing a count as `3 POST (+1)` |
| A mailbox counts as changed exactly when its number of some title differs between the nights. An entrance, a street and the route count the changed mailboxes in them. | Drawing the mark |
| Each count that has changed at a mailbox has a reason, and each reason is true of a paper of that title there. A subscription is only called ended if none of its household's lines for the title has tonight in its dates, and new if none has the night last worked. A held paper is never said to be moved or forwarded. The end that's given for a hold or a move is its own last night, with any extensions. Working out the reasons can't panic. | Their wording, and that a hold or a move is mentioned when the count hasn't changed |
| The pocket list's outline has every changed stop, once and in walking order, and no other. Each is under its own street and entrance, and no heading is for a place without changes. | Turning the outline into text, with its counts and reasons |
| The browser's counts, marks and reasons are always those of its book and its two nights, and its rows are all the places inside the open one, in order. The nights change only when the calendar is confirmed, to those that were picked. | The screen, the keys, the pocket list's preview, and the nights that the command line or the clock gives |
| The only file that's written is the pocket list, after the system has said that it isn't the book. | That the list which is saved is the one that was shown |

Each time that a book is loaded, the links between its records and their walking order are checked. That the night last worked isn't after tonight is checked at run time too. Apart from the reasons, the program isn't proved never to panic.

Generated books are compared with a plain model, from their text to each row on a wide screen, each reason and the whole pocket list. They have up to eight mailboxes, streets that are walked twice, plans with no end, renewals and lines that nearly are, holds during moves, and fortnights that cross a new year or a leap day. Other tests read the open place's counts, the pocket list's counts and the calendar on screens from 30 columns by 10 rows. A row in the list may be taller than such a screen has room for, and then its place has to be opened. A script prints the list for 100,000 mailboxes.

## The code
| In src/ | What it has |
|-|-|
| nights, subscription, book | Dates, where one paper goes on a night, and the route's places |
| book_file, with book_terms, book_detours and book_forwards | Reading a book |
| renewals | Joining a `takes` line with those that renew it |
| plans | Which subscriptions each hold, move and forward applies to |
| load, comparison | One night's counts, and what differs between two |
| reason, remarks | Why a paper has come or gone, and which mailboxes say so |
| pocket | The pocket list |
| app, picker | The browser's state |
| view, with the view_ files | The screen and its keys |
| main | The command line, the clock and files |
| model.tests, with agreement.tests and screen.tests | The plain model, and the tests that compare the program with it |
