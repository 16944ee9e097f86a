# Tonight's Paper Route

A newspaper carrier's route book for the terminal. Pick tonight and the night you last worked, and then open streets, entrances and mailboxes. Each level shows how many copies of each title to carry in, and marks what's different. The differences print as a pocket list.

    stet build
    tmp/main sample/birch-hill.txt --tonight 2027-01-06 --last 2027-01-04

```text
 Tonight Wed 6 Jan 2027   Last worked Mon 4 Jan 2027
╭ Birch Hill ──────────────────────────────────────────────────────────────────╮
│ * Carry in              11 POST   4 FIN (-1)   1 LOCAL (+1)       8 changed  │
│ ──────────────────────────────────────────────────────────────────────────── │
│ * Station Road          6 POST   3 FIN (-1)   1 LOCAL (+1)        3 changed  │
│   Church Street         2 POST                                               │
│ * Birch Road            2 POST (-1)   0 FIN (-1)                  4 changed  │
│ * Lake Lane             1 POST (+1)   1 FIN (+1)                  1 changed  │
```

Without `--last`, it starts with a calendar. A night goes by the date that's on its papers.

| Key | What it does |
|-|-|
| Up, Down, PgUp, PgDn, Home, End | Select a row |
| Enter or Right | Open it |
| Left, Esc or Backspace | Go back |
| `n`, `N` | Go to the next or the previous changed mailbox |
| `>`, `<` | Scroll the counts and notes at the top, if a small screen has no room for them all |
| `d` | Pick the two nights |
| `p` | Show the pocket list. There, `s` saves it over pocket-list.txt, or the file that `--out` names |
| `q` | Quit |

`--print` writes the pocket list to standard output, ready to pipe to a printer. If `--last` is left out, it compares with the night before.

    tmp/main sample/birch-hill.txt --tonight 2027-01-06 --last 2027-01-04 --print

## Writing a route book
A book is a text file that lists its places in walking order. Indenting is optional, and a line that begins with `#` is a comment. A book with a mistake is refused, and the message gives the line.

```text
route Birch Hill
title POST Morning Post
title FIN Finance Daily

street Station Road
  entrance 2 A
    note Door code 4471
    mailbox Andersen
      takes POST daily
      takes FIN mon-wed,fri copies 2 from 2027-01-04 through 2027-06-30
      move from 2027-01-05 through 2027-01-17 to Lake Lane / Cabins / Red cabin
      hold from 2027-02-01 through 2027-02-07 only FIN
      forward from 2027-03-01 through 2027-03-14 to Summit Lodge, Highfell

street Lake Lane
  entrance Cabins
    mailbox Red cabin
```

- `title` gives a one-word code, and then the paper's name.
- `takes` is a subscription. Its `copies`, `from` and `through` are optional.
- `hold` stops a mailbox's papers, `move` sends them to another mailbox in the book, and `forward` sends them off the route. Each needs `from`. Without `through` it has no end, and without `only` it's for every title.
- Both dates are included. Capitals don't matter in codes, days or addresses.

## What's proved
For any book that has been read, and any two nights:
- A subscription never has two destinations on one night. When its paper is due, it goes to the mailbox that it was moved to, to no mailbox if it's held or forwarded, and otherwise home.
- A mailbox's count is exactly the copies that go to it, and the route's count has each of those copies once.
- The counts for an entrance, a street and the route are the sums of their mailboxes.
- A mailbox counts as changed exactly when its number of some title differs between the nights. An entrance, a street and the route count the changed mailboxes in them.

These are only tested: reading the book's text, which weekday a date falls on, the reasons given for changes, the screen and its keys, the pocket list, and that saving the list never replaces the book. One test compares generated books with a plain model, from their text to the pocket list. The book's links between records are checked each time that it's loaded.

## The code
| In src/ | What it has |
|-|-|
| nights, subscription, book | Dates, where one paper goes on a night, and the route's places |
| book_file, with book_terms and book_detours | Reading a book |
| load, comparison, remarks | One night's counts, what differs between two, and why |
| pocket | The pocket list |
| app, picker | The browser's state |
| view, with the view_ files | The screen and its keys |
| main | The command line, the clock and files |
