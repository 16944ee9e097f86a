# Reviews
Bugs 1 to 6 below have since been fixed. Bug 7 is still open.

## 7 January 2027, of eda239e

### What was tried
- 5,000 random books against a separate model written from README.md, with missing editions, renewals, holds, moves and forwards. The counts and stops on both lists all agreed, and each count that differed had a reason.
- A carrier's news lists, night after night, with and without a missing edition. Misspelled `no edition` lines, odd names, and a forward's address with all sorts of punctuation.
- The browser on a terminal from 1 by 1 to 80 by 14, both ends of the calendar, and several time zones.
- Saving over the book through links, other paths and after replacing it, which was always refused. A book that's empty, doubled, piped in, or cut short at each byte. Nothing panicked.
- Ten years of renewals and holds for 2,000 mailboxes (500,000 lines), which took 0.4 s.

### Bugs, worst first
Each uses this book, with the given lines under Berg. Dates are in January 2027, and "7 against 6" is `--tonight 2027-01-07 --last 2027-01-06 --print`.

```text
route R
title POST Post
title FIN Fin
no edition FIN on 2027-01-06
street Elm
  entrance 1
    mailbox Berg
street Lake Lane
  entrance Cabins
    mailbox Red cabin
```

**1. If a household's lines change on a night with no edition, a hold or the end of a move can be left out of every news list.**

    takes FIN mon-fri through 2027-01-05
    takes FIN mon-sat from 2027-01-06
    hold from 2027-01-07 through 2027-01-20

- Right: with `--news`, 7 against 6 has Berg with `0 FIN (-1)`, "on hold through Wed 20 Jan", as it does without the `no edition` line. Berg has had FIN every weekday, and Wednesday's list said "now takes 1 Mon Tue Wed Thu Fri Sat", so she'll deliver to an empty house for two weeks.
- Seen: "No stop has news." No night's news list mentions the hold until "back from hold" on the 21st.
- With `move from 2027-01-01 through 2027-01-06 to Lake Lane / Cabins / Red cabin` in place of the hold, 7 against 6 should have Red cabin with `0 FIN (-1)`, "gone home". Red cabin is on no night's news list, though the paper last went there.
- With bug 4's lines and `hold from 2027-01-06 through 2027-01-20`, no news list has Berg at all until the 21st.

The program does follow README.md's definition of the usual papers here. But README.md and NOTES.md promise that a hold or a move which begins or ends on such a night is news when the paper next comes out, so that she won't deliver from habit. New Year's Day is a likely date for both a holiday and a new order.

**2. A forward to a mailbox on the route is accepted if it's written with dashes or typographic punctuation.**

    takes POST daily
    forward from 2027-01-06 to Lake Lane – Cabins – Red cabin

- Right: refused, with "that's on this route, so use 'move'", as `Lake Lane - Cabins - Red cabin` is. NOTES.md says that it's refused "even if its address is written with other punctuation", and that a hyphen ends a word.
- Seen: 6 against 5 has `0 POST (-1)` for the route, and "forwarded off the route to Lake Lane – Cabins – Red cabin". The cabin gets no paper.
- Also accepted: `Lake Lane-Cabins-Red cabin`, `Lake Lane, Cabins, Red-cabin`, `Lake Lane—Cabins—Red cabin`, `Lake Lane · Cabins · Red cabin` and `“Lake Lane, Cabins, Red cabin”`. So is `Lake Lane, Cabins, Berg’s cabin`, if the book has `mailbox Berg's cabin` there.

**3. A date in a forward's address is accepted if it touches a dash, or is mistyped with other separators. The forward then never ends.**

    takes POST daily
    forward from 2027-01-06 to Rome—2027-01-10

- Right: refused, as `Rome 2027-01-10` is. NOTES.md says "A forward is refused if its address has a date, even a mistyped one."
- Seen: accepted, and 11 against 5 still has Berg with `0 POST (-1)`, "forwarded off the route to Rome—2027-01-10".
- Also accepted: `Rome-2027-01-10`, `Rome 2027-01-06–2027-01-10`, `Rome 2027–01–10`, `Rome till 2027/01/10` and `Rome till 10.01.2027`.

**4. The paper's coming out again is news at a stop whose papers and weekly order haven't changed.**

    takes FIN mon-fri through 2027-01-05
    takes FIN mon-fri through 2027-01-05
    takes FIN mon-fri copies 2 from 2027-01-06

- Right: with `--news`, 7 against 6 has `2 FIN` and "No stop has news." Without the `no edition` line, Berg has news on no night, and NOTES.md's rule 16 says that neither a missing edition nor the paper's return is news at any stop.
- Seen: the route and Berg have `2 FIN (+2)`, and Berg has news, "now takes 2 Mon Tue Wed Thu Fri".

### For the owner to decide
Each of these follows the rules as they're written, and was seen, but could cost someone a paper.

- **Should a hold be news if it begins before a changed order's first paper?** This is bug 1 with no missing edition. Take `takes POST daily through 2027-01-10`, `takes POST sat,sun from 2027-01-11` and `hold from 2027-01-15 through 2027-01-24`. Monday's news says "now takes 1 Sat Sun". On Saturday and Sunday neither list has Berg, who has always had those papers and is now away.
- **Should a cabin have news when a subscription that was moved there ends on a night with no paper?** Take `takes FIN mon-fri through 2027-01-05`, moved to Red cabin from the 1st through the 17th. Berg has "subscription ended" on the 6th, with no word of the cabin, and Red cabin is on no night's news list. Without the `no edition` line it is. The same happens to a Sunday paper that ends in midweek.
- **Are the two limits that README.md names still acceptable?** A forward to `Lake Lane, Cabins, Red cabbin` takes the paper off the route. And a Sunday paper that went on hold on her Sunday off isn't news the next Sunday, if she has worked since.

## 7 January 2027, a second review, of 2debddf
The code is the same as in the review above, so its four bugs are still open.

### What was tried
- The built browser in a real terminal: 30 random runs of 25 keys, each typed slowly and then all at once, with the same screens both ways. Also scrolling from one place into another, resizing, the calendar at 30 by 10, no colors, and a route with no streets.
- Saving to a folder, a missing folder, a pipe and a full device, and printing to a full device. Each failure was reported. Changing the book while the browser is open.
- The reasons at a cabin, when lines begin or end during a move, or the cabin has papers and holds of its own.
- 1,500 books with random names and notes, in several scripts and with emoji. The pocket list's wrapping lost no text. Capitals outside English, and dates in words.
- Keys on a route of 100,000 mailboxes, which took at most 0.3 s each, and opening a mailbox with ten years of history.

### Bugs, worst first
None changes a count in a book that's written as README.md shows. Each uses the book above without its `no edition` line, with the given lines under Berg.

**5. A line that begins while the paper is at a cabin never gives "subscription changed" or "new subscription".**

    takes POST daily
    takes POST daily from 2027-01-06
    move from 2027-01-01 through 2027-01-17 to Lake Lane / Cabins / Red cabin

- Right: 6 against 5 has Red cabin with `2 POST (+1)` and "Elm / 1 / Berg: subscription changed", or with `--news`, "Elm / 1 / Berg: now takes 1 daily and 1 daily". README.md says that "any other line that begins or ends" gives that reason, and NOTES.md that at a cabin it goes by the household's lines. The cabin does get it if the second line ends on the 5th instead.
- Seen: the cabin's only reason, on both lists, is "moved here from Elm / 1 / Berg through Sun 17 Jan". That was just as true the night before, so nothing at the cabin explains the extra copy. In the changes, Berg doesn't explain it either.
- Without the first line, "new subscription" is missing in the same way.

**6. A date in a forward's address is accepted if its month is a word. The forward then never ends.** This is the rule that bug 3 breaks, with input that has no separator to catch.

    takes POST daily
    forward from 2027-01-06 to Rome till 10 Jan 2027

- Right: refused. NOTES.md says "A forward is refused if its address has a date", and this is how the program itself writes one.
- Seen: accepted, and 11 against 5 still has Berg with `0 POST (-1)`, "forwarded off the route to Rome till 10 Jan 2027". So is `Rome to January 10, 2027`.

**7. Capitals matter in a Turkish address.** Add `street Işık Sokak`, `entrance 2` and `mailbox Kaya` at the end of the book. The pocket list prints that street as `IŞIK SOKAK`.

    takes POST daily
    forward from 2027-01-06 to IŞIK SOKAK, 2, Kaya

- Right: refused, with "that's on this route, so use 'move'", as `Işık Sokak, 2, Kaya` is. README.md says "Capitals don't matter in codes, days or addresses."
- Seen: accepted. 6 against 5 has `0 POST (-1)` for the route, and Kaya gets no paper.
- Likewise, `move from 2027-01-06 to IŞIK SOKAK / 2 / Kaya` should be accepted, and is refused with "no mailbox is at".

### For the owner to decide
Each of these was seen, and no rule clearly forbids it.

- **Should the browser notice that the book has changed?** Open it, add `hold from 2027-01-06` to the file, pick the nights again and save the list. It says "No stop has changed.", and nothing warns that the book was read only at the start. That matters if it's left open from one night to the next.
- **Should "on hold" at a cabin say whose paper it is?** Let Red cabin take POST daily, with `hold from 2027-01-06`, while Berg's POST is moved there. 6 against 5 has `1 POST (-1)`, "moved here from Elm / 1 / Berg through Sun 17 Jan" and then "on hold", which reads as if Berg's were held. If Berg's is the one that's held, it's a bare "on hold" too.
- **Should a forward to `Red cabin`, or to `Red cabin, Cabins, Lake Lane`, be refused?** Both are spelled correctly, and both take the paper off the route.
- **Should `mailbox Dahl takes POST daily`, on one line, be refused?** It's read as a name, so Dahl gets no paper.
- **Should an open mailbox repeat every hold and move under every `takes` line of the title?** A line that ended in 2026 is shown with a hold in February 2027. With three years of monthly renewals and weekly moves, the page has thousands of rows, and tonight's line is near the end. With ten years of weekly changes to two titles and weekly moves (1,600 lines), each key took about 2 s, and the program used 1.5 GB.
