# Notes

## Rules that must always hold
1. A mailbox gets just the papers that are ordered for that night, have an edition and are addressed to it. A paper that's on hold goes to no address, and any other redirected paper goes to exactly one: the one that it was sent to. A `no edition` line changes no count of another title.
2. A stop is marked as changed when its papers differ between the two chosen nights, and only then. The news marks the stops with news instead. Each view's list has all of its marked stops, in walking order, and no other.
3. In both views, the counts and differences for a street, an entrance or the whole route equal the sums of its mailboxes'.
4. A carrier who delivers the usual papers, except where the news list says otherwise, gets every mailbox right.
5. For a carrier who works every night, changing or ending an order never hides from the news that a stop has stopped getting a weekday's paper. This is about a stop that has had all of the household's papers since its last one on that weekday.
6. Neither a missing edition nor the paper's coming out again is news at any stop.
7. Every reason is true, and so is the end that it gives. So the carrier is never told that a subscription has ended while that household still takes the title, or that it's new when they already took it on the night she last worked. No reason is repeated for one title at a stop.
8. Each title with news has a reason, which is never "comes on" or "not on" a weekday. A different weekly order always gives "subscription ended" or "now takes" at the home mailbox, and at each cabin where one of its lines is expected.
9. A count is never split or cut short if the screen or the pocket list is wide enough for it. From 30 columns by 10 rows, all the counts of the open place can be read, and so can every day on the calendar.
10. The program never changes the route book, and never skips a line of it that it can't understand.
11. No forward is accepted whose address has a date in one of the forms that README.md gives, or just the words of a mailbox's full address.

## Other rules
### The nights
- From noon, the program suggests tomorrow's date as tonight.
- The night last worked may be tonight itself, which shows the route with no changes.
- The nights change only when both are confirmed on the calendar, which keeps the view. Switching views keeps the nights, the open place and the selected row.

### The book
- Lines end in LF or CR LF. Another kind of line break in the middle of a line, such as a lone CR, is refused, even in a comment.
- A `no edition` line is refused if any `title` line stands below it, even another title's, or one that's down among the streets.
- A street may be listed twice, if it's walked in two stretches. Each stretch has its own row and its own counts.
- Two `takes` lines for one title add up, as for two readers in one household. An open mailbox lists its lines as they're written.
- A line renews at most one other, and has at most one renewal. If there's a choice, the subscription that began first gets the line that ends last.
- A hold, a move or a forward applies only to its own mailbox's subscriptions, so a paper that was moved to a cabin stays there, even if the cabin's own papers are held or moved on. One that applies to none is refused, since it's probably under the wrong name, but a hold under an ended subscription is accepted.
- In a forward's address, a hyphen ends a word, as all punctuation does, and so does a symbol such as `→` or `+`. So `Rome FIN-only` and `Drive-through Lane` are refused.
- A date in a forward's address is refused even if there's no such day, as in `31.02.2027`. Its digits are 0 to 9.
- If a forward's address has several mistakes, the message is for the first of these: it's on the route, `through`, a date with its year first and plain hyphens, `until`, `only`, a slash next to a space, and any other date.

### Counts and marks
- A street or an entrance is marked when a mailbox in it is, even if its totals are the same, as when a paper moves next door.
- A forwarded paper is in no count. Its home mailbox says where it went, with the capitals that the book first gives that address.
- "No FIN tonight." is said even if nobody would have had FIN that night. It stands above the number of stops on a list, and in the browser, between the open place's counts and its notes.
- A line and its renewals carry on a habit as one line would, so it goes by the night before the first of them began.
- If a line's latest weekday with an edition would be before the calendar's first date, its paper is expected at home, unless the line has a `from`.

### Reasons
- A stop gives its missing editions first, then the reasons for each of its papers in the book's order, and then any different weekly orders.
- Holds of one paper that overlap or follow on from each other count as one, and so do moves or forwards to one address. A reason gives the last night of them all, even if the subscription ends sooner.
- "subscription ended" means that none of the household's lines for the title has tonight in its dates, and "new subscription" that none has the night last worked. Any other line that begins or ends gives "subscription changed".
- In place of those last two, the news gives the household's lines for tonight, in written order, as in "now takes 2 daily and 1 Sat Sun". It doesn't add up lines that are alike.
- If their paper was moved to a cabin, those four reasons go by the lines of the household that it came from, and name it, as in "Elm / 1 / Berg: now takes 1 Sat Sun". So two households give a reason each.
- A cabin gives the reason for a line's first paper, after "moved here", if the cabin's own count differs. That's so even if the move begins on the same night.
- In the changes, a count that differs has "no edition tonight", or "no edition on Wed 6 Jan" for the night last worked, if the stop would have had a copy on that night. It has the other reasons too only if it would have differed anyway.
- On a night with no edition, a hold, a move or a forward is still mentioned at the paper's home. A cabin doesn't say "moved here" of a paper that doesn't come.
- The news judges holds, moves, forwards and returns from where the paper is expected. It gives a return, such as "back from hold", only if that title's count at the stop isn't the usual one.
