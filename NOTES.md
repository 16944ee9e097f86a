# Notes

## Open questions
- **Should a changed weekend order recall the last weekend, and not the weekday paper since?** Say Berg takes `mon-fri` and `sat,sun`, and the papers are at a cabin for just one weekend. If the weekend line is changed on Monday, the new one is expected at home, where Friday's paper went. So no list tells the cabin "gone home", as Saturday's would have without the change. The cabin only has Monday's "now takes", if the weekly order differs. We follow the ticket's "under any line", and take rule 17 to be about a stop that has had all of the household's papers since its last one on that weekday.
- **Should Turkish capitals match?** `IŞIK SOKAK` isn't taken for `Işık Sokak`, so a forward to a mailbox there is accepted if it's written that way, and a move is refused (bug 7 in REVIEWS.md). The ticket leaves that bug out, so we haven't changed how names are compared.

## Rules that must always hold
1. A paper that's on hold goes to no address. Any other redirected paper that's due and has an edition goes to exactly one: the one that it was sent to.
2. A mailbox gets the papers that are ordered for that night and have an edition, and none that are on hold.
3. A stop is marked as changed when its papers differ between the two chosen nights, and only then. The news view marks the stops with news instead.
4. In both views, the counts and differences for a street, an entrance or the whole route equal the sums of its mailboxes'.
5. The pocket list has every changed stop, in walking order, and no other.
6. The program never changes the route book, and never skips a line of it that it can't understand.
7. A reason that's given for a change or for news is true, and so is the end that it gives.
8. A count is never split or cut short if the screen or the pocket list is wide enough for it. From 30 columns by 10 rows, all the counts of the open place can be read, and so can every day on the calendar.
9. The carrier is never told that a subscription has ended while that household still takes the title, or that it's new when they already took it on the night she last worked.
10. A book that was accepted before a change to the program, and still is, keeps its counts and marks in the changes and on the pocket list.
11. A carrier who delivers the usual papers, except where the news list says otherwise, gets every mailbox right.
12. The news list has every stop with news, in walking order, and no other.
13. Each title with news has a reason, which is never "comes on" or "not on" a weekday. A different weekly order always gives "subscription ended" or "now takes" at the home mailbox, and at each cabin where one of its lines is expected. No reason is repeated for one title at a stop.
14. No mailbox gets a title on a night when it has no edition.
15. A `no edition` line changes no count of any other title.
16. Neither a missing edition nor the paper's coming out again is news at any stop.
17. For a carrier who works every night, changing or ending an order never hides from the news that a stop has stopped getting that paper.
18. No forward is accepted whose address has a date in one of the forms that README.md gives, or just the words of a mailbox's full address.

## Other rules
- A night goes by its papers' date, and from noon the program suggests tomorrow's.
- A forwarded paper is in no count. Its home mailbox says where it went.
- A remark gives a hold's or a move's own end, even if the subscription ends sooner. A hold under an ended subscription is accepted.
- On a very small screen, it's enough that opening a place shows its counts.
- A line renews at most one other, and has at most one renewal. If there's a choice, the subscription that began first gets the line that ends last. An open mailbox lists its lines as they're written.
- At a cabin, whether a moved paper's subscription is new, ended or changed goes by the lines of the household that it came from. So does "now takes". Each names that household, so two households give a reason each.
- A cabin gives the reason for a line's first paper, after "moved here", if the cabin's own count differs. That's so even if the move begins on the same night.
- A hold, a move or a forward applies only to its own mailbox's subscriptions. A paper that was moved to a cabin stays there, even if the cabin's own papers are held or moved on.
- A hold, a move or a forward that applies to none of its mailbox's subscriptions is refused, since it's probably under the wrong name.
- Holds of one paper that overlap or follow on from each other count as one, so a remark gives the last night of them all. So do moves or forwards to one address. An address off the route is shown with the capitals that the book first gives it.
- A date in a forward's address is refused even if there's no such day, as in `31.02.2027`. Its digits are 0 to 9.
- A hyphen ends a word in an address, as all punctuation does, and so does a symbol such as `→` or `+`. So a forward to `Rome FIN-only` is refused, and so is one to `Drive-through Lane`.
- Lines end in LF or CR LF. Another kind of line break in the middle of a line, such as a lone CR, is refused, even in a comment.
- Two `takes` lines for one title add up, as for two readers in one household.
- A street may be listed twice, if it's walked in two stretches. Each stretch has its own row and its own counts.
- A stop is a mailbox. A street or an entrance is marked when a mailbox in it is, even if its totals are the same, as when a paper moves next door.
- The night last worked may be tonight itself, which shows the route with no changes, but it can't be later.
- The news gives a return, such as "back from hold", only if that title's count at the stop isn't the usual one.
- "now takes" has "and" between all of its lines, and doesn't add up lines that are alike.
- In the changes, a count that differs has a "no edition" reason if the stop would have had a copy on the missing night. It has the other reasons too only if it would have differed anyway.
- On a night with no edition, a hold, a move or a forward is still mentioned at the paper's home, and a different weekly order is still news. A cabin doesn't say "moved here" of a paper that doesn't come.
- "No FIN tonight." is said even if nobody would have had FIN that night. In the browser it stands above the place's own notes.
- A line and its renewals carry on a habit as one line would, so it goes by the night before the first of them began.
- A `no edition` line is refused if any `title` line stands below it, even another title's, or one that's down among the streets.
- If a line's latest weekday with an edition would be before the calendar's first date, its paper is expected at home, unless the line has a `from`.
