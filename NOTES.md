# Notes

## Open questions
- **Does a hyphen end a word in a forward's address?** We say that it does, as all punctuation does, since `to Rome FIN-only` would otherwise forward every title. So `Drive-through Lane` has to be reworded too.

## Rules that must always hold
1. A paper that's on hold goes to no address. Any other redirected paper that's due goes to exactly one: the one that it was sent to.
2. A mailbox gets the papers that are ordered for that night, and none that are on hold.
3. A stop is marked as changed when its papers differ between the two chosen nights, and only then.
4. The counts for a street, an entrance or the whole route equal the sum of its mailboxes.
5. The pocket list has every changed stop, in walking order, and no other.
6. The program never changes the route book, and never skips a line of it that it can't understand.
7. A reason that's given for a change is true, and so is the end that it gives.
8. A count is never split or cut short if the screen or the pocket list is wide enough for it. From 30 columns by 10 rows, all the counts of the open place can be read, and so can every day on the calendar.
9. The carrier is never told that a subscription has ended while that household still takes the title, or that it's new when they already took it on the night she last worked.
10. A book that was accepted before a change to the program, and still is, keeps its counts and marks.

## Other rules
- A night goes by its papers' date, and from noon the program suggests tomorrow's.
- A forwarded paper is in no count. Its home mailbox says where it went.
- A remark gives a hold's or a move's own end, even if the subscription ends sooner. A hold under an ended subscription is accepted.
- On a very small screen, it's enough that opening a place shows its counts.
- A line renews at most one other, and has at most one renewal. If there's a choice, the subscription that began first gets the line that ends last. An open mailbox lists its lines as they're written.
- At a cabin, whether a moved paper's subscription is new, ended or changed goes by the lines of the household that it came from.
- A hold, a move or a forward applies only to its own mailbox's subscriptions. A paper that was moved to a cabin stays there, even if the cabin's own papers are held or moved on.
- A hold, a move or a forward that applies to none of its mailbox's subscriptions is refused, since it's probably under the wrong name.
- Holds of one paper that overlap or follow on from each other count as one, so a remark gives the last night of them all. So do moves or forwards to one address. An address off the route is shown with the capitals that the book first gives it.
- A forward is refused if its address has a date, even a mistyped one.
- A forward to a mailbox on this route is refused, even if its address is written with other punctuation, such as `Lake Lane, Cabins, Red cabin`.
- Lines end in LF or CR LF. Another kind of line break in the middle of a line, such as a lone CR, is refused, even in a comment.
- Two `takes` lines for one title add up, as for two readers in one household.
- A street may be listed twice, if it's walked in two stretches. Each stretch has its own row and its own counts.
- A stop is a mailbox. A street or an entrance is marked when a mailbox in it is, even if its totals are the same, as when a paper moves next door.
- The night last worked may be tonight itself, which shows the route with no changes, but it can't be later.
