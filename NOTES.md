# Notes

## Open questions
- **Should other staff be told when a slip goes out of date?** Only whoever takes a cutting out or stops packing is told. Someone else who holds the slip sees the box as it is now in the Ship dialog, which may not point the change out.

## Rules that must always hold
**Boxes**
1. A box's last shipping day is the earliest deadline of anything in it.
2. A cutting's deadline is the day it was claimed, plus the days that it can wait.
3. A box's postage is that of the smallest size that holds everything in it.
4. No box is empty, or holds more than its largest size does.
5. Each cutting goes to one buyer.
6. A shipped box never changes. Nothing is added to it or taken out, and it isn't shipped twice. It keeps the address that it went to, and only its tracking number can be edited.
7. A buyer pays the price that they saw, in the currency that they saw, and never more postage than they were shown. A claimed cutting's price, space and deadline don't change.
8. A buyer has at most one open box.
9. While a box is being packed, nothing that a buyer does changes its contents, its total or where it goes.

**Who may see and do what**

| Who | May see | May do |
|-|-|-|
| A visitor | The cuttings on sale, the box sizes and their postage | Join and sign in |
| A buyer (member) | Also their own boxes and address, and how to pay | Claim cuttings, put one back on the day they claimed it, close and reopen their own box, and change their own address |
| A helper (staff) | Also every cutting and box, the address that each box goes to, and everyone's name and email | Also list, edit and withdraw cuttings, start and stop packing a box, take a cutting out of one, mark boxes shipped, and invite or disable buyers |
| The maker (admin) | The same | Also change the shop's settings and postage, and give out roles |

10. Only its buyer can add to a box. Only the maker or a helper can start or stop packing it, or ship it.
11. No buyer sees another's box, address or email address, or learns who claimed a cutting.

## Other rules
- A listing is one cutting. To sell several of a plant, the maker lists each.
- A cutting's photo is public, even after it has left the sale. The page shrinks it, puts it on white and drops its metadata before sending it.
- Days are those of the shop's time zone. A cutting that can wait 0 days ships on the day it's claimed. Changing the zone leaves saved dates as they are, so it can move the day on which a cutting may be put back.
- Every calendar day counts toward a deadline, so a last shipping day can be a Sunday.
- Space is counted in whole "spaces", and the maker decides how big one is. Shapes aren't considered.
- Each size holds more than the one before it, and costs no less. A cutting has to fit in the largest to be put on sale or edited.
- A box keeps the sizes and postage that it was opened with.
- A buyer's claims aren't limited.
- The app takes no payment itself. Each box shows its total and the maker's own note on how to pay.
- An overdue box can be added to, for as long as it's open.
- A buyer gives an address before their first claim. A change of address applies to every box that's open or closed.
- If a listing's postage rises while a buyer's page is open, other than by a claim that they make there, their next press is refused once, with the reason.
- Closing a box tells the maker that it can go now. Nothing can be added or put back while it's closed, and the next claim starts a new box. Of a closing and a reopening from two devices, the last to arrive stands.
- Staff can start packing an open or closed box. They're warned first if it's open and not yet due. Starting again changes nothing, and a shipped box can't be started.
- A box that's being packed isn't its buyer's open box, so their next claim starts another. They can't put anything back, close it or reopen it. It ships to the address that it had when packing began.
- "Print slip" is offered only for a box that's being packed or has shipped. Any other box says on paper that it can still change.
- The address form names each of a buyer's boxes that's being packed, says that it keeps its old address, and tells them to ask the shop.
- Staff can take a cutting out of a box that's being packed, and are told to print the slip again, or to throw it away if that empties the box. The box stays locked.
- When staff stop packing a box, they're told to throw the slip away. The box is open or closed as it was before, and follows its buyer's present address again. If they now have another open box, it comes back closed. Stopping a box that's open or closed changes nothing, and a shipped box can't be stopped.
- The maker may ship an open or closed box without packing it first. If it changes while they have its Ship dialog open, they're told, and it isn't shipped.
- Shipping can't be undone.
- Staff see the buyer's email address on each box in the queue, on its own screen and in its Ship dialog. A disabled buyer's waiting boxes are marked "Buyer disabled" there, and can still be packed and shipped. Neither is printed.
- The most urgent box has the earliest last shipping day. On the same day, boxes that are being packed come first, then closed ones, then open ones, and within each the oldest.
- A cutting can be put back only on the day of its claim.
- A cutting that's put back goes on sale again, unless it no longer fits in any size. One that the maker takes out is off sale until they list it again. A box that loses its last cutting is gone.
- The buyer gets an email when their box ships, and when the maker takes a cutting out of it.
- The currency can't be changed while there are any boxes, shipped or not.
