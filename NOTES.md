# Notes

## Open questions
None.

## Rules that must always hold
"The maker" is any admin, and "staff" are the maker and the helpers.

**Boxes**
1. A box's last shipping day is the earliest deadline of anything in it.
2. A cutting's deadline is the day it was claimed, plus the days that it can wait.
3. A box's postage is that of the smallest size that holds everything in it.
4. No box is empty, or holds more than its largest size does.
5. Each cutting goes to one buyer.
6. A shipped box never changes. Nothing is added to it or taken out, and it isn't shipped twice. It keeps the address that it went to, and only its tracking number can be edited. No first press ships a box that changed after its dialog opened.
7. A buyer pays the price that they saw, in the currency that they saw, and never more postage than they were shown. No first press charges them for a rise that they didn't cause and weren't stopped for. A claimed cutting's price, space and deadline don't change.
8. A buyer has at most one open box.
9. While a box is being packed, nothing that a buyer does changes its contents, its total or where it goes.
10. Joining two boxes loses no cutting and doubles none. Each keeps the day of its claim and its deadline, and none is on sale in between.

**Money**

11. No money is lost or counted twice: what covers a buyer's boxes, plus their credit, is exactly their money. Nobody has credit while a box of theirs owes.
12. Nothing that a buyer does changes an entry, or makes a box that's being packed or has shipped owe more.
13. An entry is never edited or removed. It can only be struck out, and then it stays listed and stops counting.
14. A buyer's refunds never exceed their payments plus allowances, and no refund is more than their credit when it's recorded.
15. Each buyer has a reference of their own, which never changes.
16. A helper never adds an entry to their own balance.
17. No buyer is mailed an older balance after a newer one. The one exception is under Emails, below.

**Who may see and do what**

| Who | May see | May do |
|-|-|-|
| A visitor | The cuttings on sale, the box sizes and their postage | Join and sign in |
| A buyer (member) | Also their own boxes, address, reference, balance and entries, and how to pay | Claim cuttings, put one back on the day they claimed it, close, reopen and join their own boxes, and change their own address |
| A helper (staff) | Also every cutting and box, the address that each box goes to, and everyone's name, email, reference, balance and entries, with their notes and who made them | Also list, price, edit and withdraw cuttings, pack and ship any box, even their own, take a cutting out of anyone else's, record payments and refunds for anyone else, and invite or disable buyers |
| The maker (admin) | The same | Also take a cutting out of their own box, record their own payments and refunds, give allowances, strike out entries, change the shop's settings and postage, and give out roles |

18. Only its buyer can add to a box, or join it to another of theirs. Only staff can start or stop packing it, or ship it.
19. A helper removes a cutting from their own box only as any buyer can. If they try to take one out, even on the day of its claim, or to record their own money, they're told to ask someone else.
20. No buyer sees another's box, address, email address, reference, balance or entries, or learns who claimed a cutting.
21. No buyer is sent an entry's note, or who made it.

## Other rules
**The shop and its cuttings**
- A listing is one cutting. To sell several of a plant, staff list each.
- While a cutting's form has unsaved changes, "List another like it" and "Put on sale" change nothing, keep the typing and say to save first. If something is typed while a copy is being listed, the screen stays on this cutting.
- A cutting's photo is public, even after it has left the sale. The page shrinks it, puts it on white and drops its metadata before sending it.
- Days are those of the shop's time zone, and every calendar day counts, so a last shipping day can be a Sunday. A cutting that can wait 0 days ships on the day it's claimed. Changing the zone leaves saved dates as they are, so it can move the day on which a cutting may be put back.
- Space is counted in whole "spaces", whatever the shape, and the maker decides how big one is. Each size holds more than the one before it, and costs no less. A cutting has to fit in the largest to be put on sale or edited.
- The currency can't be changed while there are any boxes, shipped or not, or once there's an entry, even one that's struck out.

**A buyer's boxes**
- A buyer gives an address before their first claim. A change of address applies to every box that's open or closed. The form names each box that's being packed, says that it keeps its old address, and tells them to ask the shop.
- A box keeps the sizes and postage that it was opened with. It can be added to for as long as it's open, even if it's overdue, and a buyer's claims aren't limited.
- Closing a box tells staff that it can go now. Nothing can be added or put back while it's closed, and the next claim starts a new box. Of a closing and a reopening from two devices, the last to arrive stands.
- A cutting that's put back goes on sale again, unless it no longer fits in any size. One that staff take out is off sale until they list it again. A box that loses its last cutting is gone.
- While a buyer has an open box, each of their closed boxes has "Join to my open box". Its cuttings go after those already there, and the closed box is gone. The joined box keeps the open one's sizes, rates and age. The buyer is told the saving, which is the two postages less the new one, and can be nothing.
- Joining is refused, with the reason, if the cuttings wouldn't fit in the open box's largest size, or the postage would be more than the two boxes' together. It's also refused if either box that the page showed is being packed, has shipped, is gone, or has been closed or reopened since. If only their contents have changed, they're joined as they are now.

**Stopped presses**

A stopped press does nothing and says why, and the next one goes ahead. Reloading, or going to another screen, starts afresh.
- Adding a cutting is stopped if its price, its currency or its space has changed since the screen first showed it, even if that's been changed back, and whatever else the page was doing. Any other change to a listing only stops a press if it came while that was in sight and no save was unanswered.
- It's also stopped if the postage has risen, unless the buyer's own accepted claim on that screen is known to be the cause. A stop for a new price or space also names the postage, if that has risen. A stop that names the postage covers the same rise for every listing, and no other does.
- Shipping is stopped if the box's contents or address changed after its Ship dialog opened, whatever else the page was doing, or if someone else changed the box while it was on the screen. A change that's undone before the page hears of it doesn't count. A change in what the box owes shows in the dialog, and stops nothing.
- If a box is emptied or joined to another while its Ship dialog is open, the dialog closes, and staff are told at once that the box is gone.
- Recording an entry is stopped if the buyer's entries changed while the form was open. The form keeps what was typed.

**Packing and shipping**
- The most urgent box has the earliest last shipping day. On the same day, boxes that are being packed come first, then closed ones, then open ones, and within each the oldest.
- Staff can start packing an open or closed box, or ship it without packing. Either way they're warned first if it's open and not yet due, or if it owes, and can go ahead. Starting again changes nothing.
- A box that's being packed isn't its buyer's open box, so their next claim starts another. They can't put anything back, close it, reopen it or join it. It ships to the address that it had when packing began.
- When staff stop packing a box, it's open or closed as it was before, and follows its buyer's present address again. If they now have another open box, it comes back closed. Stopping a box that's open or closed changes nothing.
- "Print slip" is offered only for a box that's being packed or has shipped, and any other says on paper that it can still change. A slip keeps its dates, and has no countdown, no avatar, and nothing about payment or the buyer's account.
- Whoever takes a cutting out of a box that's being packed is told to print the slip again, and the box stays locked. Whoever empties it or stops packing is told to throw the slip away. Other staff aren't told.
- Staff see the buyer's email address and reference on each box in the queue, on its own screen and in its Ship dialog. A disabled buyer's waiting boxes are marked "Buyer disabled" there, and can still be packed and shipped.

**Payments**
- A reference is six random capitals and digits, without vowels or any that are easily confused. Every account has one, and staff see it wherever they see that email address. A buyer's box shows it with the total and the maker's note on how to pay.
- An entry is a payment, a refund or an allowance, of 0.01 to 100,000. It keeps the day that it was recorded, who made it and an optional note. A payment's form starts at what's owed when it's opened, and is blank if nothing is.
- Striking out is refused if it would break rule 14. It can't be undone, and doing it again changes nothing and sends no email.
- A buyer's money is their payments plus allowances, less refunds. Against their boxes' present totals, they read "Owes $X", "Paid up" or "In credit $X", and a balance's screen shows both sums. Credit outlives an emptied box, and goes toward the next.
- Money covers shipped boxes first, earliest shipping day first, then those being packed, then closed, then open. Among equals, the box that was opened first comes first. So starting to pack a box, or shipping it, can move money to it from another.
- Each box reads "Paid" or "Owes $X": to its buyer, in the queue, in the shipped list and on its own screen. Boxes that shipped before the app kept balances are outside them, and read neither.
- The Payments screen lists who owes, most first, then who's in credit, most first, with both sums. Its search, by reference, name or email address, ignores case and finds any account. Staff reach a buyer's entries from there, and from each box.
- An invitation can't be deleted once that person has an entry, since their money would go with it.

**Emails**
- A buyer is emailed when their box ships, when staff take a cutting out of it, and at each entry and each striking out. The email has the shop's name and their balance from that moment, and if they owe, their reference and how to pay.
- Each buyer's emails go one at a time, in the order that things happened. One that fails is tried again, and holds up only that buyer's later ones. It's given up, logged and never sent if the relay refuses it for good, or if it still fails three days after its turn came.
- Emails that a release from before the outbox left waiting go first, in the order that it queued them, and those that it had given up are dropped. One that it had already let a newer email overtake is still sent, since nothing recorded that.
