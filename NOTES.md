# Notes

## Open questions
None.

## Rules that must always hold
**Boxes**
1. A box's last shipping day is the earliest deadline of anything in it.
2. A cutting's deadline is the day it was claimed, plus the days that it can wait.
3. A box's postage is that of the smallest size that holds everything in it.
4. No box is empty, or holds more than its largest size does.
5. Each cutting goes to one buyer.
6. A shipped box never changes. Nothing is added to it or taken out, and it isn't shipped twice. It keeps the address that it went to, and only its tracking number can be edited. No first press ships a box that changed after its dialog opened.
7. A buyer pays the price that they saw, in the currency that they saw, and never more postage than they were shown. No first press charges them for a rise that they didn't cause and weren't stopped for. A claimed cutting's price, space and deadline don't change.
8. A buyer has at most one open box.
9. While a box is being packed, nothing that a buyer does changes its contents, its total or where it goes.
10. Joining two boxes loses no cutting and doubles none. Each keeps the day of its claim and its deadline, and none is on sale in between.

**Money**

11. No money is lost or counted twice: what covers a buyer's boxes, plus their credit, is exactly their money. Nobody has credit while a box of theirs owes.
12. Nothing that a buyer does changes an entry, or makes a box that's being packed or has shipped owe more.
13. An entry is never edited or removed. It can only be struck out, and then it stays listed and stops counting.
14. A buyer's refunds never exceed their payments plus allowances, and no refund is more than their credit when it's recorded.
15. Each buyer has a reference of their own, which never changes.
16. A helper never adds an entry to their own balance.
17. No buyer is mailed an older balance after a newer one.

**Who may see and do what**

| Who | May see | May do |
|-|-|-|
| A visitor | The cuttings on sale, the box sizes and their postage | Join and sign in |
| A buyer (member) | Also their own boxes, address, reference, balance and entries, and how to pay | Claim cuttings, put one back on the day they claimed it, close, reopen and join their own boxes, and change their own address |
| A helper (staff) | Also every cutting and box, the address that each box goes to, and everyone's name, email, reference, balance and entries, with their notes and who made them | Also list, edit and withdraw cuttings, start and stop packing a box, take a cutting out of anyone else's, mark boxes shipped, record payments and refunds for anyone else, and invite or disable buyers |
| The maker (admin) | The same | Also take a cutting out of their own box, record their own payments and refunds, give allowances, strike out entries, change the shop's settings and postage, and give out roles |

18. Only its buyer can add to a box, or join it to another of theirs. Only the maker or a helper can start or stop packing it, or ship it.
19. A helper removes a cutting from their own box only as any buyer can.
20. No buyer sees another's box, address, email address, reference, balance or entries, or learns who claimed a cutting.
21. No buyer is sent an entry's note, or who made it.

## Other rules
- A listing is one cutting. To sell several of a plant, the maker lists each.
- While a cutting's form has unsaved changes, "List another like it" and "Put on sale" change nothing, keep the typing and say to save first. "Take off sale" works at once. If something is typed while a copy is being listed, the screen stays on this cutting.
- A cutting's photo is public, even after it has left the sale. The page shrinks it, puts it on white and drops its metadata before sending it.
- Days are those of the shop's time zone. A cutting that can wait 0 days ships on the day it's claimed. Changing the zone leaves saved dates as they are, so it can move the day on which a cutting may be put back.
- Every calendar day counts toward a deadline, so a last shipping day can be a Sunday.
- Space is counted in whole "spaces", and the maker decides how big one is. Shapes aren't considered.
- Each size holds more than the one before it, and costs no less. A cutting has to fit in the largest to be put on sale or edited.
- A box keeps the sizes and postage that it was opened with.
- A buyer's claims aren't limited.
- The app takes no payment itself. Each box shows its total and the maker's own note on how to pay, with its buyer's reference.
- An overdue box can be added to, for as long as it's open.
- A buyer gives an address before their first claim. A change of address applies to every box that's open or closed.
- Once a screen has shown a listing, a change in its price or its space stops the first press on it, even if that's since been changed back, and whatever else the page was doing. Any other change to a listing only stops a press if it came while that was in sight and no save was unanswered.
- A rise in its postage stops the first press too, with that reason, unless the buyer's own accepted claim on that screen caused it. Where the cause can't be told, it's refused once.
- A refusal that names the postage covers the same rise for every listing, and no other refusal does. One that's for a new price or space also names the postage, if that has risen. Reloading, or going to another screen, starts afresh.
- Closing a box tells the maker that it can go now. Nothing can be added or put back while it's closed, and the next claim starts a new box. Of a closing and a reopening from two devices, the last to arrive stands.
- Staff can start packing an open or closed box. They're warned first if it's open and not yet due. Starting again changes nothing, and a shipped box can't be started.
- A box that's being packed isn't its buyer's open box, so their next claim starts another. They can't put anything back, close it, reopen it or join it. It ships to the address that it had when packing began.
- "Print slip" is offered only for a box that's being packed or has shipped. Any other box says on paper that it can still change.
- The printed slip has nothing about payment, no avatar, and no countdown of the days that are left. It keeps its dates.
- The address form names each of a buyer's boxes that's being packed, says that it keeps its old address, and tells them to ask the shop.
- Staff can take a cutting out of a box that's being packed, and are told to print the slip again, or to throw it away if that empties the box. The box stays locked.
- A helper who tries to take a cutting out of their own box is told to ask someone else, even on the day of its claim, when they can put it back. They can still pack and ship their own box, and set prices.
- When staff stop packing a box, they're told to throw the slip away. The box is open or closed as it was before, and follows its buyer's present address again. If they now have another open box, it comes back closed. Stopping a box that's open or closed changes nothing, and a shipped box can't be stopped.
- Only whoever takes a cutting out or stops packing is told that the slip is out of date. Other staff aren't.
- The maker may ship an open or closed box without packing it first. If its contents or its address change after its Ship dialog opens, the first press says so and ships nothing, whatever else the page was doing. The next press ships it. A change that's undone before the page hears of it doesn't count. A change in what it owes shows in the dialog, and doesn't stop them.
- Someone else's change to a box that's on the screen also stops the first press, even if it came before the dialog opened.
- Shipping can't be undone.
- Staff see the buyer's email address on each box in the queue, on its own screen and in its Ship dialog. A disabled buyer's waiting boxes are marked "Buyer disabled" there, and can still be packed and shipped. Neither is printed.
- The most urgent box has the earliest last shipping day. On the same day, boxes that are being packed come first, then closed ones, then open ones, and within each the oldest.
- A cutting can be put back only on the day of its claim.
- A cutting that's put back goes on sale again, unless it no longer fits in any size. One that the maker takes out is off sale until they list it again. A box that loses its last cutting is gone.
- The buyer gets an email when their box ships, and when the maker takes a cutting out of it.
- The currency can't be changed while there are any boxes, shipped or not, or once there's an entry, even one that's struck out.

**Joining boxes**
- While a buyer has an open box, each of their closed boxes has "Join to my open box". One press moves all its cuttings into the open box, after those already there, and the closed box is gone. No email is sent.
- The joined box keeps the open one's sizes, rates and age. The buyer is told the saving, which is the two postages less the new one, and can be nothing.
- A press is refused, with the reason, if the cuttings wouldn't fit in the open box's largest size, or if the postage would be more than the two boxes' together.
- A press is for the two boxes that the page showed. It's refused, with the reason, if either is being packed, has shipped, is gone, or has been closed or reopened since. If only their contents have changed, they're joined as they are now.
- Staff who have the open box's Ship dialog open are told when they press, as for any change. The closed box's dialog closes, and they're told at once that the box is gone, in the same words as if it had been emptied.

**Payments**
- A reference is six random capitals and digits, without vowels or any that are easily confused. Every account has one, since staff can buy too. Staff see it wherever they see that email address.
- An entry is a payment, a refund or an allowance, of 0.01 to 100,000. It keeps the day that it was recorded, who made it and an optional note.
- A helper can't record a payment or a refund for themselves, and is told to ask someone else. Any that they recorded before this rule still count.
- A payment's form starts at what's owed when it's opened, and is blank if nothing is.
- If the buyer's entries change while a form is open, by a new one or a striking out, nothing is recorded and the form says so. It keeps what was typed, and can be sent again.
- Striking out is refused if refunds would then exceed payments plus allowances. It can't be undone, and doing it again changes nothing and sends no email.
- A buyer's money is their payments plus allowances, less refunds. Against their boxes' present totals, they read "Owes $X", "Paid up" or "In credit $X". Credit outlives an emptied box, and goes toward the next.
- A balance's screen, the buyer's and the staff's, shows the two sums behind it: the boxes that count, and the money.
- Money covers shipped boxes first, earliest shipping day first, then those being packed, then closed, then open. Among equals, the box that was opened first comes first. So starting to pack a box, or shipping it, can move money to it from another.
- Each box reads "Paid" or "Owes $X": to its buyer, in the queue, in the shipped list and on its own screen. That doesn't affect the queue's order.
- Start packing and Ship warn when the box owes, with the amount that it reads then, and can go ahead.
- Boxes that shipped before the app kept balances are outside them, and read neither. Those that were waiting then started unpaid.
- The Payments screen lists who owes, most first, then who's in credit, most first, with both sums. Its search, by reference, name or email address, ignores case and finds any account. Staff reach a buyer's entries from there, and from each box.
- Each entry and each striking out emails the buyer their balance, and so do the emails about shipping and taking out. If they owe, it adds their reference and how to pay.
- Each buyer's emails about boxes and money go one at a time, in the order that things happened, and each has the balance from that moment. One that fails is tried again, and holds up only that buyer's later ones. It's given up, and logged, if the relay refuses it for good, or if it still fails three days after its turn came. It's then never sent.
- Emails that an earlier release left waiting go first, in the order that it queued them. One that it had already let a newer email overtake is still sent, since nothing recorded that. Those that it had given up are dropped.
- An invitation can't be deleted once that person has an entry, since their money would go with it.
