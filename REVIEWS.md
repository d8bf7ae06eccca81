# Reviews

The ticket "Five faults" fixed all six bugs below, and answered the questions. NOTES.md says what holds today.

## 2027-01-08, at 0944147
Three bugs, each of which needs a slow network or a mail outage. In none of them is a saved figure wrong. Fern, Moss and Vine each cost $4 and take 1 space, and Small costs $5.

### Bugs, worst first
**1. A change that lands while the page is saving something else gives no warning, so a joined box ships.**
- **Input:** Ann has a closed box with Fern and an open one with Moss, and Bo has a box. In the queue, the maker confirms "Start packing" for Bo's, under `:lost_reply(1)` or `:late_request(5s)`. Before that's answered, they open the Ship dialog for Ann's open box, which lists just Moss, and Ann joins her boxes. Two minutes later, on a good network, the maker presses "Mark shipped".
- **Right:** They're told, and nothing ships, as on a fast network. NOTES.md says "If it changes while they have its Ship dialog open, they're told, and it isn't shipped", and so does the ticket on joining.
- **Seen:** The dialog's list gains Fern with no warning, and the first press ships both, which can't be undone. A maker who packed from the first list has left Fern behind. The same happens if Ann claims another cutting, or changes her address.
- **A buyer's price too:** On My boxes, Ann presses "Put back Vine" under `:late_request(5s)`. Before that's answered, the maker changes Moss, which is under "What would still fit", from $4 to $40. Its card changes, and her first press on it claims it at $40. On a fast network that press is stopped.

**2. After a mail outage, a buyer's newest email can give the wrong balance.**
- **Input:** Ann owes $9. With the relay down (`set_peer("smtp", :down)`), the maker ships her box. Five minutes later the relay is back, and her $9 is recorded.
- **Right:** The last that she's told is that she's paid up. No owner wants to ask someone who has paid to pay again.
- **Seen:** "You're paid up" is dated 09:05:20. Then comes "You owe 9.00 USD in all", with her reference and how to pay, dated 09:08:58. Nothing in it says that the figure is older. An outage of 20 seconds does it too.
- **The other way round:** With the relay down, record $90, strike it out a minute later, and bring the relay back two minutes after that. She owes $9, and her newest email says "You're 81.00 USD in credit".

**3. A rise in postage isn't refused if it comes while the buyer's last claim is unanswered.**
- **Input:** Ann has an open box with Fern, so Moss and Vine both fit with no extra postage. She adds Moss under `:lost_reply(1)`, and the maker starts packing her box before the page's retry is answered. Thirty seconds later she adds Vine.
- **Right:** That press is refused once, with the reason, as NOTES.md says of any rise that isn't from her own claim. On a fast network it is, and she owes $13.
- **Seen:** It's accepted at once, and starts a second box with another $5 of postage. She owes $22.

### For the owner to decide
Each was seen, and may be as intended.
- **Should a helper handle their own box?** Sam can't record his own money, but he can take yesterday's Orchid out of his own box while it's being packed, and then ship it. That took what he owed from $32 to $9, and the app doesn't show who did it.
- **Should whoever printed a slip hear that it's out of date?** The maker starts packing. A helper stops, Ann moves, and the helper starts again. The maker's Ship dialog has the new address and no warning, so a slip from the first start has the wrong one.
- **Should a paid box that's being packed stay paid?** Ann's reads "Paid". Staff ship her other, unpaid box, and the first then owes $9.
- **Should joining be able to raise a cutting's postage?** Ann closes Fern's box when Small is $3. It goes up to $6, and she claims Moss, joins, and is told that she saved $3. If she puts Moss back, Fern alone now costs $6 to post.
- **Should a change from before the Ship dialog was opened stop it?** With the queue open, Ann adds Moss. Two hours later the maker opens her Ship dialog, which lists Moss, and the first press is refused with "this has changed since you opened it". On a busy day, that could teach staff to press twice without looking.
- **Should changing the time zone end the day for putting back?** A claim at 09:00 UTC can't be put back three hours later, once the zone is set to Auckland.

### Tried, with nothing wrong
- **In scenes:** a stranger and a visitor calling for another's boxes and entries; two buyers pressing for one cutting, and then a power cut; a join with a lost reply and a restart; a payment sent again after two minutes of lost replies; a double press; a join while staff are offline or being asked about packing; fitting and joining at a size's limit and one over; amounts such as `12,50` and `1.250` in English and German; odd shop names in mail; browsers at UTC+14 and UTC−11; an expired invitation with money on it; removing a half-edited size; and the Payments search.
- **On the built server, in Chromium:** a full Large box's slip, printed to PDF from dark mode, is dark on white and has all 24 cuttings, on three sheets. A sale of about 1,000 listings loads in 1.4 s, and a claim there takes 0.3 s. A queue of 400 boxes loads in 0.9 s, and is the same after kill -9.
- **Not tried:** a real mail relay, real photos, backups, and any browser but Chromium.

## 2027-01-08, at aa5d422
A second look at the same code, where the review above didn't go. Its bugs are still open. Here are three more, all on a fast network, and each seen on the built server in Chromium. Prices are as above.

### Bugs, worst first
**1. A box that changes while staff are signing in again ships with no warning.**
- **Input:** The maker opens the Ship dialog for Ann's open box, which lists Fern. They change their password on another device, so this page asks them to sign in again. Ann claims Moss. The maker signs in there, gets the dialog back, and presses "Mark shipped".
- **Right:** They're told, and nothing ships, as when the session doesn't end. NOTES.md says "If it changes while they have its Ship dialog open, they're told, and it isn't shipped".
- **Seen:** The list has gained Moss with no warning, and the first press ships both, which can't be undone. The same happens if Ann changes her address. In a scene, it also happened to a helper whose password was reset, on the box's own screen, when Ann joined her boxes.

**2. "List another like it" throws away what was typed, and doesn't say so.**
- **Input:** On Fern's screen, the maker types a price of 40 and a description. Before saving, they press "List another like it".
- **Right:** The typing is kept, or they're told that it wasn't saved. If they leave that form by a link, Back restores it, and if a claim removes the form, a notice quotes it.
- **Seen:** The only message is "Another one is on sale". Both Ferns are on sale at $4 with no description, and Back doesn't bring the typing back.

**3. A rise in postage isn't refused once the buyer has used the search.**
- **Input:** Ann has an open box with Fern, and the sale is open, where Vine "Fits, with no extra postage". The maker starts packing her box. She types `z` in Search, deletes it, and adds Vine.
- **Right:** That press is refused once, with the reason, as it is without the search. NOTES.md says so of any rise "while a buyer's page is open".
- **Seen:** It's accepted at once, and starts a second box with another $5 of postage, so she owes $18. Vine's card did show the new postage.
- **After another refusal too:** In a scene, Moss gets a photo as packing starts. Her press on Moss is stopped with "this has changed since you opened it", and nothing about postage. Her first press on Vine then starts the second box.

### For the owner to decide
Each was seen, and may be as intended.
- **Should "Put on sale" go by the price that's typed below it?** The maker takes Fern off sale, types 40 and presses "Put on sale", without Save. Their screen shows "On sale" and 40, and a buyer claims it at $4.
- **Should a helper set the price of what they buy?** Sam changes Orchid from $20 to $0 and claims it, so he owes just the postage.
- **Should the form for joining offer a new code?** After an hour it says that the code "is wrong or has expired". It won't send without one, and has no button for another.
- **Should the sale's search match each word?** `pilea moon` doesn't find "Pilea ‘Moon Valley’".

### Tried, with nothing wrong
- **Photos:** a generated 12-megapixel JPEG with a rotation and metadata, a WebP and a PNG; two in a row on a slow link; another after a failed one; leaving the screen during an upload; and 41 on the sale after kill -9.
- **Mail, by SMTP to a stand-in relay:** addresses with an apostrophe, accents, capitals or stray dots; a note on how to pay with a lone dot and 380 emoji; and recipients refused with 450 and 550, who held up nobody else.
- **Accounts:** joining twice, or when invited; a helper inviting an admin again, or deleting their invitation; and ADMIN_EMAIL set to a buyer's address.
- **The page:** a click or a tap just as another's claim moves the cards; a Ship dialog that moves in the queue, is in a hidden tab, or follows a press that failed offline; two edits of the sizes, or of an address; Back from a half-typed payment or a question about striking out; and choosing a time zone.
- **Size:** 60 buyers all pressing for the same 100 cuttings, each of which went to one. With about 3,000 shipped boxes and 9,000 cuttings, the staff's three tables each load within 2 s, and are in the right order across pages.
- **An upgrade** from a store that 24ce431 wrote, before there was packing, and then joining two of its boxes.
- **Not tried:** backups, since this copy of Stet can't write out/backup; a relay with TLS or a login; and any browser but Chromium.
