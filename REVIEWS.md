# Reviews

## 2027-01-08, at 0944147
Three bugs, each of which needs a slow network or a mail outage. In none of them is a saved figure wrong. Fern, Moss and Vine each cost $4 and take 1 space, and Small costs $5.

### Bugs, worst first
**1. A change that lands while the page is saving something else gives no warning, so a joined box ships.**
- **Input:** Ann has a closed box with Fern and an open one with Moss, and Bo has a box. In the queue, the maker confirms "Start packing" for Bo's, under `:lost_reply(1)` or `:late_request(5s)`. Before that's answered, they open the Ship dialog for Ann's open box, which lists just Moss, and Ann joins her boxes. Two minutes later, on a good network, the maker presses "Mark shipped".
- **Right:** They're told, and nothing ships, as on a fast network. NOTES.md says "If it changes while they have its Ship dialog open, they're told, and it isn't shipped", and so does the ticket on joining.
- **Seen:** The dialog's list gains Fern with no warning, and the first press ships both, which can't be undone. A maker who packed from the first list has left Fern behind. The same happens if Ann claims another cutting, or changes her address.
- **A buyer's price too:** On My boxes, Ann presses "Put back Vine" under `:late_request(5s)`. Before that's answered, the maker changes Moss, which is under "What would still fit", from $4 to $40. Its card changes, and her first press on it claims it at $40. On a fast network that press is stopped.

**2. After a mail outage, a buyer's newest email can give the wrong balance.**
- **Input:** Ann owes $9. With the relay down (`set_peer("smtp", :down)`), the maker ships her box. Five minutes later the relay is back, and her $9 is recorded.
- **Right:** The last that she's told is that she's paid up. No owner wants to ask someone who has paid to pay again.
- **Seen:** "You're paid up" is dated 09:05:20. Then comes "You owe 9.00 USD in all", with her reference and how to pay, dated 09:08:58. Nothing in it says that the figure is older. An outage of 20 seconds does it too.
- **The other way round:** With the relay down, record $90, strike it out a minute later, and bring the relay back two minutes after that. She owes $9, and her newest email says "You're 81.00 USD in credit".

**3. A rise in postage isn't refused if it comes while the buyer's last claim is unanswered.**
- **Input:** Ann has an open box with Fern, so Moss and Vine both fit with no extra postage. She adds Moss under `:lost_reply(1)`, and the maker starts packing her box before the page's retry is answered. Thirty seconds later she adds Vine.
- **Right:** That press is refused once, with the reason, as NOTES.md says of any rise that isn't from her own claim. On a fast network it is, and she owes $13.
- **Seen:** It's accepted at once, and starts a second box with another $5 of postage. She owes $22.

### For the owner to decide
Each was seen, and may be as intended.
- **Should a helper handle their own box?** Sam can't record his own money, but he can take yesterday's Orchid out of his own box while it's being packed, and then ship it. That took what he owed from $32 to $9, and the app doesn't show who did it.
- **Should whoever printed a slip hear that it's out of date?** The maker starts packing. A helper stops, Ann moves, and the helper starts again. The maker's Ship dialog has the new address and no warning, so a slip from the first start has the wrong one.
- **Should a paid box that's being packed stay paid?** Ann's reads "Paid". Staff ship her other, unpaid box, and the first then owes $9.
- **Should joining be able to raise a cutting's postage?** Ann closes Fern's box when Small is $3. It goes up to $6, and she claims Moss, joins, and is told that she saved $3. If she puts Moss back, Fern alone now costs $6 to post.
- **Should a change from before the Ship dialog was opened stop it?** With the queue open, Ann adds Moss. Two hours later the maker opens her Ship dialog, which lists Moss, and the first press is refused with "this has changed since you opened it". On a busy day, that could teach staff to press twice without looking.
- **Should changing the time zone end the day for putting back?** A claim at 09:00 UTC can't be put back three hours later, once the zone is set to Auckland.

### Tried, with nothing wrong
- **In scenes:** a stranger and a visitor calling for another's boxes and entries; two buyers pressing for one cutting, and then a power cut; a join with a lost reply and a restart; a payment sent again after two minutes of lost replies; a double press; a join while staff are offline or being asked about packing; fitting and joining at a size's limit and one over; amounts such as `12,50` and `1.250` in English and German; odd shop names in mail; browsers at UTC+14 and UTC−11; an expired invitation with money on it; removing a half-edited size; and the Payments search.
- **On the built server, in Chromium:** a full Large box's slip, printed to PDF from dark mode, is dark on white and has all 24 cuttings, on three sheets. A sale of about 1,000 listings loads in 1.4 s, and a claim there takes 0.3 s. A queue of 400 boxes loads in 0.9 s, and is the same after kill -9.
- **Not tried:** a real mail relay, real photos, backups, and any browser but Chromium.
