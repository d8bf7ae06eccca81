# Keep My Box Open

A terrarium maker's cuttings sale. Buyers gather cuttings in one open box over several visits, and pay postage once. The most delicate cutting decides when the box has to ship.

- **Buyers** see what each listing would do to their box before they claim it: whether it fits, what a larger size would cost, and whether the box would have to ship sooner. If they close a box and then start another, they can join the two.
- **The maker** lists cuttings, with photos, and works through the boxes in order of urgency. Starting to pack a box locks it against its buyer, and gives it a packing slip. The buyer gets an email when it ships.
- **Buyers pay by transfer,** with a reference of their own, and staff record it. The app keeps each buyer's balance and says which boxes are paid, but takes no payment itself.

[NOTES.md](NOTES.md) has the rules, and says who may do what.

## Starting it
    ADMIN_EMAIL=you@example.com ADMIN_PASSWORD=a-long-password stet run --watch

Open http://127.0.0.1:8081 and sign in as the maker. Set your time zone, currency, box sizes and how to pay in Settings, and then list a cutting. Buyers join with a code that's mailed to them, and `stet run` prints that mail. It needs Node 22.15 or later.

Admins give out roles on the People screen, and can demote or disable each other.

## What's proved, and what's only tested
`stet prove --thorough` proves what's on the left for every input. The proofs trust Stet's store, and say nothing of a call that panics, which saves nothing.

"The maker" is any admin, and "staff" are the maker and the helpers. Two gaps apply to several rules:
- **Staff can buy too, and keep most of their powers over their own boxes.** A helper can pack and ship their own box, and set a cutting's price before they claim it. The maker can also take a cutting out of their own.
- **What someone "saw" or "confirms" is what their page sent.** An open page redraws when a price, the postage or a box changes. That it sends what it showed, and remembers what it showed before so that the first press after such a change is stopped, is only tested.

**About saved data.** These cover every mutation, including any that's added later. Each is also checked on every change.

| Proved | Where that stops |
|-|-|
| Each cutting goes to one buyer: it's in one box at most, only once, and isn't on sale meanwhile. No cutting is left claimed for a box that doesn't hold it. | Rows that an earlier release saved are checked when a new one starts, which it refuses to do if they break this. |
| A cutting can only be claimed while it's on sale, at its listed price and space. Its deadline is the day of the claim plus the days that it can wait. Neither those nor its listing can change while it's in that box. | Working out which day it is in the shop's time zone is only tested. |
| A cutting only goes straight from one box to another when its buyer joins the whole of a closed box to their open one. It keeps its price, its space, the day of its claim and its deadline. | |
| A shipped box never changes. It has a saved copy of the address that its buyer had when packing began, or when it shipped if it wasn't being packed. Only its tracking number can be edited. | |
| Only staff can start or stop packing a box. While it's being packed, nobody can add to it, its address stays as it was, and only staff can change it at all. | |
| Only its buyer can add to a box, and only while it's open. A buyer has one open box at most. They can't ship a box or change anyone else's, and can only put back what they claimed today. | A buyer is proved to rank below staff. Signing in and giving out roles are Stet's own code, and are only tested here. |
| A cutting only leaves a helper's own box by their hand as it would a buyer's: from an open box on the day of its claim, or by joining. | This goes by the role that someone has at the time. |
| A box keeps its buyer and its sizes. Whatever is on sale fits in the largest size. The currency doesn't change while there are boxes, or once there's an entry. | |
| An entry is never edited or removed, but only struck out, and that's never undone. Only staff can add one, and only the maker can give an allowance or strike one out. A helper never adds one to their own balance. A new one has today's date and says who made it, and its note never changes. | The maker can add one to their own. This goes by the role that someone has at the time. |
| A box that ships stays in its buyer's balance. | Boxes that shipped before the app kept balances stay outside them. That's only tested, on data that an earlier release saved. |
| Whoever joins or is invited gets a reference, and it never changes. | That no two are the same is checked on every change. Giving one to those who joined earlier is only tested. |
| An email that's waiting is its buyer's row, and never changes. | That each is sent, in order, and with the right balance, is only tested. |
| Only the maker changes the settings, only staff list or edit a cutting, and only its owner changes an address. | |

**About the answers.** These cover today's functions.

| Proved | Only tested |
|-|-|
| A box's last shipping day is the earliest deadline in it, and adding a cutting never makes it later. | |
| A box's postage is that of the smallest size that holds everything, and no size that would hold it is cheaper. Its total is that plus its cuttings' prices. | The postage that's saved |
| A cutting is said to fit exactly when there's room in the box's present size, and then it costs no extra postage. The page's list of what still fits has just those. | That the page passes it the right box, and draws the answer |
| The sale lists every cutting that's on sale, and no other. A claim adds just that cutting, at the price and in the currency that the buyer saw, for no more postage than they were shown. It's refused if the page says that it showed the listing differently before. Otherwise it's accepted if the listing is unchanged, it fits, the postage hasn't risen and they have an address. | Which changes the page remembers, which rises it puts down to the buyer's own claims, and which a refusal covers |
| Removing a cutting leaves the others as they were. It never raises the postage or the total, or brings the deadline forward. | That putting back is accepted when it should be, and that it and taking out remove the cutting that was named, and leave it on or off sale |
| Taking out is accepted exactly when the cutting is in that box, the box hasn't shipped, and the caller isn't a helper whose box it is. | What a helper is told, and that no email is sent then |
| Joining is accepted exactly when both boxes are the caller's, one closed and one open, and the open one has a size that holds everything for no more postage than the two had. The open box then has its own cuttings followed by the other's, each once and as it was, and keeps its id and its sizes. The closed one is gone, no other box changes, and no cutting goes on sale. The saving in the reply is exactly what came off their total. | That the page sends the two boxes that it showed, the words for a saving or a refusal, that no email is sent, and that staff with a Ship dialog open are told |
| No claim, putting back, closing, reopening, joining or change of address changes a box that's being packed, or where it goes, whoever makes it. | What the buyer is told |
| Staff can start or stop packing any box that hasn't shipped, and no other. Starting leaves its contents alone, and starting again changes nothing. Stopping returns it to open or closed as it was, or to closed if its buyer has another open, and drops its copy of the address. | The warnings, when "Print slip" is offered, and what a sheet says |
| The queue that the page is sent has every unshipped box once, and no other, in the saved data that the call read. It's sorted by last shipping day, and within a day, boxes being packed come first, then closed ones, then open ones. | That the oldest comes first after that, the buyer's name, email address, reference and "Buyer disabled" on each, and the list of shipped boxes |
| A box is only shipped with the contents and the address that the maker confirms, and only if those are what the page says that its dialog first listed. One that's being packed goes to the address that it kept. | The day that's saved, and that shipping, closing and reopening are accepted when they should be. Nothing checks a box against its printed slip, which goes out of date if staff take a cutting out or stop packing. |
| A buyer's money is their payments plus allowances, less refunds, leaving out what's struck out. What covers their boxes, plus their credit, is exactly that, and they have no credit while a box owes. Each of their boxes counts once, at its present total, unless it shipped before there were balances. The two sums behind a balance are those boxes' totals and that money, and differ by just what's owed or in credit. | That the staff's screens and the emails give these same figures. It's proved of what a buyer's own page is sent. |
| Money covers each box in full before the next: shipped ones by day, then those being packed, then closed, then open. | That among equals the oldest comes first, and the Payments screen's order, sums and search |
| No claim, putting back, closing, reopening, joining or change of address changes an entry, or what a box owes once it's being packed or has shipped, whoever makes it. | |
| An entry is refused if there's no such buyer, their entries have changed since the form was opened, or it's a refund of more than their credit. A helper is also refused an allowance, or any entry for themselves. Otherwise just that entry is added, with its note, for just that buyer. | That the page sends what it saw when the form opened, and that a request that's sent again is answered as before |
| The maker can strike out any entry, unless refunds would then exceed payments plus allowances. That changes no other entry, and doing it again changes none. | That doing it again sends no email |
| A buyer's list of boxes has all of theirs, and no others. Only its owner and the staff can open a saved address, shipment, reference or list of entries, apart from the rules on saved data and the job that sends emails, which opens the waiting ones. A buyer's balance has only their own boxes. | That the order of that list gives nothing away |
| Another person's address, shipment, box, reference or entries make no difference to the sale, a buyer's open box or their address, or to how a claim, a closing, a reopening, a joining or a putting back is answered. So those don't tell them who claimed a cutting. | Every other reply, what a buyer can see after such a call, and that they're never sent another's email address. Nothing checks how long a reply takes. |
| Another person's reference or entries make no difference to what a buyer is sent of their own boxes, reference, balance and entries. No entry's note, or who made it, makes a difference to those or to the replies in the row above, even if the entry is theirs. | That an email has neither |

That no box is empty or overfull is part of its type, which is checked whenever one is made or changed. So are an entry's limits, and that refunds never exceed payments plus allowances.

Nothing else about the page or the emails is proved. An email has the balance from when it was queued.

`stet test --thorough --scripts` opens the page as each kind of person and reads back its figures. It tries races, lost replies, crashes and restarts. It checks the order of each buyer's emails through random outages of the relay. It compares random sales with a plain model, which covers the boxes, the balances, the queue, what's on sale and which steps are refused. It reads the packing slip in its print styles, but doesn't press Print or split it into sheets.

## The code
- share/ has the pure rules, which the server and the page both use. Start with parcel.stet, quote.stet and ledger.stet.
- src/ is the server. state.stet has the saved data, rules.stet what every change has to obey, and access.stet who may see what. balance.stet says which boxes a buyer's money covers, and letters.stet keeps each buyer's emails in order. valid.stet, privacy.stet and debts.stet are only for proofs. Most other files export what the page calls.
- site/src/ is the page, with a file for each screen. costs.stet remembers what a screen has shown a buyer.
- test/before_payments/ and test/before_outbox/ are small stores that earlier releases wrote, which tests start from.
- After changing a saved type, run `stet accept`, and commit saved/.

The page uses Stet's look, data table, dialogs, tabs, toasts, tooltips, combobox, uploads and zoomable picture. The queue isn't a data table, since its order is the point and each box has a drawing. The sizes aren't a sortable list, since their capacities fix their order. Lists are sent whole, which suits a sale of some hundreds of cuttings.

## Putting it online
Stet's pages are experimental, and `stet doc KNOWN.pages` lists their known bugs.

Take a backup before you first release payments. That start gives everyone a reference, and an earlier release then refuses the data. The same goes for the first release that keeps emails in an outbox.

For a hosting service, run `stet release --verify --target x86_64-linux-gnu` and then `stet deploy docker`, which adds a Dockerfile and out/backup. Ship everything in out/, and give it these settings. `stet doc DEPLOY BACKUPS` has the rest.
- HOST=0.0.0.0 serves other machines, and PORT is 8080 by default. HOSTS lists the names that people call it by, separated by commas, such as notes.example.com or a router's nas.lan or nas.fritz.box. The server refuses any other, apart from an address or a local name such as localhost.
- STET_BEHIND_PROXY=https says that a proxy in front of it handles TLS. With no proxy, as on a local network, set it to `none`. Passwords and cookies then travel unencrypted.
- DATA is the folder that it saves in, which has to be on a disk that lasts. After the first start, set DATA_THERE=1, so that it won't start empty if that disk is missing. Back it up with `out/backup --from FOLDER --to NEW_FOLDER`, and never with cp.
- ADMIN_EMAIL and ADMIN_PASSWORD add the maker, who is an admin. Use an address that's yours, since its mail can reset the password. If no admin can sign in, a new address adds another.
- SMTP is the mail relay's HOST:PORT, and SMTP_LOGIN is user:password@HOST if it needs a login. MAIL_FROM is the sender's address, and SITE_URL is where a mail's links lead. Without these, nobody can join.
