# Keep My Box Open

This is a web app for a terrarium maker's cuttings sale. Buyers gather cuttings in one open box over several visits, and pay postage once. The most delicate cutting decides when the box has to ship.

Before a buyer claims a cutting, they see whether it fits, what a larger box would cost, and whether theirs would have to ship sooner. The maker and their helpers, who together are the staff, list cuttings and work through the boxes in order of urgency. Buyers pay by transfer, and staff record it. The app keeps each buyer's balance, but takes no payment itself.

[NOTES.md](NOTES.md) has the rules, and says who may do what.

## From a first start to a shipped, paid box
You need Stet, and Node 22.15 or later. This starts the server, which saves in the folder data/ and prints each email in place of sending it:

    ADMIN_EMAIL=maker@example.com ADMIN_PASSWORD=a-long-password stet run

A new shop has three sizes of box. Small holds 6 spaces for $5 of postage, Medium 12 for $8, and Large 24 for $12.

1. Open http://127.0.0.1:8080, and sign in with that email address and password.
2. Go to **Cuttings**, and press **List a cutting**. Enter Fern, at a price of 4, taking 1 space and able to wait 7 days, and press **Put on sale**. List Orchid in the same way, at 20, with 6 spaces and 2 days.
3. Open the same address in a private window, and press **Sign in** and **Create an account**. Join as Ann, with ann@example.com, a password, and then the code that the server prints.
4. As Ann, press **Add to my box** on Fern, and give an address. Her box is Small, and its total is $9.00.
5. Orchid now says "Moves up to Medium, $3.00 more postage". Add it. The total is $32.00, and the last shipping day is in 2 days.
6. Go to **My boxes**, and press **I'm done, close my box**. It reads "Owes $32.00".
7. As the maker, go to **To ship**, and press **Entries** on Ann's box. Press **Record a payment**, which starts at 32.00, and then **Record payment**. She is "Paid up".
8. Go back to **To ship**. Press **Start packing**, which locks the box against Ann, and then **Ship** and **Mark shipped**.

The box is now under **Shipped**, and reads "Paid". The server prints Ann's email, which has "Total: 32.00 USD" and "You're paid up."

For a real sale, first set the time zone, the currency, the sizes and how to pay in **Settings**. Invite helpers from **People**, which is on your account's screen. Every admin has the maker's powers, and can demote or disable the others.

## What's proved
`stet prove --thorough` proves the following for every input. The proofs trust Stet's store, and say nothing of a call that panics, which saves nothing. What someone "saw" or "confirmed" is what their page sent.

**These hold for every change to the saved data,** including any mutation that's added later. Data from an earlier release is only checked, as a new one starts.
- Each cutting is in one box at most, and isn't on sale meanwhile. It gets there from the sale at its listed price and space, with a deadline of that day plus the days that it can wait. Those don't change while it's in the box, or when its buyer joins two boxes.
- Only its buyer can add to a box, and only while it's open. A buyer has one open box at most, can't change anyone else's, and can only put back what they claimed today. A helper can't take more than that out of their own.
- Only staff can pack or ship a box, or change one that's being packed. It keeps the address that its buyer had when packing began, or else when it shipped. A shipped box never changes, apart from its tracking number, and stays in its buyer's balance.
- A box keeps its buyer and its sizes, and whatever is on sale fits in the largest size. The currency doesn't change while there are boxes or entries.
- Only staff can add an entry, and a helper never to their own balance. Only the maker can give an allowance or strike an entry out. An entry has its day and who made it, and is never edited or removed.
- Everyone who joins gets a reference, which never changes. Nor does an email while it waits to be sent.
- Only the maker changes the settings, only staff list or edit a cutting, and only its owner changes an address.

**These hold for the answers that the server gives today.**
- A box's last shipping day is the earliest deadline in it. Its postage is that of the smallest size that holds everything, and its total is that plus its cuttings' prices. Removing a cutting never raises the postage or the total.
- The sale lists just the cuttings that are on sale. One is said to fit exactly when the box's present size has room for it, and it then costs no extra postage.
- A claim adds just that cutting, at the price and in the currency that the buyer saw, for no more postage than they were shown. It's refused if the page says that it showed the listing differently before. Otherwise it's accepted if the listing is unchanged, it fits, the postage hasn't risen and they have an address.
- Joining is accepted exactly when the caller has both boxes, one closed and one open, and everything fits in the open one for no more postage than the two had. No cutting is lost or doubled, and the saving in the reply is exact.
- Staff can start or stop packing any box that hasn't shipped, and take a cutting out of it unless they're a helper and it's their own. No claim, putting back, closing, reopening, joining or change of address changes a box that's being packed, or what a box owes once it's being packed or has shipped.
- The queue has every unshipped box once, by last shipping day. Within a day, those being packed come first, then closed ones, then open ones.
- A box only ships with the contents and the address that staff confirmed, and only if the page says that its dialog listed those from the start.
- In the balance that a buyer is sent, no money is lost or counted twice, and they have no credit while a box owes. Money covers each box in full before the next: shipped ones by day, then those being packed, then closed, then open.
- An entry is refused if the buyer's entries have changed since the form opened, or if it refunds more than their credit. A striking out is refused if refunds would then exceed payments plus allowances. Otherwise, if the caller may make it, it's saved and changes no other entry.
- A buyer's list of boxes has all of theirs and no others. Only its owner, the staff, the rules and the job that sends emails can open a private row, such as an address.
- Other people's addresses, boxes, references and entries make no difference to the sale, or to how a buyer's claim or change to a box is answered. Other people's references and entries, and any entry's note and who made it, make no difference to the balance that a buyer is sent.

A few rules aren't proved, but are checked on every change. No box is empty or overfull, no two references are the same, an entry's amount is within its limits, and refunds never exceed payments plus allowances.

Staff can buy too, and the rules go by the role that someone has at the time. A helper can set a cutting's price before they claim it, and pack and ship their own box. The maker can also take a cutting out of their own, and record their own money.

## What's only tested
`stet test --thorough --scripts` opens the page as each kind of person and reads back its figures. It tries races, lost replies, crashes and mail outages, and compares random sales with a plain model. Whatever isn't listed above is at most tested, and that includes these:
- The page is tested to draw the right figures and warnings, to send what it showed, and to remember what it showed earlier, so that the first press after a change is stopped.
- Emails are tested to say the right thing, and to reach each buyer in order.
- The staff's screens are tested to give the same balances as the buyer's, and to put the oldest box first among equals.
- Putting back, closing, reopening and shipping are tested to be accepted when they should be. Putting back and taking out are tested to remove the cutting that was named.
- Signing in, giving out roles, the day in the shop's time zone and opening an earlier release's data are tested. So is the privacy of the other replies, and of email addresses.

The tests read a packing slip in its print styles, but don't press Print. Nothing checks a box against a slip that's already been printed, or whether a reply's timing gives anything away.

## Putting it online
`stet release` proves and tests the app, and builds it in out/, for this kind of machine unless you name another with `--target`. Copy everything in there to your server, and run `main` with these settings:
- HOST=0.0.0.0 serves other machines, and PORT is 8080 by default. HOSTS lists the names that people call it by, separated by commas. The server refuses any other, apart from an address or a local name such as localhost.
- STET_BEHIND_PROXY=https says that a proxy in front of it handles TLS. With no proxy, as on a local network, set it to `none`. Passwords and cookies then travel unencrypted.
- DATA is the folder that it saves in, which has to be on a disk that lasts. After the first start, set DATA_THERE=1, so that it won't start empty if that disk is missing.
- ADMIN_EMAIL and ADMIN_PASSWORD add the maker. Use an address that's yours, since its mail can reset the password. If no admin can sign in, a new address adds another.
- SMTP is the mail relay's HOST:PORT, and SMTP_LOGIN is user:password@HOST if it needs a login. MAIL_FROM is the sender's address, and SITE_URL is where a mail's links lead. Without these, nobody can join.

Nothing backs the data up for you, and the server warns of that as it starts. Stop the server, copy the whole DATA folder to another machine, and start it again. To restore, point DATA at a copy. Never copy the folder while the server runs. Take a backup before each new release, since an earlier one may refuse the data afterward, as those from before payments and before the outbox do.

**Some steps are untried.** `stet deploy docker` should write a Dockerfile, and `stet deploy backup` should write out/backup, which copies a running server's data by `out/backup --from FOLDER --to NEW_FOLDER`. The copy of Stet that this was built with can write neither. Nor has the app been tried behind a proxy, with a real mail relay, or in any browser but Chromium, and Stet's pages are experimental.

## The code
- share/ has the pure rules, which the server and the page both use. Start with parcel.stet, quote.stet and ledger.stet.
- src/ is the server. state.stet has the saved data, rules/ what every change has to obey, and access.stet who may see what. Most other files export what the page calls, and each says at its top what it's for.
- site/src/ is the page, with a file for each screen.
- The tests are the .tests files, which are named for their subjects. test/ has two small stores that earlier releases wrote, which some tests start from.

[AGENTS.md](AGENTS.md) says what to keep in mind as you change it.

The page uses Stet's look, data table, dialogs, tabs, toasts, tooltips, combobox, uploads and zoomable picture. The queue isn't a data table, since its order is the point and each box has a drawing. The sizes aren't a sortable list, since their capacities fix their order. Lists are sent whole, which suits a sale of some hundreds of cuttings.
