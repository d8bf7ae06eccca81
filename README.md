# Keep My Box Open

A terrarium maker's cuttings sale. Buyers gather cuttings in one open box over several visits, and pay postage once. The most delicate cutting decides when the box has to ship.

- **Buyers** see what each listing would do to their box before they claim it: whether it fits, what a larger size would cost, and whether the box would have to ship sooner.
- **The maker** lists cuttings, with photos, and works through the boxes in order of urgency. Each has a packing slip, and its buyer gets an email when it ships. The app takes no payments.

[NOTES.md](NOTES.md) has the rules, who may do what, and the questions that the brief left open.

## Starting it
    ADMIN_EMAIL=you@example.com ADMIN_PASSWORD=a-long-password stet run --watch

Open http://127.0.0.1:8081 and sign in as the maker. Set your time zone and box sizes in Settings, and then list a cutting. Buyers join with a code that's mailed to them, and `stet run` prints that mail. It needs Node 22.15 or later.

Admins give out roles on the People screen, and can demote or disable each other.

## What's proved, and what's only tested
`stet prove --thorough` proves these for every input. The ones about saved data cover every mutation, including any that's added later.

| Proved | Only tested |
|-|-|
| A box's last shipping day is the earliest deadline in it, and adding a cutting never makes it later. A cutting's deadline is the day of its claim plus the days that it can wait. | Working out which day it is in the shop's time zone |
| A box's postage is that of the smallest size that holds everything, and no size that would hold it is cheaper. | The totals, and the postage that's saved |
| A cutting is said to fit exactly when there's room in the box's present size, and then it costs no extra postage. | The lists that the page makes from that answer |
| A cutting can only be claimed while it's on sale, at its listed price and space. Its listing then can't change, or go back on sale, while it's in that box. | That a fair claim is accepted |
| A shipped box never changes. Only its buyer can add to a box, and only while it's open. A buyer can't ship a box, or change anyone else's. | That a box isn't shipped if it has changed since the maker saw it |
| The maker's queue is sorted by last shipping day, and the sort loses no box. | Finding the boxes for it, and the order within a day |
| Only its buyer and the staff can open a saved address or shipment. | That no reply gives away a copy, another's box, or who claimed a cutting |

These aren't proved, but the server checks them on every change, and saves nothing that breaks one: no cutting is in two boxes, no box is empty or overfull, a buyer has one open box at most, and only staff list cuttings. Each claim is also checked against the postage that its buyer was shown.

Nothing about the page or the emails is proved. `stet test --thorough --scripts` opens the page as each kind of person and reads back its figures. It also tries races, lost replies, crashes and restarts, and compares random sales with a plain model. Printing isn't tested.

## The code
- share/ has the pure rules, which the server and the page both use. Start with parcel.stet and quote.stet.
- src/ is the server. state.stet has the saved data, rules.stet what every change has to obey, and access.stet who may see what. The other files export what the page calls.
- site/src/ is the page, with a file for each screen.
- After changing a saved type, run `stet accept`, and commit saved/.

The page uses Stet's look, data table, dialogs, tabs, toasts, tooltips, combobox, uploads and zoomable picture. The queue isn't a data table, since its order is the point and each box has a drawing. The sizes aren't a sortable list, since their capacities fix their order. Lists are sent whole, which suits a sale of some hundreds of cuttings.

## Putting it online
Stet's pages are experimental, and `stet doc KNOWN.pages` lists their known bugs.

For a hosting service, run `stet release --verify --target x86_64-linux-gnu` and then `stet deploy docker`, which adds a Dockerfile and out/backup. Ship everything in out/, and give it these settings. `stet doc DEPLOY BACKUPS` has the rest.
- HOST=0.0.0.0 serves other machines, and PORT is 8080 by default. HOSTS lists the names that people call it by, separated by commas, such as notes.example.com or a router's nas.lan or nas.fritz.box. The server refuses any other, apart from an address or a local name such as localhost.
- STET_BEHIND_PROXY=https says that a proxy in front of it handles TLS. With no proxy, as on a local network, set it to `none`. Passwords and cookies then travel unencrypted.
- DATA is the folder that it saves in, which has to be on a disk that lasts. After the first start, set DATA_THERE=1, so that it won't start empty if that disk is missing. Back it up with `out/backup --from FOLDER --to NEW_FOLDER`, and never with cp.
- ADMIN_EMAIL and ADMIN_PASSWORD add the maker, who is an admin. Use an address that's yours, since its mail can reset the password. If no admin can sign in, a new address adds another.
- SMTP is the mail relay's HOST:PORT, and SMTP_LOGIN is user:password@HOST if it needs a login. MAIL_FROM is the sender's address, and SITE_URL is where a mail's links lead. Without these, nobody can join.
