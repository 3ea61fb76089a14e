# Freezer Hold

Freezer Hold lets a trawler's shore office sell frozen fish while the vessel is still at sea. The office enters the cartons that have been frozen so far, by species and size grade. A buyer orders a number of cartons, and ticks every grade that they'd accept. A later order may move an earlier one among its ticked grades, but never takes a carton from it. At landing, the office fixes who gets what, and prints an unloading list for each buyer.

NOTES.md has the rules in full, and AGENTS.md is for whoever changes the code.

## Selling one trip
Start the app from this folder. It needs Stet, and Node 22.15 or later.

    ADMIN_EMAIL=you@example.com ADMIN_PASSWORD=a-long-password stet run

Once it has been built, open http://127.0.0.1:8080, and sign in with that address and password. You're now the office.

1. Press **Open a trip.** Enter Havbris as the vessel, Tromsø as the port and any day from today, and press **Open it.**
2. Press **Add a species.** Enter Cod, 25 kilos in a carton, and the grades Large, Medium and Small on a line each, and press **Add it.**
3. Press **Set prices,** and save 60, 50 and 40 kroner a kilo.
4. Press **Enter a report,** and save 100 Large, 80 Medium and 30 Small.
5. Under **People,** invite Ann at ann@example.com and Bo at bo@example.com. Their mails are printed where you started the app. Open each link in a browser or a profile of its own, choose a password, and sign in.
6. As Ann, open Havbris and press **Order.** Tick Large and Medium, and place an order for 120 cartons. For now she gets 100 Large and 20 Medium, for 175,000.00 kr.
7. As Bo, do the same but tick only Large. Ann has all of those, but he's told that he could get up to 60, since she can move to Medium. Place an order for 45. Ann still has 120 cartons, which are now 55 Large and 65 Medium.
8. As the office, open Havbris and then **Unloading.** Press **Fix the allocation** and **Fix it for good,** which can't be undone.

The office can now print these lists or download them as a CSV, and each buyer can get their own.

| List | Large | Medium | Small | Total |
|-|-|-|-|-|
| Ann | 55 | 65 | | 163,750.00 kr |
| Bo | 45 | | | 67,500.00 kr |
| Unsold | | 15 | 30 | |

Until the landing, the office can also change the prices, correct a carton's weight, and cut orders if a recount comes up short.

## What's proved
`stet prove` shows these of the server, for any hold and any orders.
- A new or a changed order is accepted exactly when it and the other orders can all be filled from their ticked grades, so long as its form is up to date and the trip is on sale. The number that the form is sent for "You could get up to" is exact.
- The hold is never oversold.
- No buyer can change another's order. Until the landing, the office can only lower or cancel one, with a reason that can't be erased. A report lowers only the orders that its form sent, to exactly the cartons that it sent.
- An order is saved with the prices that its form sent, and nobody else can change those. Its amount is kilos times price, rounded down to whole øre for each grade.
- A priced order never costs more in all than its cartons would have at its dearest price when its buyer last saved it. If that was before weights could be corrected, what's proved is that its cartons are no heavier than they were at first.
- Correcting a weight or setting prices changes just that species on that trip, and touches no order.
- Once a trip has landed, every standing order has exactly its cartons in its ticked grades, no carton is given twice, and nothing that's saved for the trip changes again.
- Whose the other orders are, and their references, cuts and prices, make no difference to what a buyer is answered by the calls in src/privacy.stet. A buyer's log of reports doesn't say who entered them.

The proofs take Stet's word for the store and for who is signed in. They say nothing of time or memory, or of a call that panics, which saves nothing. Data that another release saved is only checked, as the server starts, and not against the rules for who may change what.

## What's only tested
`stet test --scripts` tests the rest, and needs Chromium.
- Everything on the page is only tested. That takes in whether a form sends what was typed, the figures on each screen, the printed lists and the CSV. src/example.tests plays the example above.
- Generated sales and races are compared with a slow model. That checks which grades each order gets, its "You could get N more", the unloading lists and their totals, that a landing fixes what the office saw and cancels nothing, and that reports, cuts, prices, cancellations and landings are accepted when they should be.
- Other tests check who may call what, that joining needs an invitation, and that no buyer is sent another's name or address.
- Lost replies, crashes and restarts are simulated, to see that nothing is saved in part, and that pressing again saves nothing twice.

## Limits
- Standing orders have no limit, but a request may only use 256 MB. A trip is known to land with 100,000 orders, which takes two to four seconds. An earlier version couldn't land 140,000, and the lists of orders have run out of memory at 168,000.
- One report has been saved with 5,000 cuts. At about 9,000, it would pass the server's limit of 2 MB for a request.
- A buyer who watches the hold can tell when another order comes or goes, its cartons, and often its ticks.
- A warning about unsaved typing can end because another form on its screen saved the same entry.
- A report whose reply was lost is still warned about after leaving or reloading, even if it was saved.
- Only the first printed sheet of a long list has its buyer's name.
- An email address with æ, ø or å after the @ may be shown in code, as post@xn--sjmat-wua.no for post@sjømat.no. Its two spellings are different accounts.

## Putting it online
Stet's pages are still experimental. Its full download has guides to deploying and to backups, which some copies leave out.

For a hosting service, run `stet release --verify --target x86_64-linux-gnu` and then `stet deploy docker`, which adds a Dockerfile and out/backup. Ship everything in out/, and give it these settings.
- HOST=0.0.0.0 serves other machines, and PORT is 8080 by default. HOSTS lists the names that people call it by, separated by commas, such as fish.example.com. The server refuses any other, apart from an address or a local name such as localhost.
- STET_BEHIND_PROXY=https says that a proxy in front of it handles TLS. With no proxy, as on a local network, set it to `none`. Passwords and cookies then travel unencrypted.
- DATA is the folder that it saves in, which has to be on a disk that lasts. After the first start, set DATA_THERE=1, so that it won't start empty if that disk is missing. Back it up with `out/backup --from FOLDER --to NEW_FOLDER`, and never with cp.
- ADMIN_EMAIL and ADMIN_PASSWORD add an admin. Use an address that's yours, since its mail can reset the password. Admins give roles, and can demote or disable each other. If none can sign in, a new address adds another.
- SMTP is the mail relay's HOST:PORT, and SMTP_LOGIN is user:password@HOST if it needs a login. MAIL_FROM is the sender's address, and SITE_URL is where a mail's links lead. Nobody can be invited without these. To try the built server on your own machine, SMTP=log prints the mail instead.

Data from an earlier release opens as it is, but take a backup first, since that release may not read what this one saves. A buyer's tab from before weights could be corrected has to be reloaded before it can order a species whose weight has been.

## Stet's parts that weren't used
The tables are extra/data_table, but its grid saves a cell at a time, so a report and a price list are plain forms that save whole. A trip's sections are links and not widgets/tabs, since each has an address. Grades are checkboxes and not a MultiSelect, since there are at most eight, and each shows what ticking it would add.
