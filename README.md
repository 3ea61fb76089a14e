# Freezer Hold

Buyers order frozen fish from a trawler that's still at sea. They give a number of cartons and tick every size grade that they'd accept, and flexible orders shift between grades to make room for more particular ones. Each order holds the prices that its buyer was shown. The shore office sets the prices, corrects a carton's weight, enters the crew's daily reports, along with any cuts that a recount calls for, fixes the allocation at landing, and prints an unloading list for each buyer. NOTES.md has the rules and the open questions.

    ADMIN_EMAIL=you@example.com ADMIN_PASSWORD=… stet run --watch    # needs Node 22.15 or later

Sign in at http://127.0.0.1:8081, open a trip, add a species, set its prices and enter a report. Then invite a buyer under People. `stet run` prints the mail with their link. Admins give roles, and can demote or disable each other.

To read the code, start at src/spares.stet and src/allocation.stet, which decide what can be sold and who gets it. share/money.stet has the prices that an order takes and what fish costs at them, src/state.stet what's saved, src/rules.stet the rules for every change, src/fixing.stet the landing, src/shortages.stet and src/cuts.stet a short recount, and src/access.stet who may see what. src/meanings.stet defines the words that the claims use, and src/privacy.stet and src/lemmas.stet are only for proofs. The other files in src/ export what the screens in site/src/ call.

## How large a trip can be
Standing orders have no limit. **A trip is known to land with 100,000 orders,** which takes the built server two to four seconds. A request may use 256 MB. With 180,000 orders the lists of orders needed more, and an earlier version's review couldn't land 140,000, so the limit depends on what's in them. One report has been saved with 5,000 cuts, and at about 9,000 its request would pass the server's limit of 2 MB.

## What's proved and what's tested

### Proved
`stet prove` shows these, for any hold and any saved orders:
- **An order is accepted exactly when it can be filled.** A buyer's order for a species' own grades, on a trip that's still on sale and sent with the prices that it would take and the present carton weight, is saved as they typed it if it and that species' other orders can all be given their cartons from their ticked grades. Otherwise it's refused, and no way of moving the orders would have worked. The same goes for the new terms of a buyer's own standing order, if their form was up to date. Refusing one that wasn't is only tested.
- **An order is saved with exactly the prices that its form sent, or is refused.** Those have to be the current ones for a new or a raised order. Otherwise they're the ones that it held, with the current one for each ticked grade that had none. A grade that isn't ticked has none. That the form shows the prices that it sends is only tested.
- **An order's amount is exact, and never more than the most.** It's the sum, over its grades, of kilos times price rounded down to whole øre. The most is all its cartons at its dearest price, rounded down, and no share of that many cartons or fewer costs more. That the screens pass these sums the right figures, and that the lists add them up, is only tested.
- **No order can cost more than the most that its buyer was shown.** Each save by its buyer records the most at the weight and the prices that the form sent. After every change, a standing order costs no more than that, whichever grades it gets. One that was last saved before weights could be corrected has no record, so for that it's proved only that its cartons are no heavier than they were at first. That the form shows the weight that it sends is only tested.
- **A correction changes one species' weight on one trip, to what was typed, and nothing else,** apart from noting its first weight. It touches no order and no count of cartons, and the same weight changes nothing. From a form that's up to date, it's accepted exactly when the trip is on sale and the carton is either no heavier, or takes none of that species' orders past the limit above. That the kilos and amounts on the screens follow it is only tested.
- **A species' prices are saved together.** If they're accepted, every grade has a price, and no order or anything else has changed.
- **A buyer's log of reports has no author's name.**
- **"You could get up to N" is exact.** For each of a trip's species and each set of its grades, the server sends the form for placing an order the largest number that can be filled. It does the same for every order that a buyer may change.
- **The hold is never oversold.** After every change, each species' orders on every trip can be filled together, counting every saved order.
- **A report lowers only the orders that the office chose, to exactly the cartons that it sent.** If a report is accepted, each of those orders was as the office saw it, and none is raised. Each that's lowered has one new cut with the reason, and is of a species that the new counts couldn't fill. No other order changes.
- **A landing gives every order exactly its cartons, in its ticked grades, and gives no carton twice.** It changes nothing else about an order, and the run-time check of its shares never refuses it.
- **A buyer learns nothing of who else has ordered.** Whose the other orders are, their references, their cuts, their prices and when they were placed make no difference to any reply or refusal when a buyer reads the trips, a hold, its reports, their orders or their unloading list, or places, changes or cancels an order.

It shows these for every mutation, and the server also checks them on every change:
- Only a buyer orders, only in their own name, and only for grades that the species has. No buyer can change another's order.
- Apart from giving an order its share at landing, the office can only lower or cancel it, with one new cut that has a reason and the true counts. Its ticks, its reference, its prices and its most stay.
- A change can only give an order a ticked grade's current price, or leave a price as it was. Raising an order gives it the current ones. A species' prices are never removed, or set for only some of its grades.
- No cut is ever reworded or erased, a buyer can't add one, and a cancelled order never changes.
- A buyer can't take their cancelled orders for one species on a trip past 100.
- Only the office changes a trip, its species, their weights, its prices, its reports or someone else's name. A species' name and grades never change, and a species that has been ordered stays listed, as does its trip.
- No order is fixed before its trip. Once a trip is fixed, nothing that's saved for it changes: not its orders, their grades, their prices, its hold, its weights, its price list or its reports.

### Where the proofs stop
- They take Stet's word for the store and for who is signed in. They say nothing of a call that panics, which saves nothing.
- The proof of privacy holds the other orders' ids, cartons, ticks and status the same, since what's left in the hold depends on those (NOTES.md, Orders). It holds everyone's names the same too, and doesn't see their email addresses. It covers only the exports that src/privacy.stet lists, and not timing or the signal that tells a page to refresh.
- The rules let any of the office's mutations make a cut. A report's are covered above, and that a landing never makes one is only tested.
- They say nothing of time or memory, so a trip can have too many standing orders to be landed.
- Rows that another release saved are checked as the server starts, by `State.invariants`, and it doesn't start if a lot is oversold, a landing is short or an order could cost more than its most. The rules about who may change what aren't checked on those.

### Only tested
By `stet test --scripts`:
- The shares and the "You could get N more" that are shown beside an order, the cartons unsold, and the unloading lists with their prices and amounts. That earlier orders pick first, that what's fixed is what the office was shown, and that a price list, a report, a cut, a cancellation or a landing is accepted when it should be. src/selling.tests plays generated sales of two species on two trips, with corrections of weight, through the server, and compares all of these with a slow model after each step.
- That a report's counts are saved as they were typed, and with all of its cuts or none, even if the server crashes. That its form names the short grades and the fewest cartons to cut, and sends the cuts that were entered. src/shortages.tests plays generated recounts through the form, and compares them with the model.
- That the price list that's saved is the one that was typed, and that exactly one save is refused when a price changes under an open form. src/price_changes.tests changes it before, just before and just after the press, and while the page is offline. src/weight_changes.tests does the same with a carton's weight.
- That a new trip starts with the last one's weights, and that a refused correction says why and keeps what was typed.
- Races. src/races.tests makes any three steps at once, and expects what the model does when they take turns.
- The number in a refusal's "The most that you can get", and everything on the page. That takes in the totals, the address beside each buyer's name, and a CSV's name and contents. That the lists fit on the paper and their columns line up is tested in Chromium, which `stet test` needs.
- Who may call each export, that joining needs an invitation, that no other export tells a buyer who has ordered, and that none gives them another buyer's name, address or prices, or a report's author. Orders are private rows, and the compiler checks that only two functions open them.
- Lost replies, crashes and restarts, a prompt start on 10,000 orders, and a sale at changing prices, a corrected weight and a recount of 2,000 on the built server.

## Parts that weren't used
The tables are extra/data_table. Its grid saves a cell at a time, and a daily report has to be accepted or refused whole, so that's a plain form, with a table of plain fields for its cuts. The same goes for a species' prices. A trip's sections are links and not widgets/tabs, since each has an address. Grades are checkboxes and not a MultiSelect, since there are at most eight, and each shows what ticking it would add.

## Putting it online
Stet's pages are experimental, and `stet doc KNOWN.pages` lists their known bugs.

For a hosting service, run `stet release --verify --target x86_64-linux-gnu` and then `stet deploy docker`, which adds a Dockerfile and out/backup. Ship everything in out/, and give it these settings. `stet doc DEPLOY BACKUPS` has the rest. Data from an earlier release opens as it is, but take a backup first, since that release can't read what this one saves. A buyer's tab that's still on the last release has to be reloaded before it can order a species whose weight has been corrected.
- HOST=0.0.0.0 serves other machines, and PORT is 8080 by default. HOSTS lists the names that people call it by, separated by commas, such as notes.example.com or a router's nas.lan or nas.fritz.box. The server refuses any other, apart from an address or a local name such as localhost.
- STET_BEHIND_PROXY=https says that a proxy in front of it handles TLS. With no proxy, as on a local network, set it to `none`. Passwords and cookies then travel unencrypted.
- DATA is the folder that it saves in, which has to be on a disk that lasts. After the first start, set DATA_THERE=1, so that it won't start empty if that disk is missing. Back it up with `out/backup --from FOLDER --to NEW_FOLDER`, and never with cp.
- ADMIN_EMAIL and ADMIN_PASSWORD add an admin. Use an address that's yours, since its mail can reset the password. If no admin can sign in, a new address adds another.
- SMTP is the mail relay's HOST:PORT, and SMTP_LOGIN is user:password@HOST if it needs a login. MAIL_FROM is the sender's address, and SITE_URL is where a mail's links lead. Nobody can be invited without these. To try the built server on your own machine, SMTP=log prints the mail instead.
