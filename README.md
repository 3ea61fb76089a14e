# Freezer Hold

Buyers order frozen fish from a trawler that's still at sea. They give a number of cartons and tick every size grade that they'd accept, and flexible orders shift between grades to make room for more particular ones. Each order holds the prices that its buyer was shown. The shore office sets the prices, corrects a carton's weight, enters the crew's daily reports, along with any cuts that a recount calls for, fixes the allocation at landing, and prints an unloading list for each buyer. NOTES.md has the rules and the open questions.

    ADMIN_EMAIL=you@example.com ADMIN_PASSWORD=… stet run --watch    # needs Node 22.15 or later

Sign in at http://127.0.0.1:8081, open a trip, add a species, set its prices and enter a report. Then invite a buyer under People. `stet run` prints the mail with their link. Admins give roles, and can demote or disable each other.

To read the code, start at src/spares.stet and src/allocation.stet, which decide what can be sold and who gets it. share/money.stet has the prices that an order takes and what fish costs at them, src/state.stet what's saved, src/rules.stet the rules for every change, src/fixing.stet the landing, src/shortages.stet and src/cuts.stet a short recount, and src/access.stet who may see what. src/meanings.stet defines the words that the claims use, and src/privacy.stet and src/lemmas.stet are only for proofs. The other files in src/ export what the screens in site/src/ call. A form that draws from the server's data saves through site/src/tries.stet, so that it can be pressed again after a lost reply, and site/src/warnings.stet ends the page's warnings about text that has since been saved.

## How large a trip can be
Standing orders have no limit. **A trip is known to land with 100,000 orders,** which takes the built server two to four seconds. A request may use 256 MB. With 180,000 orders the lists of orders needed more, and an earlier version's review couldn't land 140,000, so the limit depends on what's in them. One report has been saved with 5,000 cuts, and at about 9,000 its request would pass the server's limit of 2 MB.

## What's proved and what's tested

### Proved
`stet prove` shows these of the server, for any hold and any saved orders. That a form sends what was typed and shown, and that a screen or a list shows the right figures, is only tested.
- **An order is accepted exactly when it can be filled,** along with that species' other orders, each from its ticked grades. It's then saved as it was sent. If it's refused, no way of moving the orders would have worked. This goes for placing an order and for changing one, from a form that's up to date, on a trip that's still on sale.
- **An order is saved with exactly the prices that its form sent, or is refused.** A new or a raised order has to have the current prices. Any other keeps those that it held, and takes the current one for a ticked grade that had none. A grade that isn't ticked has no price.
- **An order's amount is exact.** For each grade it's kilos times price, rounded down to whole øre, and those are added up.
- **A priced order never costs more than its most,** whichever grades it gets and whatever changes. Its most is all its cartons at its dearest price, rounded down, as they were when its buyer last saved it. That limits the whole order, so after a cut, a correction can make each carton cost more. An order that was last saved before weights could be corrected has no recorded most, and what's proved for it is that its cartons are no heavier than they were at first.
- **A correction changes one species' weight on one trip, to what was sent.** It touches no order, price or count of cartons, and saving the same weight changes nothing. From a form that's up to date, on a trip that's still on sale, a lighter carton is always accepted. A heavier one is accepted exactly when every order stays within the limit above.
- **A species' prices are saved together.** If they're accepted, every grade has a price, and nothing else has changed.
- **"You could get up to N" is exact.** For any grades that a buyer might tick, in a new order or a changed one, the form is sent the largest number that can be filled. The "You could get N more" beside an order is only tested.
- **The hold is never oversold.** After every change, each species' standing orders can all be filled together.
- **A report lowers only the orders that its form sent, to exactly the cartons that it sent.** Each was still as the office saw it. Each that's lowered gets one cut with the reason, and is of a species that the new counts would have left short. No order is raised.
- **Once a trip has landed, every standing order has exactly its cartons, in its ticked grades, and no carton is given twice.** Landing changes nothing else about those orders. That it cancels none is only tested.
- **A buyer isn't told who else has ordered.** Whose the other orders are, and their references, cuts and prices, make no difference to any reply or refusal. That covers reading the trips, a hold, its reports, their own orders and their own list, and placing, changing or cancelling an order.
- **A buyer's log of reports doesn't say who entered them.**

These are proved for every change, and the server also checks them each time:
- Only a buyer orders, only in their own name, and only for grades that the species has. No buyer can change another's order.
- Apart from giving an order its share at landing, the office can only lower or cancel it, with one new cut that has a reason and the true counts. Its ticks, its reference, its prices and its most stay.
- A change can only give an order a ticked grade's current price, or leave a price as it was. Raising an order gives it the current ones. A species' prices are never removed, or set for only some of its grades.
- No cut is ever reworded or erased, a buyer can't add one, and a cancelled order never changes.
- A buyer can't take their cancelled orders for one species on a trip past 100.
- Only the office changes a trip, its species, their weights and prices, its reports or someone else's name. A species' name and grades never change, and a species that has been ordered stays listed, as does its trip.
- No order is fixed before its trip. Once a trip is fixed, nothing that's saved for it changes: not its orders, their grades, their prices, its hold, its weights, its price list or its reports.

### Where the proofs stop
- The proofs take Stet's word for the store and for who is signed in. They say nothing of a call that panics, which saves nothing.
- A buyer who watches the hold can still tell when another order comes or goes, its cartons, and often its ticks (NOTES.md, Orders). That no buyer is sent another's name or email address is only tested. The proof of privacy covers just the calls that src/privacy.stet lists, and not how long they take or when a page is told to refresh.
- Every cut has a reason, but it isn't proved that the office's other actions, such as opening a trip, never make one.
- The proofs say nothing of time or memory, so a trip can have too many standing orders to be landed.
- Data that another release saved is checked as the server starts. It doesn't start if a species is oversold, a landing is short or an order could cost more than its most. The rules about who may change what aren't checked on that data.

### Only tested
By `stet test --scripts`:
- The shares and the "You could get N more" that are shown beside an order, the cartons unsold, and the unloading lists with their prices and amounts. That earlier orders pick first, that what's fixed is what the office was shown, and that a price list, a report, a cut, a cancellation or a landing is accepted when it should be. src/selling.tests plays generated sales of two species on two trips, with corrections of weight, through the server, and compares all of these with a slow model after each step.
- That a report's counts are saved as they were typed, and with all of its cuts or none, even if the server crashes. That its form names the short grades and the fewest cartons to cut, and sends the cuts that were entered. src/shortages.tests plays generated recounts through the form, and compares them with the model.
- That the price list that's saved is the one that was typed, and that exactly one save is refused when a price changes under an open form. src/price_changes.tests changes it before, just before and just after the press, and while the page is offline. src/weight_changes.tests does the same with a carton's weight.
- That a new trip starts with the last one's weights, and that a refused correction says why and keeps what was typed. src/mistyped_weights.tests draws weights and orders, to test that the office is asked exactly when over a fifth would go, and that a refusal names just the orders that have to go.
- That a press after a save with no answer says what became of it, and saves nothing twice. src/pressing_again.tests loses the replies to each of the ten forms for a trip, and then changes all that the form shows, restarts the server or waits a day. Someone who closes a form and types the same thing again does save it twice.
- That a report isn't saved while a cut on any page doesn't read, and that its counts, day and remarks come back after Back or a reload. src/mistyped_cuts.tests and src/leaving_a_report.tests draw what the office does.
- That nothing warns of text that has been saved, and that the warnings about other text stay. src/saved_reports.tests draws a report's cuts and what comes before its save, and src/entering_again.tests loses each form's typing and enters it again. The page doesn't say which form a warning is about, so one also ends if another form on its screen happens to save the same entry.
- Races. src/races.tests makes any three steps at once, and expects what the model does when they take turns.
- The number in a refusal's "The most that you can get", and everything on the page. That takes in the totals, the address beside each buyer's name, and a CSV's name and contents. That the lists fit on the paper and their columns line up is tested in Chromium, which `stet test` needs.
- Who may call each export, that joining needs an invitation, that no other export tells a buyer who has ordered, and that none gives them another buyer's name, address or prices, or a report's author. Orders are private rows, and the compiler checks that only two functions open them.
- Lost replies, crashes and restarts, a prompt start on 10,000 orders, and a sale at changing prices, a corrected weight and a recount of 2,000 on the built server.

## Parts that weren't used
The tables are extra/data_table. Its grid saves a cell at a time, and a daily report has to be accepted or refused whole, so that's a plain form, with a table of plain fields for its cuts. The same goes for a species' prices. A trip's sections are links and not widgets/tabs, since each has an address. Grades are checkboxes and not a MultiSelect, since there are at most eight, and each shows what ticking it would add.

## Putting it online
Stet's pages are experimental, and `stet doc KNOWN.pages` lists their known bugs.

For a hosting service, run `stet release --verify --target x86_64-linux-gnu` and then `stet deploy docker`, which adds a Dockerfile and out/backup. Ship everything in out/, and give it these settings. `stet doc DEPLOY BACKUPS` has the rest. Data from an earlier release opens as it is, but take a backup first, since that release can't read what this one saves. A buyer's tab that's still on the last release has to be reloaded before it can order a species whose weight has been corrected.
- HOST=0.0.0.0 serves other machines, and PORT is 8080 by default. HOSTS lists the names that people call it by, separated by commas, such as notes.example.com or a router's nas.lan or nas.fritz.box. The server refuses any other, apart from an address or a local name such as localhost.
- STET_BEHIND_PROXY=https says that a proxy in front of it handles TLS. With no proxy, as on a local network, set it to `none`. Passwords and cookies then travel unencrypted.
- DATA is the folder that it saves in, which has to be on a disk that lasts. After the first start, set DATA_THERE=1, so that it won't start empty if that disk is missing. Back it up with `out/backup --from FOLDER --to NEW_FOLDER`, and never with cp.
- ADMIN_EMAIL and ADMIN_PASSWORD add an admin. Use an address that's yours, since its mail can reset the password. If no admin can sign in, a new address adds another.
- SMTP is the mail relay's HOST:PORT, and SMTP_LOGIN is user:password@HOST if it needs a login. MAIL_FROM is the sender's address, and SITE_URL is where a mail's links lead. Nobody can be invited without these. To try the built server on your own machine, SMTP=log prints the mail instead.
