# Freezer Hold

Buyers order frozen fish from a trawler that's still at sea. They give a number of cartons and tick every size grade that they'd accept, and flexible orders shift between grades to make room for more particular ones. The shore office enters the crew's daily reports, fixes the allocation at landing, and prints an unloading list for each buyer. NOTES.md has the rules and the open questions.

    ADMIN_EMAIL=you@example.com ADMIN_PASSWORD=… stet run --watch    # needs Node 22.15 or later

Sign in at http://127.0.0.1:8081, open a trip, add a species and enter a report. Then invite a buyer under People. `stet run` prints the mail with their link. Admins give roles, and can demote or disable each other.

To read the code, start at src/spares.stet and src/allocation.stet, which decide what can be sold and who gets it. src/state.stet has what's saved, src/rules.stet the rules for every change, and src/access.stet who may see what. The other files in src/ export what the screens in site/src/ call.

## What's proved and what's tested

`stet prove` shows these, for any hold and any orders:
- **The test for accepting an order is exact.** If it passes, every order can be given exactly its cartons from its ticked grades with no grade overdrawn, and the allocation does that. If it fails, no way of moving the orders would have worked.
- **"How many more" is exact.** Any order up to that number passes the test, and any larger one fails it.

It shows these for every mutation, and the server also checks them on every change:
- A new order, a change that raises an order or alters its ticks, and a recount are only saved if all of that species' orders pass the test.
- Only a buyer orders, and only in their own name. No buyer can change another's saved order. The office can't raise a buyer's order or change its ticks, and can only lower it with a reason.
- Only the office changes a trip, its species or its reports, and a species' grades never change.
- Once a trip's allocation is fixed, nothing that's saved for it changes: not its orders, their grades, its hold or its reports.

These are checked on every change, and not proved: a landing gives every order its cartons in its ticked grades, and gives no carton twice.

The rest is only tested, by `stet test --scripts`:
- The code that finds a species' orders for that test, saves an order that passes, and takes the answers to the screens. Generated sales are played through the server beside a slow model, in src/selling.tests.
- That earlier orders pick first, and that what's fixed is what the office was shown.
- That a buyer learns nothing of who else has ordered. Orders are private rows, and the compiler checks that only two functions open them.
- The unloading lists, and everything on the page.
- Races, lost replies, crashes and restarts, and a sale of 2,000 orders on the built server.

## Parts that weren't used
The tables are extra/data_table. Its grid saves a cell at a time, and a daily report has to be accepted or refused whole, so that's a plain form. A trip's sections are links and not widgets/tabs, since each has an address. Grades are checkboxes and not a MultiSelect, since there are at most eight, and each shows what ticking it would add.

## Putting it online
Stet's pages are experimental, and `stet doc KNOWN.pages` lists their known bugs.

For a hosting service, run `stet release --verify --target x86_64-linux-gnu` and then `stet deploy docker`, which adds a Dockerfile and out/backup. Ship everything in out/, and give it these settings. `stet doc DEPLOY BACKUPS` has the rest.
- HOST=0.0.0.0 serves other machines, and PORT is 8080 by default. HOSTS lists the names that people call it by, separated by commas, such as notes.example.com or a router's nas.lan or nas.fritz.box. The server refuses any other, apart from an address or a local name such as localhost.
- STET_BEHIND_PROXY=https says that a proxy in front of it handles TLS. With no proxy, as on a local network, set it to `none`. Passwords and cookies then travel unencrypted.
- DATA is the folder that it saves in, which has to be on a disk that lasts. After the first start, set DATA_THERE=1, so that it won't start empty if that disk is missing. Back it up with `out/backup --from FOLDER --to NEW_FOLDER`, and never with cp.
- ADMIN_EMAIL and ADMIN_PASSWORD add an admin. Use an address that's yours, since its mail can reset the password. If no admin can sign in, a new address adds another.
- SMTP is the mail relay's HOST:PORT, and SMTP_LOGIN is user:password@HOST if it needs a login. MAIL_FROM is the sender's address, and SITE_URL is where a mail's links lead. Nobody can be invited without these. To try the built server on your own machine, SMTP=log prints the mail instead.
