# Notes

## Open questions
Each says what the app does today.

- **Should two buyers with one name get CSVs with different names?** Both files end in that name, and only the Email column says whose each is. The alternative is to add the address to the file's name.
- **Should a report still say who entered it, if that person has since been made a buyer?** It does, and buyers can read that. It doesn't say that they're a buyer, or whether they've ordered.

## Rules that must always hold

### Who may see and do what
- A **visitor** sees only the sign-in form. Nobody joins without an invitation from the office.
- A **buyer** sees each trip, what's in its hold, the daily reports and how much can still be ordered. They place, change and cancel their own orders, and get their own unloading list.
- A buyer never sees who else has ordered, or another buyer's name, address, order or unloading list.
- The **office** opens trips, lists their species, enters reports, sees every order, fixes the allocation and invites buyers. It doesn't order, and nobody orders in someone else's name.
- An **admin** is one of the office who also gives out roles.

### Orders
- An order is accepted exactly when it and all earlier orders can be filled together from the grades that each has ticked.
- There's no limit on standing orders. README.md gives the number with which a trip is known to land.
- The hold is never oversold: whatever changes, all the orders that stand can be filled together.
- "You could get N more" is exact. An order for N is accepted, and one for N + 1 isn't. It stays exact though a buyer who watches it can tell the cartons of other orders, and often their ticks.
- Every order gets exactly its cartons, and only of grades that its buyer ticked. No carton goes to two orders.
- Another buyer may change which of your ticked grades you get, but never your carton count or your ticks.
- The office can lower or cancel your order only with a reason that you can read. It can't raise it, or change your ticks or your reference. Nobody can erase or reword the reason for a cut.
- A cancelled order stays on the list as it was, and can't be brought back. No buyer can pile them up, since a trip with too many orders can't be landed.
- A grade never changes its meaning under an order. An order only ticks grades that its species has, and that species and its trip stay listed.

### Reports
- A report that would leave an order short saves nothing. The office chooses what to cut, and the app never does.
- A report and its cuts are saved whole or not at all, so nobody can order between them.
- A report lowers only the orders that the office chose, as it saw them, to exactly the cartons that it entered. Each gets one cut, with a reason that its buyer can read.
- A report only cuts a species that it would otherwise leave short.

### Landing
- The office fixes the allocation that it was looking at, or none.
- Nothing shifts after the allocation is fixed: no order, carton count, grade, report or detail of that trip.

## Other rules that a user would notice
- "Today" is the day in Norway. A trip's expected landing can't be set to a day that has passed, and passing it doesn't stop orders. Only fixing the allocation does.
- A new trip starts with the last trip's species, and an empty hold.
- A species has 1 to 8 grades, which can't be changed. It can be removed while it has no cartons and has never been ordered.
- A buyer who is given the office's role keeps their orders, which the office can then only cut.
- Earlier orders pick first, and take the biggest ticked grade that later orders can spare.
- A buyer may change or cancel an order until the allocation is fixed, and a changed order keeps its place in the queue. A buyer who has 100 cancelled orders for one species on a trip has to ask the office to cancel any more.
- The app has no prices.
- A report is the total frozen so far, and not the day's catch. A mistake is mended by entering another.
- A report gives each grade up to 999,999 cartons. It can't be dated in the future, or before the latest one. Buyers see the reports and the crew's remarks too.
- Once a save has found a shortage, the report's form shows each short species, with its short grades, the fewest cartons that must be cut, and its standing orders, oldest first. Those follow the figures and the orders as they change.
- There, an order that's left blank, or with the cartons that it has, gets no cut, and 0 cancels it. The office may cut more than it must. A reason is only needed if there's a cut.
- If an order changes after the office has entered its cartons, one save is refused. The next is for the order as it's then shown, or leaves it out if it was cancelled.
- The sale never pauses, so the cartons that are freed by cutting one order by itself go back on sale at once.
- An order's "could get more" is for that order alone. Two orders that accept the same grades may be counting the same cartons.
- Two buyers may have the same name. A buyer's email address is shown with it on every unloading list, in the choice of buyer, and wherever the office sees or cuts an order. It's the CSV's last column.
- An unloading list has one line for each species and grade, however many of the buyer's orders draw on it. Until the allocation is fixed, it's marked as a draft, and shows the expected landing date. Fixing can't be undone.
- A trip's lists have the same columns, which line up. They all have one for references if any buyer's list needs it. A buyer's own copy goes by their own references.
- The CSV of every buyer's lists has a name such as "Havbris 2027-03-01 draft.csv", with "unloading" for "draft" once it's fixed. When one buyer is chosen, or downloads their own, a space and their name come before ".csv".
- A trip can be discarded until its first report.
