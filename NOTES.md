# Notes

## Rules that must always hold

### Who may see and do what
- A **visitor** sees only the sign-in form. Nobody joins without an invitation from the office.
- A **buyer** sees each trip, what's in its hold, the current prices, the daily reports and how much can still be ordered. They place, change and cancel their own orders, and get their own unloading list.
- A buyer never sees who else has ordered, or another buyer's name, address, order, prices, amounts or unloading list. Only the office is told who entered a report.
- The **office** opens trips, lists and prices their species, enters reports, sees every order, fixes the allocation and invites buyers. It doesn't order, and nobody orders in someone else's name.
- An **admin** is one of the office who also gives out roles.

### Orders
- An order is accepted exactly when it and all earlier orders can be filled together from the grades that each has ticked. The one exception is a price or a carton weight that has changed while its form was open.
- The hold is never oversold: whatever changes, all the orders that stand can be filled together.
- "You could get N more" is exact. An order for N is accepted, and one for N + 1 isn't.
- Every order gets exactly its cartons, and only of grades that its buyer ticked. No carton goes to two orders.
- Another buyer may change which of your ticked grades you get, but never your carton count or your ticks.
- The office can lower or cancel your order only with a reason that you can read. It can't raise it, or change your ticks or your reference. Nobody can erase or reword the reason for a cut.
- A cancelled order stays on the list as it was, and can't be brought back. No buyer can pile them up, since a trip with too many orders can't be landed.
- A grade never changes its meaning under an order. An order only ticks grades that its species has, and that species and its trip stay listed.

### Prices
- An order only ever holds prices that its buyer was shown when saving it.
- Nothing that the office or another buyer does changes an order's prices, or makes it cost more than the most that its buyer was shown.
- An order's amount for a grade is the kilos that it gets times the price that it holds, rounded down to whole øre. Every other amount is a sum of those, and is exact to the øre.
- Prices play no part in who gets which grade.
- A species has a price for every grade or for none. Its prices are saved together, and can't be removed.

### Carton weights
- Only the office corrects a weight. A correction is for all of that species' cartons on that trip, sold or not, and for no others. One that's refused changes nothing.
- A correction never changes an order's cartons, ticks, prices or place in the queue, or which grades it gets.

### Reports
- A report that would leave an order short saves nothing. The office chooses what to cut, and the app never does.
- A report is saved together with every cut that its form holds, on any page, or not at all. So nobody can order between them.
- A report lowers only the orders that the office chose, as it saw them, to exactly the cartons that it entered, and only in a species that it would otherwise leave short. Each gets one cut, with a reason that its buyer can read.

### Landing
- The office fixes the allocation that it was looking at, with its weights, prices and amounts, or none.
- Nothing shifts after the allocation is fixed: no order, carton count, grade, weight, price, amount, report or detail of that trip.

### Forms
- No form says that something wasn't saved when it was, and once a form has said that it's saved, nothing says that it may not have been.
- Pressing again with nothing retyped never saves anything twice.

## Other rules that a user would notice

### Trips and species
- "Today" is the day in Norway. A trip's expected landing can't be set to a day that has passed, and passing it doesn't stop orders.
- A new trip starts with the last trip's species at their weights as they then stand, an empty hold and no prices. It can be discarded until its first report.
- A species has 1 to 8 grades. Those and its name can't be changed. It can be removed while it has no cartons and has never been ordered, and any prices go with it.

### Orders
- Earlier orders pick first, and take the biggest ticked grade that later orders can spare.
- A buyer may change or cancel an order until the allocation is fixed, and a changed order keeps its place in the queue. A buyer who has 100 cancelled orders for one species on a trip has to ask the office to cancel any more.
- An order's "could get more" is for that order alone. Two orders that accept the same grades may be counting the same cartons.
- The cartons that are freed by cutting one order by itself go back on sale at once.
- A buyer who is given the office's role keeps their orders, which the office can then only cut.
- Two buyers may have the same name, so a buyer's email address is shown with it on every unloading list, in the choice of buyer, and wherever the office sees or cuts an order.

### Prices
- A price is per kilo, in kroner, from 0.01 to 999.99, in whole øre. The office may change it until the allocation is fixed.
- A new order takes the current price of each grade that it ticks. Lowering it, changing its reference or cutting it leaves its prices alone. Unticking a grade gives up that price, and ticking another takes the current price for just that grade.
- Raising an order takes the current prices for all of it, even if that only undoes a cut. If that changes a price, the form shows the old and the new, and says that a second order would leave this one's alone.
- An order that was saved with no prices is "To be agreed" until its buyer next saves it, even unchanged, when it takes the current prices. The office may fix an allocation that has such orders, and they stay "To be agreed".
- An order's form shows the prices that saving would give it, and its most: all its cartons at the dearest of those, rounded down. The buyer and the office then see each standing order's prices, and its amount as things stand.
- If the carton's weight, or a price that an order would take, changes while its form is open, one save is refused, even if both have changed, and the form keeps what was typed. A species' first prices count, as does the price of a grade that's only ticked after it has changed. The weight counts even if the order is unpriced or is only being lowered.

### Carton weights
- A carton weighs 0.1 to 1,000 kg, in tenths. The office may correct that from the hold until the allocation is fixed, and every weight and amount follows. Saving the same weight changes nothing.
- A correction is refused if a standing order, with all its cartons at its dearest price, would then cost more than the most that its form showed when its buyer last saved it. So cartons can always be made lighter, cancelled and unpriced orders never stand in the way, and a cut leaves room for heavier cartons. A mistaken correction downward can be undone, unless a priced order has been saved since.
- A priced order that was last saved before weights could be corrected has no record of that most. While it stands, its cartons can't be made heavier than they were then, even if it has been cut.
- A correction that's refused says why, and its form keeps what was typed. It names the orders in the way, oldest first, each with its buyer, email address, reference and cartons. It names 20 at most, and says how many more there are.
- A correction that takes off more than a fifth of the present weight asks first. It gives both weights, and warns that a buyer's order may prevent going back. Declining saves nothing, and keeps what was typed.

### Reports
- A report gives each grade's total so far, up to 999,999 cartons, so a mistake is mended by entering another. It can't be dated in the future, or before the latest one. Buyers see the crew's remarks too.
- Once a save has found a shortage, the report's form shows each short species, with its short grades, the fewest cartons that must be cut, and its standing orders, oldest first. Those follow the figures and the orders as they change.
- An order there that's left blank, or with the cartons that it has, gets no cut, and 0 cancels it. The office may cut more than it must, and only needs a reason if there's a cut. An entry that doesn't read stays in its field, and refuses every save, naming its buyer, until it's mended or cleared, its order is cancelled, or the office chooses not to cut that species. If an order changes after its entry was typed, one save is refused, and the next is for the order as it's then shown, or leaves it out if it was cancelled.
- A report's counts, day and remarks come back after Back or a reload, even once it has been found short. Its cuts don't, and its shortages are shown again at the next save.

### Unloading lists
- An unloading list has one line for each species, grade and price, with the cheaper first and "To be agreed" last. A line has the references of the buyer's orders that draw on it, and the sum of their amounts. Until the allocation is fixed, it's marked as a draft, and shows the expected landing date.
- A trip's lists have the same columns, which line up. They all have one for references if any buyer's list needs it, and ones for price and amount if any has a priced line. A buyer's own copy goes by their own lines.
- Where the lists have prices, each buyer's has a total, and the office sees the trip's. A total says how many unpriced cartons it leaves out. Unsold cartons have no amount.
- The CSV always ends with Email, Price and Amount. The last two have two decimals, or are blank if the line is unpriced.
- The CSV of every buyer's lists has a name such as "Havbris 2027-03-01 draft.csv", with "unloading" for "draft" once it's fixed. When one buyer is chosen, or downloads their own, a space and their name, without their address, come before ".csv".

### Unanswered saves and lost typing
- If a save gets no answer, its form says that it may have been saved, and keeps the prices, weight and figures that it was sent with until there's an answer. If it was saved, the next press says so and ends as a save does, whatever has changed since, or sends nothing if something has been retyped. If it never arrived, the press is like any other from a page that hasn't heard of a change, so a price or a weight that has changed and changed back doesn't refuse it. After 22 hours the form can't tell, so each press says that the try may have been saved, and the form has to be opened again.
- Closing a form and typing the same thing again can save it twice, as a second order. But if the report's form is left or reloaded with no answer, that tab refuses a report for the same day that changes no count and has no remarks, until another has been answered. It says that the earlier try may have been saved.
- A warning about lost typing, or about a tab's last unanswered save, stays until it's dismissed, or until a form on the same screen saves any of the same entries. Any later report for the same trip and day does that for an unanswered report. Saving something else doesn't.
