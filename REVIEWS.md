# Reviews

## 2027-01-09, at 02ed13c
I found two bugs, both small and both in the page. I found no oversold hold, wrong amount, leak or lost saved data.

### What I tried
- **In scenes:** a correction against open order, report and landing forms; lost replies, reloads and restarts; a cut and a correction together; numbers typed in English and Norwegian browsers; a buyer who is promoted or disabled; and odd names in the CSV.
- **On the built server:** data that the last release saved; a stranger, and a buyer calling the office's exports; and six buyers and two office callers making about 10,000 changes at once. I then landed that trip, killed and restarted the server, and worked out every amount and carton count again. They all agreed.
- **Size:** 20,000 orders on one species, and 200,000 on one trip. In Chromium I opened the first of those, and printed a list of 103 lines.

### Bugs
**1. A buyer is told that an order "wasn't saved" when it was.**
- **Input:** Cod is in cartons of 25 kg, with 100 Large at 60.00. Ann types 10 Large and presses "Place the order". The server saves it, but the replies are lost for a minute (`:lost_reply(100)`), so the form says "This may or may not have been saved". The office corrects Cod to 24. Her network comes back, and 15 seconds later she presses again.
- **Right answer:** she's told that her earlier try was saved, since her order stands. That's what happens with no correction: the form closes with "That was the same as your earlier try, so it's been saved only once."
- **What it did:** the form says "The carton weight has been corrected, so this wasn't saved. Check the kilos and the prices, and save again." Her order for 10 stands, and only part of it shows behind the dialog. If she believes that and leaves, she has bought fish without knowing. If she closes the form and enters the order afresh, she has two. Only a further press in the same form says "Your earlier try was saved", and the press after that also makes a second order. Changing Large to 64.00 in place of the correction gives "A price has changed, so this wasn't saved", and the same two further presses.

**2. A mistyped cut is dropped without a word when the page of orders is turned, and the report is saved without it.**
- **Input:** there are 2,000 Large. Ann orders 1,500, and then Bo places 25 orders of 20, so the orders take two pages. The office reports 1,990, is told that Cod is short, and gives a reason. It enters `1 490` for Ann, with a space as Norwegians write it, presses "Next page", enters 10 for Bo's last order, and saves.
- **Right answer:** nothing is saved until Ann's entry is mended, or else she's left with 1,490. NOTES.md says that a report and its cuts are saved whole or not at all. With her row in view, the same entry stops the save with "This isn't valid."
- **What it did:** "The report is in." Bo is cut to 10, and Ann still has 1,500. No message appears as the entry is typed or the page is turned, and on turning back the field is blank. If the other cuts don't cover the shortage, the save is refused as still short, so the hold is never oversold.

### For the owner to decide
README.md or NOTES.md names each of the first four.
1. **One buyer can make a mistyped weight permanent for everyone.** Ann has 10 Large for 15,000.00, and the office types 2.5 for 25. If Ann then opens her order and saves it unchanged, or Bo orders one carton, going back to 25 is refused. Every order for Cod then has a tenth of its kilos and its amount, so Ann's is 1,500.00. The office can only get out by cancelling or cutting the order that's in the way, and the refusal gives a count of orders without saying which. Nothing asks "are you sure?" before a correction.
2. **Heavier cartons can hardly ever be entered** (the open question in NOTES.md). With that one order, 25 to 27.5 is refused. So when the crew pack a heavier carton, the lists stay wrong, as they did before the ticket.
3. **A cut lets each carton cost more than the buyer was shown.** The office cut Ann from 10 cartons to 1, and corrected Cod to 250 kg. Her one carton then cost 15,000.00, where her form had it at 1,500.00. That's within her most, and she isn't asked.
4. **One buyer with a script can take away the office's list of orders,** if the hold has enough cartons. I placed 168,000 orders of one carton, over 168 species, in a minute and a half. The query behind the Orders screen, which is where the office would cut them, then failed for lack of memory. It worked at 144,000, and the trip still landed at 200,000.
5. **Only the first sheet of a printed list says whose it is.** A priced list runs on to a second sheet of A4 after about 21 lines, and the later sheets have no buyer or vessel.

## 2027-01-09, a second review, at ce5c072
The code is the same as above, so I looked where that review didn't, and its findings still stand. I found one more small bug, in the page. I found no oversold hold, wrong amount or leak.

### What I tried
- **Accounts:** inviting an address twice, in other capitals or with an ø; expired, disabled and withdrawn invitations; an invitation while the mail relay is down; a reset link used twice; two admins disabling each other at once; and restarting with a disabled admin's or a buyer's address as ADMIN_EMAIL.
- **A shared browser, in Chromium:** Back after signing out, another person signing in beside an open order, a demotion under the Orders screen, a request forged by another page, and ten tabs at once.
- **Forms, in scenes:** lost replies to a change, a cut, a report, a price list, a weight and a new trip; a cut, a landing, a colleague's report, a new species or the end of a session under an open form; a report across midnight; Back and reload; and ten minutes offline.
- **Screens, in Chromium:** a phone's width, printing in dark mode, double clicks, random steps, German and Portuguese numbers, far time zones, the years 0 and 9999, control characters in a reference, and a trip's total of 112 trillion kroner, which was exact. I sorted and searched the orders in a scene.
- **Time and size:** 300 buyers and 60 trips, with 108,000 orders in all. The list of trips took 36 ms, and opening or fixing 300 unloading lists took under two seconds. A tab that was left idle on the built server for 20 minutes still followed a new order.
- **The data folder:** a second server on it is refused. With its file cut in half, the server starts with the orders that are left, and says in its log that the file was torn.
- **Not tried:** out/backup, since `stet deploy docker` needs a tool that this copy of Stet lacks. `stet release` passed.

### Bug
**After a lost reply, a form that edits something says "That wasn't saved" when it was.** This is like bug 1 above, but it's in other forms, and nobody else has to change anything.
- **Input:** Cod is in cartons of 25 kg, and Ann has 60 Large at 60.00. Large now costs 64.00. She opens "Change", types 61 and presses "Save the change". The server saves it, but the replies are lost for a minute (`:lost_reply(100)`), so the form says "This may or may not have been saved". Her network comes back, and 15 seconds later she presses again.
- **Right answer:** she's told that her earlier try was saved. The forms for a new order, a cut and a new trip all say so at that press.
- **What it did:** the form says "That wasn't saved, because this has changed since you opened it", and marks her own 61 with "This changed while you were editing". If she then presses "Leave it", meaning to keep her 60 cartons for 90,000.00, she has 61 for 97,600.00, and the old price is gone. The hold does show the order as it's saved.
- **The office's forms for a report, a price list and a weight say the same,** even of a report whose cuts have been made. Only the next press says "Your earlier try was saved". For a report with no cuts, the press after that puts it in the log a second time.

### For the owner to decide
1. **A short report's figures don't survive a look at the orders.** Ann has all 100 Large. The office types 80, 140 and 45, saves, and is told that Cod is short. It opens Orders and presses Back. Every count is the last report's again, and a notice says only "You had typed: “80 140 45”", without their grades. Saving then enters the old counts as a new report. Before a save has found a shortage, Back keeps the figures.
2. **An address with æ, ø or å in its domain is shown in code.** In Chromium, the office invites post@sjømat.no. People and the buyer's unloading list then show post@xn--sjmat-wua.no. The buyer can sign in from Chromium, which converts what's typed. But the server takes the two spellings for different accounts, so it refuses a sign-in that's sent with the ø. I had no other browser to try.
