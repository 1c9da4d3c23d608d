# Reviews

## 8 January 2027, at 3cc42fb
One bug, in a batch's printout. I found no wrong weight, and no name sent to a buyer who isn't approved.

### What I tried
All of it was on the built server, with the page in Chromium.
- 700 random steps against a model of my own: lots, blends, deliveries, cancellations and moves of a lot, with the server killed three times. I then read 30 statements off the screen, in grams, in kilograms and in the staff's preview, and added up and measured 30 diagrams.
- A visitor, a buyer and a farmer on each other's calls and the staff's. Inviting an address that's taken or disabled, and disabling a buyer who has a batch open.
- Twenty calls at once for the same cocoa, canceling three times at once, a triple click, lost replies, a reload after one, and two people editing one lot.
- Hiding a name on an open statement, switching the preview while slow or offline, odd periods and addresses, and names with markup, Arabic or an emoji.
- A blend of 2,000 routes and 25 stages, whose diagram opened in 6 s. A buyer with 600 batches of 2,000 routes each, whose list and statement each opened in under 4 s.
- Statements and batches printed to A4 PDFs, and a statement on a phone.

### Bug: a tall diagram prints too small to read, among empty pages
- **Input.** 33 farms approve Aare. One blend takes 50,000 g from each, and is released to Aare. Aare opens it in a window of 1,280 by 800, and prints it on A4.
- **Right answer.** A diagram whose names and weights can be read, in the room that it takes up. The diagram is what a buyer opens a batch for, the screen has a Print button, and NOTES.md says that a printout has all of it.
- **What it did.** The diagram's frame runs over three pages. On pages 1 and 3 it's empty. In the middle of page 2 is the whole diagram, about 7 by 13 cm, with its names at under 3 points. With 20 farms they're about 4 points, and half of page 1 is an empty frame. The table of farms below it prints properly, as does the outline.

### For the owner to decide
I saw each of these. They follow from NOTES.md or README.md, but could hurt a user.
1. **Rework can stop a line.** Each blend weighs 500,000 g, of which 300,000 g are from the one before. The 26th is refused, since some cocoa "has been through too many blends to trace". With 250,000 g of rework, 40 blends were accepted.
2. **A delivery's kilograms depend on the period.** Lots L-1, L-2 and L-3 of 1,400 g each go out whole as D-0001, D-0002 and D-0003, on three days. D-0003 reads 2 kg in the statement for all three days, and 1 kg in its own day's. On that first statement its only lot, L-3, reads 1 kg, and L-1 reads 2 kg.
3. **In kilograms, a lot can supply more than it weighs.** A 1,000 g lot is delivered as 500 g in April and 500 g in May. Each month's statement has 1 kg of it, so a buyer who reports monthly reports 2 kg.
4. **A hidden name can come back on a screen.** A buyer goes from a batch to their list, and the farm hides its name, which leaves the list. Offline, Back then shows the name again, until the server can be reached.
5. **Staff can choose for a farm,** by inviting an address of their own and approving a buyer with it. The farm's page records the address, but a farm with no other farmer has nobody to notice.
6. **A small delivery can lose a country.** A blend has 50 equal lots from Peru and 50 from Ghana. The statement for 50 g of it says that it's all from Peru.
7. **An ordinary batch opens with every farm's name cut.** Twelve farms go into beans, then nibs, mass and couverture. At 1,280 by 800, the frame's left edge cuts "Farm 1" to "rm 1", and so on down. The rule promises only the batch's own farms, and it has none.

## 8 January 2027, second review, at f27a6d9
One small new bug, in the diagram, and another case of the printout's. I found no wrong figure, no lost record, and no name sent to a buyer who isn't approved.

### What I tried
I looked where the first review didn't. It was on the built server, with the page in Chromium, apart from two scenes that skip days.
- The staff's forms: 13 ways to write a weight in each of four locales, three time zones, double clicks, Back with a dialog open, and a colleague deleting or moving what a form has chosen. A blend of 101 ingredients, and of 100.
- A half-filled blend through a reload, a second tab and a night. Two tabs again over plain HTTP, as on a local network. Two farmers saving a story at once.
- A buyer signing in on the staff's device, after a sign-out and after an ended session, and then going Back.
- Hiding a name with nine tabs open, after a restart, and while the server was down. Taking back an open batch, and demoting staff who have a list open.
- Two admins removing each other at once, a farmer's address as ADMIN_EMAIL, an expired invitation, and a mail relay that's down through a restart or refuses one address.
- A store that's cut short, and a second server on the same folder. Both refuse to start, and say why.
- 6,000 lots, 1,000 blends with rework and 5,000 deliveries. Each screen that I opened took under 2 s.
- Cooperatives' long names on a laptop, a phone and A4, and a farm of 100 lots printed from a dark screen.

### Bug: in the diagram, a name in capitals runs over its weight
- **Input.** A farm called WOMEN COCOA GROWERS OF WASSA approves Aare. A blend takes 12,500,000 g from it, and as much from each of four others. Aare opens it in a window of 1,280 by 800.
- **Right answer.** A card whose name ends before its weight begins, so that 12’500’000 g can be read. NOTES.md says that the diagram opens with readable text.
- **What it did.** The name's last "O…" is drawn on top of the weight's "12’", so the tonnes can't be made out. They overlap by 21 pixels, and by 14 with 1’250’000 g. KUAPA KOKOO FARMERS UNION overlaps by 10. The names that I tried in small letters fit, and the table below is right.

### The printout's bug again: a deep diagram is too small as well
- **Input.** The second line in the ticket's case 7, where each blend takes 350,000 g of a new lot and 150,000 g of the blend before. Aare prints the 15th on A4.
- **Right answer.** Names and weights that can be read, as in the first review's bug.
- **What it did.** The diagram is a strip about 17 by 5 cm, with its text at a little over 2 points. No page is empty here, so a cure for tall diagrams may miss it. The zoom buttons are printed too, and on a batch of one stage they cover the foot of its card.

### For the owner to decide
I saw each of these. They could hurt a user, but no rule forbids them.
1. **Two farms can read the same in the diagram.** Cooperativa Agraria Cacaotera Acopagro and Cooperativa Agraria Cacaotera Oro Verde, of one region, both read "Cooperativa Agraria C…", with the same line below. A phone's outline cuts them alike too. The table has their whole names.
2. **Typing a lot's whole label can pick another lot.** With LUZ-10 recorded before LUZ-1, typing LUZ-1 and Enter in a new blend adds LUZ-10. The form shows that, but if it's missed, the recipe is fixed once the blend is delivered or blended further.
3. **A statement's origins can change with no sign.** Staff correct an unnamed farm's country, and a delivery that was all from Peru is now all from Ghana. A buyer who has reported it isn't told.
4. **An address is tied to one farm or buyer for good.** Once an invitation is accepted, that address can't be invited for another farm, even after it's disabled. So one sent from the wrong row can't be put right without a second address.
5. **An approved buyer can't be renamed.** Aare can't become Aare AG, on its statements or anywhere else, until every farm that approves it has hidden its name.
6. **The check for namesakes errs both ways.** Kofi's Grove and Kofi’s Grove, which differ only in the apostrophe, are both accepted in one region, and farms can't be deleted. La Esperanza in Norte, Ecuador, is refused because Peru has a La Esperanza in a Norte.
7. **A half-filled blend can be read after a sign-out.** No screen shows it to the next person, but its name, which may be a farm's, is plain text in the browser's storage.
8. **A weight can't be typed as the page writes it.** A delivery's form refuses 1’200 and 1'200 with "Enter a whole number", even in a Swiss browser, though it takes 1,200 in de-CH. A search of the deliveries for 1’250 doesn't find the row that reads 1’250 g.
