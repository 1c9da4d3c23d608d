# Reviews

## 8 January 2027, at 3cc42fb
One bug, in a batch's printout. I found no wrong weight, and no name sent to a buyer who isn't approved.

### What I tried
All of it was on the built server, with the page in Chromium.
- 700 random steps against a model of my own: lots, blends, deliveries, cancellations and moves of a lot, with the server killed three times. I then read 30 statements off the screen, in grams, in kilograms and in the staff's preview, and added up and measured 30 diagrams.
- A visitor, a buyer and a farmer on each other's calls and the staff's. Inviting an address that's taken or disabled, and disabling a buyer who has a batch open.
- Twenty calls at once for the same cocoa, canceling three times at once, a triple click, lost replies, a reload after one, and two people editing one lot.
- Hiding a name on an open statement, switching the preview while slow or offline, odd periods and addresses, and names with markup, Arabic or an emoji.
- A blend of 2,000 routes and 25 stages, whose diagram opened in 6 s. A buyer with 600 batches of 2,000 routes each, whose list and statement each opened in under 4 s.
- Statements and batches printed to A4 PDFs, and a statement on a phone.

### Bug: a tall diagram prints too small to read, among empty pages
- **Input.** 33 farms approve Aare. One blend takes 50,000 g from each, and is released to Aare. Aare opens it in a window of 1,280 by 800, and prints it on A4.
- **Right answer.** A diagram whose names and weights can be read, in the room that it takes up. The diagram is what a buyer opens a batch for, the screen has a Print button, and NOTES.md says that a printout has all of it.
- **What it did.** The diagram's frame runs over three pages. On pages 1 and 3 it's empty. In the middle of page 2 is the whole diagram, about 7 by 13 cm, with its names at under 3 points. With 20 farms they're about 4 points, and half of page 1 is an empty frame. The table of farms below it prints properly, as does the outline.

### For the owner to decide
I saw each of these. They follow from NOTES.md or README.md, but could hurt a user.
1. **Rework can stop a line.** Each blend weighs 500,000 g, of which 300,000 g are from the one before. The 26th is refused, since some cocoa "has been through too many blends to trace". With 250,000 g of rework, 40 blends were accepted.
2. **A delivery's kilograms depend on the period.** Lots L-1, L-2 and L-3 of 1,400 g each go out whole as D-0001, D-0002 and D-0003, on three days. D-0003 reads 2 kg in the statement for all three days, and 1 kg in its own day's. On that first statement its only lot, L-3, reads 1 kg, and L-1 reads 2 kg.
3. **In kilograms, a lot can supply more than it weighs.** A 1,000 g lot is delivered as 500 g in April and 500 g in May. Each month's statement has 1 kg of it, so a buyer who reports monthly reports 2 kg.
4. **A hidden name can come back on a screen.** A buyer goes from a batch to their list, and the farm hides its name, which leaves the list. Offline, Back then shows the name again, until the server can be reached.
5. **Staff can choose for a farm,** by inviting an address of their own and approving a buyer with it. The farm's page records the address, but a farm with no other farmer has nobody to notice.
6. **A small delivery can lose a country.** A blend has 50 equal lots from Peru and 50 from Ghana. The statement for 50 g of it says that it's all from Peru.
7. **An ordinary batch opens with every farm's name cut.** Twelve farms go into beans, then nibs, mass and couverture. At 1,280 by 800, the frame's left edge cuts "Farm 1" to "rm 1", and so on down. The rule promises only the batch's own farms, and it has none.
