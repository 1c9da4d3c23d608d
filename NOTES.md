# Notes

## Open questions for the owner
None.

## Rules that must always hold
Weights
- The weights in every buyer's view add up exactly to the batch's total.
- A batch shows the same farms, pools and weights on screen and on paper.
- No lot supplies more than it weighs, in grams, even across many batches and after rounding. Every gram of a lot is in exactly one place: still in the lot, in one blend, or in one delivery.
- No blend supplies more than it weighs, to later blends and deliveries together.
- A delivery's grams never change, and its number is never used again.
- A statement's farms and pools add up exactly to its deliveries, each with just its own grams.
- In kilograms it adds up too: a farm's lots to the farm, a country's farms and pool to the country, and the countries and the deliveries each to the total.
- A statement's total in kilograms is the nearest, and a half goes up. No other weight is as much as a kilogram from its true one.
- The same statement always shows the same kilograms, to the buyer, in the staff's preview and on paper. Choosing a unit changes no saved weight.
- What went into a blend never changes once it's recorded, and nor do the weights of its shares, however they were rounded.
- Moving a lot to another farm changes no weight, and no blend number, release, approval or farm's record.
- The order in which ingredients are listed never changes a weight, or whether a blend is accepted, then or later.
- When part of a blend is taken, no share is rounded up while one with a larger fraction is rounded down.

Names
- A farm's name and lot labels never reach a buyer it doesn't approve now, even in older batches and statements. Nor do its region and its story.
- A buyer is never sent another buyer's delivery.
- Outside the staff, a lot's label reaches only its present farm and the buyers that this farm approves now, even in older batches.
- Buyers never see the name that staff typed for a blend, since it could give a farm away. They see its product, number and date.
- A farmer's email address reaches only staff and the farmers of the same farm.
- A farm is unnamed to every buyer until one of its own farmers says otherwise. Staff can't choose for it.
- Each of those choices is recorded once, with its buyer, who made it and when. Nothing else is added to the record, and it's never changed.

Forms
- Pressing Enter while searching for an ingredient never records a blend, uses stock or uses a number.
- Typing a whole label and pressing Enter never adds a lot with another label.

Printouts
- No text in a batch's A4 printout is under 7 points, whatever the window or the zoom.

Who may see and do what
- **A visitor** can only sign in. Everyone is invited.
- **A buyer** opens only the batches that were released to their company, and its own deliveries and statement. They aren't told what's left of a batch, and change nothing.
- **A farmer** sees their own farm and its lots, every buyer's name, how many of each buyer's batches have their cocoa, and how many grams of it each buyer has been delivered in all, whether approved or not. They see nothing else of a delivery. They choose who sees the farm's name, and write its story.
- **Staff** see everything. Only they record farms, buyers, lots, blends and deliveries, cancel deliveries, release batches, and invite farmers and buyers. They can preview any blend as any buyer, and any buyer's statement, and get just what that buyer gets.
- **An admin** is staff who can also invite staff and give roles.

## Other rules
- Unnamed farms are pooled by country. A pool shows its country, but no count of farms or lots.
- When a farm hides its name, it leaves a buyer's open screen within seconds. A tab that's offline keeps what it had, and for five minutes, Back shows a batch as it was until the server answers.
- A release by itself has no weight and uses no stock, so a blend can be shown to several buyers, and still be blended further.
- A delivery is from 1 g to all that's left of one blend, and is divided among the shares just as a later blend would take it. The limits on routes and depth never stop one. Deliveries are numbered from D-0001.
- A delivery releases its batch to its buyer, and that can't be taken back while they have a delivery of it.
- A delivery can't be edited. Staff can cancel it after confirming, and just its grams go back to the shares that they came from, even if the blend has been drawn on since. It then leaves every list and total, and the release stays. Canceling it again is refused.
- Deliveries are listed newest first, which means the latest date and then the highest number. So are the blends on a lot's page. The staff's list of blends and a buyer's list of batches go by number alone.
- A statement covers a first and a last day, both included, and opens on this calendar year in Zurich. The last can't be before the first, but either may be in the future. Its total may pass 1,000 tonnes. It follows approvals, moves and corrections as they are now, as a batch does.
- A statement opens in grams, and can be read in whole kilograms, as can its preview. The choice is in its address, so it lasts through a change of period and a reload, and a printout uses it. Percentages and the order of the rows still go by grams, and a row that comes to nothing reads 0 kg. Every other screen is in grams.
- Kilograms are shared out from the top: the total's among the countries and among the deliveries, a country's among its farms and its pool, and a farm's among its lots. Each row gets its whole kilograms, and the spare ones go to the largest fractions. A tie goes to the row that's first before anyone sorts the table. So a row isn't always its nearest kilogram, a farm can read a kilogram less than a slightly lighter one in another country, and a lot can read up to 999 g more than it weighs.
- A lot's page shows what's still in the lot, what's left of it in each blend, and what's in each delivery. A blend that has none of it left isn't listed.
- The diagram draws each farm or pool next to the blend that it went straight into, the heaviest first, and the earlier blends below them. It opens with readable text and the batch in sight, however large it is, beside as many of the batch's own farms and pools as fit. In a window of 1,280 by 800, a batch of up to four stages opens with its whole width in the frame, and no text under 11 pixels. People move along it from there, as they must on a phone to read a farm's name. A phone opens on the outline instead, unless some cocoa has come through more than four earlier blends.
- In a batch's A4 printout, no farm, pool or blend is split by a sheet's edge. It has the diagram if that's on the screen and within README.md's limit, and otherwise the outline, with every blend open. A farm's lots are printed in the table alone. The tabs and the zoom buttons aren't printed, and the screen stays as it was. The staff's preview prints in the same way.
- In a printed batch or statement, each weight is on one line with its unit, and a lot's with its brackets too. The lot's label may be on the line above.
- The diagram and the outline have a named farm's whole name and region, on more lines if need be, so a deep outline's indents close up in a narrow window. A word that's too long for a line is broken. No text on a card touches other text or leaves the card.
- Weights are grams of cocoa as it was received, with no sugar, milk or roasting losses. So a blend weighs exactly what went into it.
- Staff vouch for a farmer, by inviting an address. The farm's page shows everyone who can sign in for it or has been invited to, and who made each choice, each with their email address. A disabled account leaves the first list, and its choices keep their address.
- A buyer is a company. Several people can sign in for one buyer or one farm, but an account is for only one, and can't be moved to another or made staff.
- A buyer's details can't be changed while a farm approves it, so that an approval can't be handed to another company.
- A farm's approvals stand even if the farmer who gave them is disabled. Farms and buyers can't be deleted.
- No two buyers share a name and a town, no two farms a name and a region, and no two lots a label. Capitals don't count, and nor do extra spaces or invisible characters.
- A buyer is shown with its town, and a farm with its region. The oldest choices in a farm's record may have just the buyer's name, since its town wasn't always saved.
- When part of a blend is taken, each share (one lot, by one route) gets the whole grams of its exact proportion of what's left. The spare grams go, one each, to the shares with the largest fractions, so a tiny share can be left behind. A tie goes to the cocoa that has been through fewer blends, then to the lot recorded first, then to the route with the lower blend numbers, nearest first.
- Each share is rounded by itself, and not by country first. In a pool of many lots that adds up: 50 g of a blend of 50 equal lots from Peru and 50 from Ghana shows as all from Peru.
- A correction reaches released batches at once, with no lock, and the buyer isn't told. That goes for a blend's product, a lot's label, and a farm's name, region or country. A renamed farm keeps its approvals.
- Once a lot is in a blend, its date is fixed and it can't be deleted. Its label can be corrected, and so can its weight, down to what has been used.
- Staff can move a lot to another farm at any time, and everything then reads as if it had always been that farm's. If it's in a blend, the page first asks them to confirm, naming both farms and saying that released batches will change too. If it went into one since their screen last showed it, the move is refused, and the next Save asks.
- In a new blend and in a lot's form, whatever is typed in full comes first, and Enter takes it: a lot's label, a blend's number such as B-0001, or a farm's name, with or without its region in brackets. It's compared as namesakes are, so accents count. In a blend, a farm's name stands for its lots, and they come after a lot that has that name as its label. Otherwise the list keeps its order.
- If all that was typed in full is used up or in the recipe, or is a farm with no lots, the list says so. Enter then adds nothing, and the other matches can be chosen by a click or the arrows.
- If nothing matches a new blend's search, Enter adds nothing, what was typed stays, and the list says "Nothing in stock matches." If the list is closed, Enter only opens it, or does nothing if the search is empty. Holding Enter down counts as one press, and Shift+Enter adds nothing. Enter in the form's other fields records the blend.
- A blend that's half filled in stays on that device, for that account and even through a sign-out, until it's recorded or canceled.
- A blend can be deleted, which puts its cocoa back, unless it's released, has a delivery or is in another blend. Its number is never used again.
- A date can't be before 1 January 2000 or after today in Zurich, a blend can't be older than what went into it, and a delivery can't be older than its blend. An earlier date that's already saved stays, and doesn't stop its lot or blend from being blended, delivered or corrected in other ways.
- A lot or a blend weighs from 1 g to 1,000 tonnes. A blend has up to 100 ingredients. Its cocoa can have come by up to 2,000 routes, each through up to 24 blends.
- Percentages are rounded to a tenth, so they may not add up to 100. Weights always add up.
