# Notes
README.md explains the words that are used here.

## Rules that must always hold
Weights
- The weights in every buyer's view add up exactly to the batch's total, and those in a statement to its deliveries. Each farm and pool has just its own grams.
- No lot or blend supplies more than it weighs, in grams, however many blends and deliveries draw on it. Every gram of a lot is in exactly one place: still in the lot, in one blend, or in one delivery.
- Once a blend or a delivery is recorded, what went into it never changes, down to each rounded gram. Its number is never used again.
- When part of a blend is taken, no portion is rounded up while one with a larger fraction is rounded down. The order of a recipe never changes a weight, or whether a blend is accepted, then or later.
- Moving a lot to another farm changes no weight, and no blend number, release, approval or farm's record.
- A statement's kilograms add up: a farm's lots to the farm, a country's farms and pool to the country, and the countries and the deliveries each to the total. The total is the nearest kilogram, with a half going up, and no other weight is as much as a kilogram from its true one. They're the same for the buyer, in the staff's preview and on paper.

Names
- A farm's name, region, story and lot labels never reach a buyer that it doesn't approve now, even in older batches and statements. Outside the staff, a lot's label reaches only its present farm and the buyers that this farm approves.
- A farm is unnamed to every buyer until one of its own farmers says otherwise. Staff can't choose for it. Each choice is recorded once, with its buyer, who made it and when. Nothing else is added to that record, and it's never changed.
- Buyers never see the name that staff typed for a blend, since it could give a farm away. They see its product, number and date.
- A farmer's email address reaches only staff and the farmers of the same farm.

Forms and paper
- Enter in the search for an ingredient never records a blend, uses stock or uses a number. After a whole label, it never adds a lot with another label.
- A batch has the same farms, pools and weights on paper as on screen. No text in its A4 printout is under 7 points, whatever the window or the zoom.

Who may see and do what
- **A visitor** can only sign in. Everyone is invited.
- **A buyer** opens only the batches that were released to their company, and its own deliveries and statement. They're never sent another buyer's delivery or what's left of a batch, and change nothing.
- **A farmer** sees their own farm and its lots, every buyer's name, how many of each buyer's batches have their cocoa, and how many grams of it each buyer has been delivered in all, whether approved or not. They see nothing else of a delivery. They choose who sees the farm's name, and write its story.
- **Staff** see everything. Only they record farms, buyers, lots, blends and deliveries, cancel deliveries, release batches, and invite farmers and buyers. They can preview any blend as any buyer, and any buyer's statement, and get just what that buyer gets.
- **An admin** is staff who can also invite staff and give roles.

## Other rules
Lots and blends
- Weights are of cocoa as it was received, with no sugar, milk or roasting losses. So a blend weighs exactly what went into it.
- A lot or a blend weighs from 1 g to 1,000 tonnes. A blend has up to 100 ingredients, and up to 2,000 portions, each with a route of up to 24 blends.
- A date can't be after today in Zurich, a blend can't be older than what went into it, and a delivery can't be older than its blend. A saved date from before 2000 doesn't stop its lot or blend from being blended, delivered or corrected in other ways.
- When a blend or a delivery takes part of a blend, each portion gets the whole grams of its proportion of what's left, and the spare grams go one each to the largest fractions. A tie goes to the shorter route, then to the lot recorded first, then to the lower blend numbers, nearest first. So a tiny portion can be left behind, and even a country: 50 g of a blend of 50 equal lots from Peru and 50 from Ghana shows as all from Peru.
- Staff can correct a blend's name and product, a farm's name, region and country, and a lot's label, farm and weight, at any time. Everything then reads as if it had always been so, including released batches and statements, and the buyer isn't told. A renamed farm keeps its approvals. Before a blended lot moves, the page asks, naming both farms and saying that released batches will change too. If the lot went into a blend since their screen last showed it, the move is refused, and the next Save asks.
- A blend can be deleted, which puts its cocoa back, unless it's released, has a delivery or is in another blend.
- A lot's page shows what's still in the lot, what's left of it in each blend that has any, and what's in each delivery.

Releases, deliveries and statements
- A release has no weight and uses no stock, so a blend can be shown to several buyers, and still be blended further.
- A delivery is from 1 g to all that's left of one blend, and the limits on portions and routes never stop one. It releases its batch to its buyer. Deliveries are numbered from D-0001.
- Staff can cancel a delivery after confirming, even if its blend has been drawn on since. It then leaves every list and total.
- Deliveries, and the blends on a lot's page, are listed by the latest date and then the highest number. The staff's list of blends and a buyer's list of batches go by number alone.
- A statement covers a first and a last day, both included, and opens on this calendar year in Zurich. Either day may be in the future, and its total may pass 1,000 tonnes.
- A statement or its preview opens in grams, and can be read in whole kilograms. The choice is in its address. Kilograms are handed out from the total down: each row gets its whole kilograms, and the spare ones go to the largest fractions, with a tie going to the row that's first before anyone sorts. So a row isn't always its nearest kilogram, it can read 0 kg, and a farm can read less than a slightly lighter one in another country. Percentages and the order of the rows go by grams.
- Percentages are rounded to a tenth, so they may not add up to 100. A part that would round to none or all reads "<0.1%" or ">99.9%".

Farms, buyers and people
- A pool shows its country, but no count of farms or lots.
- When a farm hides its name, it leaves a buyer's open screen within seconds. A tab that's offline keeps what it had, and for five minutes, Back shows a batch as it was until the server answers.
- A farm's page lists everyone who can sign in for it or has been invited to, and who made each choice, each with their email address. A disabled account leaves the first list, but its choices stand, and keep their address.
- A farm's page has a search once there are more than eight buyers, and lists the latest eight choices until the older ones are asked for. Its story has up to 600 characters.
- A buyer is a company. Several people can sign in for one buyer or one farm, but an account is for only one, and can't be moved to another.
- A buyer is shown with its town, and a farm with its region, though the oldest choices in a farm's record may have just the buyer's name. No two buyers share a name and a town, no two farms a name and a region, and no two lots a label. Capitals, extra spaces and invisible characters don't count, but accents do.

Forms
- In a new blend and in a lot's form, whatever is typed in full comes first, and Enter takes it. That's a lot's label, a blend's number such as B-0001, or a farm's name with or without its region in brackets, compared as names are above. In a blend, a farm's name stands for its lots, after any lot that has it as a label. If all that was named is used up or in the recipe, or is a farm with no lots, the list says so and Enter adds nothing, but a click or the arrows can choose another match.
- Otherwise, Enter in a new blend's search adds the active match. If nothing matches what's typed, that stays, and the list says "Nothing in stock matches." If the list is closed, Enter only opens it, or does nothing if the search is empty. A held Enter counts as one press, and Shift+Enter adds nothing. Enter in the form's other fields records the blend.
- A blend that's half filled in stays on that device, for that account and even through a sign-out, until it's recorded or canceled.

The diagram, the outline and printouts
- The diagram draws each farm or pool next to the blend that it went straight into, the heaviest first, and the earlier blends below them. However large it is, it opens with readable text and the batch in sight, beside as many of the batch's own farms and pools as fit, and people move along it from there. In a window of 1,280 by 800, a batch of up to four stages opens with its whole width in the frame, and no text under 11 pixels. A phone opens on the outline instead, unless the batch has more than five stages.
- The diagram and the outline have a named farm's whole name and region, on more lines if need be, so a deep outline's indents close up in a narrow window. A word that's too long for a line is broken. No text on a card touches other text or leaves the card.
- In a printed batch or preview, no farm, pool or blend is split by a sheet's edge, an outline has every blend open, and a farm's lots are in the table alone. The tabs and the zoom buttons are left out. There and in a printed statement, each weight is on one line with its unit, and a lot's with its brackets too, though its label may be on the line above.
