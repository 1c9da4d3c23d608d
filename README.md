# Cocoa Origin Views

A chocolate maker's supply tree. Staff record cocoa lots and the blends made from them, preview a blend as any buyer, release it as a batch, and deliver it in parts. Each farmer chooses which buyers may see the farm's name. A buyer opens a batch and sees the blends and farms behind it, with the unnamed farms pooled by country. Their statement says the same of all that they were delivered in a period, in grams or in whole kilograms. NOTES.md has the rules.

    ADMIN_EMAIL=you@example.com ADMIN_PASSWORD=… stet run   # then open http://127.0.0.1:8080
    stet prove --thorough && stet test --thorough --scripts  # needs Node 22.15, Python 3 and Chromium

Sign in as that admin, add farms and buyers, and invite their people from each row. With no mail settings, `stet run` prints the invitations. Any admin can demote or disable another.

## Printing a batch
A batch is printed as a diagram if that fits in 176 by 180 mm with no text under 7 points. That allows up to three stages, counting the batch itself, and up to 14 cards of farms and pools, or fewer if their names take more lines or one of them is much of the batch. Any other batch is printed as its outline, and so is one whose outline is on the screen. This takes A4, either way up, with margins of up to half an inch, and a scale of 100%.

## What's proved
A *share* is the cocoa that a blend has from one lot by one *route*, which is the chain of blends that it came through. Weights are in grams, unless a rule says kilograms.

Weights
- **The books balance,** at the start and after every change. A blend's shares add up to its weight, and so do a delivery's. Each gram that has left a lot is in exactly one blend or one delivery, and a blend has lost just what later blends and deliveries took.
- **No lot or blend supplies more than it weighs.** A blend is only recorded if each ingredient has what the recipe asks of it. Each loses just that, and nothing else loses any. A share keeps the lot that it came from, and adds one blend to its route. No correction takes a lot's weight below what it has supplied.
- **What went into a blend never changes:** not its recipe or date, nor any share's lot, route or weight. Shares come and go only with their whole blend, and its number isn't used again. A lot that's in a blend keeps its date, and isn't deleted.
- **A delivery takes just its weight from what's left of its blend,** and from no other stock. It's saved with the blend, buyer, date and weight that were entered. It then never changes, its number isn't used again, and its batch stays released to its buyer for as long as it's there.
- **Canceling a delivery gives each share back just what that delivery took from it,** and changes no release. It's accepted just when the delivery is still there.
- **Moving a lot to another farm changes no weight.** A correction changes only that lot and its label, which then belongs to its new farm. The lot weighs what staff entered, and has supplied what it had before.
- **Dividing a weight loses nothing.** The shares add up to what was asked for, each is less than a gram from its proportion, and none is more than there was. None is rounded up while one with a larger fraction is rounded down. That a later blend or a delivery is saved with just these shares is only tested.

Views
- **Every view adds up to the batch's total,** as long as the books balance.
- **In a batch that a buyer opens, each country, named lot and pool has just the grams that were recorded for it.** A lot is named just when its farm approves that buyer. A pool comes as one weight for each route, however many lots are in it. The summary in the buyer's list moves no grams between named lots and pools.
- **A buyer's batch lists all their deliveries of it, and their statement all those from its first day to its last.** Each comes once, with its true date and weight, and none is another buyer's. That the newest comes first on each screen is only tested.
- **In a statement, each country, named lot and pool has just its own grams in those deliveries.** They add up to the deliveries' weights, as long as the books balance. A period that a buyer chooses is refused just when it ends before it begins.
- **The order of the lots and pools in a batch or a statement gives nothing away.** It follows only from the weights, countries, labels and routes that the buyer sees.
- **The page's sums agree with the total of a batch or a statement:** by country, by farm or pool, and at each blend in the tree. Each country, farm and pool is listed once, with its own grams, and each lot that's listed under a farm has its own too. Which branch of the tree gets which grams is only tested.
- **A statement's kilograms add up.** The total is the nearest kilogram, and a half goes up. The deliveries add up to it, and so do the countries. Each country's farms and pool add up to the country, and the lots that a farm lists to the farm. Every one of those is less than a kilogram from its grams, so a lot can read more than it weighs. Which row gets a spare kilogram is only tested.
- **A buyer opens and lists all the batches that are released to their company, and no others.** Nobody else can do either, apart from the staff's preview.
- **Whatever a buyer opens, staff get just that when they preview it as that buyer,** whether it's a batch or a statement.

Names
- **A buyer's batches, list and statement give away no name, region, story or lot label of a farm that doesn't approve them now,** and no blend's name. Change any of those, and the buyer gets the very same answer or refusal. So does the staff's preview of a batch as that buyer.
- **One function in the whole server can read a farm's name, region, story and labels.** It does so only for staff, that farm, or a buyer that the farm approves now.
- **Only an account that signs in for a farm changes its approvals, its record or its story.** An approved buyer's details don't change.
- **A farm's record says just what happened.** Each change of an approval adds one row, with that buyer's name and town, that choice, who made it and when. No other row is added, and none is edited or removed.
- **A farm's page can look up an email address only for someone at the same farm.** That the lookup gives that person's own address is only tested.

Records
- **Only staff change farms, buyers, lots, blends, deliveries and releases,** or who signs in for whom. Farms and buyers aren't deleted, every lot has its farm, and every release its blend and its buyer.
- **Asking to join never starts a sign-up.** That the visitor is refused, and that no mail is sent, is tested.
- **Withdrawing an invitation removes that person's name, and their place at a farm or a buyer.** That their link stops working is only tested.
- **No lot, blend or delivery is given a date before 2000.** One that already had such a date may keep it.

Forms
- **When a whole label or blend number is typed in a new blend, the list begins with what has that label,** or else there's a refusal, which comes just when all that has it is used up or in the recipe. That Enter takes the first in the list, takes nothing after a refusal, and never records the blend is only tested. So is the same for a farm's name, and that capitals and extra spaces don't count.

Where the proofs stop
- They trust Stet's store and sign-in, and say nothing of how long a call takes, or of one that panics.
- Except where they say so, they don't show that a valid change is accepted, or that it does what was asked. So it's only tested that "Hide my name" ends that approval, that "Show my name" approves just that buyer, and that "Take back" ends a release.
- What's hidden is proved of a buyer's batches, list and statement. That no other answer carries a farm's secrets, a farmer's address or a buyer's deliveries to the wrong person is only tested.
- They cover the figures, and not the screens that draw them. That a named lot is shown under its own farm's name, region and story is only tested too.
- They can't stop someone from typing one farm's name into another's label or story, or a buyer from remembering what they saw while approved.
- They go by accounts, and staff choose whose address signs in for a farm. The farm's page shows each address, so that its farmers can notice a stranger's.
- A view has each farm's name and country, each lot's farm and label, and each product as they are now. Staff can correct those after a release.
- Each lot is rounded by itself, so a pool can be several grams from its proportion, which hints at how many lots it has.
- Deliveries are numbered across all buyers, so a gap in a buyer's numbers shows that others were recorded.

## What's checked at run time
- Rows that another build saved are tested when this one first starts, for the sums that balance the books, the owners of private rows, and what lots, releases and deliveries refer to.
- Two rules are checked on every change, and aren't proved: a farmer or a buyer is never made staff, and only staff set someone else's name.
- As a blend is deleted, each share is checked to be unused, and to fit back where it came from. A canceled delivery's grams are checked to fit back too.
- The proved rules about saved rows are checked on every change too, and so is each view's total.

## What's only tested
- What staff, buyers and farmers are sent, against a plain model of three farms and two buyers. It's compared after each blend, deletion, delivery, cancellation, release, approval, withdrawal, correction, move of a lot and restart. That covers the names and stories that are shown, the farmers' figures, where each lot is now, the order of deliveries, and which calls are accepted.
- That a farm's page shows each person and each choice with the right address, against a model of two farms whose people all have one name.
- Which share wins a tie, against a model and answers worked out by hand, and that the order of a recipe changes no weight and no refusal.
- That no other answer tells a buyer, another farmer or a visitor a farm's secrets, a farmer's address or a blend's name, and that none tells a pool of one lot from a pool of three that weighs the same. Nor does any tell a buyer what's left of a batch, or a farmer more of the deliveries than each buyer's total. Each plays a scene twice with different secrets.
- The limits, the other rules for dates, that no two names or labels read the same, and that each screen tells apart buyers or farms that share a name. Letters that look alike in two alphabets count as different.
- That a statement has the same rows, order and percentages in either unit, that its kilograms are the same in the preview, on paper and in a sorted table, and that the unit lasts through a new period and a reload.
- Everything that's drawn: the diagram, the tables, the percentages, the searches and the forms, that a half-filled blend is kept, and that staff are asked before a blended lot moves or a delivery is canceled. In Chromium, a deep diagram is measured at a laptop's size and a phone's, and a tall one, batches of up to four stages and three lines of rework at a laptop's. So is the text of each card, and of each row of a phone's outline, for drawn names in several scripts. A batch and a statement are read back in their print styles.
- What Enter does in a new blend's search, and that it uses no stock and no number: for eight kinds of text, with the list open or closed, and with the key pressed, held down or pressed with Shift.
- Printouts, as A4 PDFs that Chromium makes of some thirty batches and five statements, nearly all in the staff's view or preview: the size of their text, and that each weight is on one line with its unit, even beside a label in Arabic or Hebrew. For most of the batches, also that each farm and blend is whole on one sheet. No other browser is tried.
- Accounts and roles, stale screens, races, lost replies, crashes and restarts.
- Two stores that earlier builds saved, with old choices, dates in the year 27, and releases from before deliveries. They're in src/earlier_data/.
- A factory of 2,000 lots, 500 blends and 2,100 deliveries, on the built server. Each list is sent whole, so one many times larger would need paging.

## Where things are
- src/state.stet has the tables and their rules, and src/access.stet says who may see what.
- src/ledger.stet moves cocoa into blends and deliveries, and src/balances.stet says what it means for the books to balance.
- src/tracing.stet makes a buyer's view, src/statements.stet their statement, src/secrecy.stet proves what those hide, and src/model.tests has the model of the factory.
- site/src/supply.stet adds a view up, and diagram_lettering.stet, diagram_layout.stet, diagram_framing.stet and diagram.stet draw it. picking.stet orders what the forms list for a search. kilos.stet rounds a statement, in the page and from just what its buyer is sent. share/ has what both sides use.

The page uses Stet's look, data_table, tree_view, zoomable, combobox, dialog, menus, tabs, toasts, drafts and icons. Stet has no part for charts, so the diagram is SVG of its own. The printed outline is a plain list, since tree_view prints at most 10,000 rows. A new blend has combobox's list under a field of its own, so that Enter never sends the form. The form for a delivery has plain selects and no combobox, as the choice of a buyer to preview does. A statement's unit is chosen with the look's segmented buttons.

## Putting it online
Stet's pages are experimental, and `stet doc KNOWN.pages` lists their known bugs.

For a hosting service, run `stet release --verify --target x86_64-linux-gnu` and then `stet deploy docker`, which adds a Dockerfile and out/backup. Ship everything in out/, and give it these settings. `stet doc DEPLOY BACKUPS` has the rest.
- HOST=0.0.0.0 serves other machines, and PORT is 8080 by default. HOSTS lists the names that people call it by, separated by commas, such as notes.example.com or a router's nas.lan or nas.fritz.box. The server refuses any other, apart from an address or a local name such as localhost.
- STET_BEHIND_PROXY=https says that a proxy in front of it handles TLS. With no proxy, as on a local network, set it to `none`. Passwords and cookies then travel unencrypted.
- DATA is the folder that it saves in, which has to be on a disk that lasts. After the first start, set DATA_THERE=1, so that it won't start empty if that disk is missing. Back it up with `out/backup --from FOLDER --to NEW_FOLDER`, and never with cp. Take one before you upgrade from a build with no deliveries, since that build won't start on what this one saves.
- ADMIN_EMAIL and ADMIN_PASSWORD add an admin. Use an address that's yours, since its mail can reset the password. If no admin can sign in, a new address adds another.
- SMTP is the mail relay's HOST:PORT, and SMTP_LOGIN is user:password@HOST if it needs a login. MAIL_FROM is the sender's address, and SITE_URL is where a mail's links lead.
