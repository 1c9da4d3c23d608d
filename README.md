# Cocoa Origin Views

This web app shows a chocolate maker's buyers where their cocoa came from, without naming a farm that prefers to stay unnamed.

Staff record the lots of cocoa that farms send, and the blends that are made from those. They release a blend to a buyer, who can then open it as a batch, and see a diagram of the blends and farms behind it. Each farmer chooses which buyers may see the farm's name, and every other buyer sees that cocoa in a pool of unnamed farms from its country. Staff also record deliveries, and a buyer's statement says where all that they were delivered in a period came from.

## Try it
This example takes two farms' cocoa to a buyer's screen. You need Stet and a browser. In the project's folder, start the server on a new, empty data folder:

    DATA=$(mktemp -d) ADMIN_EMAIL=admin@example.com ADMIN_PASSWORD='a long trial password' stet run

When it says that it's listening, open http://127.0.0.1:8080 and sign in with that address and password. Leave the dates in the forms as they are, which is today. If your day is ahead of Zurich's, choose yesterday.

1. **Add two farms.** Under Farms, press "Add a farm", and add Finca Luz, of Piura in Peru. Then add Ama Farm, of Ashanti in Ghana.
2. **Record their lots.** Under Lots, press "Record a lot". Type Finca Luz and press Enter, and record the label LUZ-1 with 60000 grams. In the same way, record AMA-1 from Ama Farm with 50000 grams.
3. **Blend them.** Under Blends, press "Record a blend". Name it Grand cru, and choose Dark couverture. Under "What went in", type LUZ-1, press Enter, and give it 60000 grams. Add 40000 grams of AMA-1, and press "Record blend". The blend gets the number B-0001.
4. **Invite a buyer and a farmer.** Under Buyers, press "Add a buyer", and add Aare, of Bern. Press "Invite" in its row, and invite Urs at urs@example.com. Under Farms, press "Invite" in Finca Luz's row, and invite Rosa at rosa@example.com. With no mail settings, the server prints both invitations among the requests in your terminal. Look for the lines with `mail:`, and copy each link without its quotation marks.
5. **Approve the buyer, as Rosa.** Open the link in Rosa's invitation, choose a password, and sign in with it. Beside Aare, press "Show my name", and then "Yes, show it". Sign out.
6. **Release the blend, as the admin.** Sign in again, and open B-0001. Set "View as" to Aare (Bern), which previews just what Aare will see, and press "Release to Aare (Bern)".
7. **Read the batch, as Urs.** Open the link in Urs's invitation, choose a password, and sign in with it. Open Dark couverture B-0001.

Urs sees that the batch has 100’000 g of cocoa, and that 60% of it is from named farms. Below its diagram is this table:

| Farm | Country | Lots | Weight | Share |
|-|-|-|-|-|
| Finca Luz (Piura) | Peru | LUZ-1 (60’000 g) | 60’000 g | 60% |
| Unnamed farms | Ghana | Not shared | 40’000 g | 40% |

Ama Farm hasn't approved Aare, so Urs sees neither its name nor its lot's label. Nor does he see the name Grand cru, which is only for staff. Stop the server with Ctrl-C. NOTES.md has the rest of the rules.

## The words for cocoa
| Word | What it means |
|-|-|
| lot | A lot is the cocoa that one farm sent in one go. |
| blend | A blend is made from lots and from earlier blends. |
| batch | A batch is a blend that has been released to a buyer. |
| delivery | A delivery is so many grams of one blend that went to one buyer. |
| route | A route is the chain of blends that some cocoa has come through. |
| portion | A portion is the cocoa that a blend got from one lot by one route. |
| parcel | A parcel is the cocoa that a delivery took from one portion. |
| strand | A strand is what someone is shown of portions or parcels, once the lots of unnamed farms have been pooled. Portions and parcels are saved, and strands never are. |
| share | A share is a row's percentage of a batch or a statement. |

## Printing a batch
A batch is printed as a diagram if that fits in 176 by 180 mm with no text under 7 points. That allows up to three stages, counting the batch itself, and up to 14 cards of farms and pools, or fewer if their names take more lines or one of them is much of the batch. Any other batch is printed as its outline, and so is one whose outline is on the screen. This takes A4, either way up, with margins of up to half an inch, and a scale of 100%.

## What's proved
Stet's prover checks these rules for every possible input, and not just for the ones that a test tries. Weights are in grams, unless a rule says kilograms.

### Weights
- **The books balance,** at the start and after every change. A blend's portions add up to its weight, and so do a delivery's. Each gram that has left a lot is in exactly one blend or one delivery, and a blend has lost just what later blends and deliveries took.
- **No lot or blend supplies more than it weighs.** A blend is only recorded if each ingredient has what the recipe asks of it. Each loses just that, and nothing else loses any. A portion keeps the lot that it came from, and adds one blend to its route. No correction takes a lot's weight below what it has supplied.
- **What went into a blend never changes:** not its recipe or date, nor any portion's lot, route or weight. Portions come and go only with their whole blend, and its number isn't used again. A lot that's in a blend keeps its date, and isn't deleted.
- **A delivery takes just its weight from what's left of its blend,** and from no other stock. It's saved with the blend, buyer, date and weight that were entered. It then never changes, its number isn't used again, and its batch stays released to its buyer for as long as it's there.
- **Canceling a delivery gives each portion back just what that delivery took from it,** and changes no release. It's accepted just when the delivery is still there.
- **Moving a lot to another farm changes no weight.** A correction changes only that lot and its label, which then belongs to its new farm. The lot weighs what staff entered, and has supplied what it had before.
- **Dividing a weight loses nothing.** The portions add up to what was asked for, each is less than a gram from its proportion, and none is more than there was. None is rounded up while one with a larger fraction is rounded down. That a later blend or a delivery is saved with just these portions is only tested.

### Views
- **Every view adds up to the batch's total,** as long as the books balance.
- **In a batch that a buyer opens, each country, named lot and pool has just the grams that were recorded for it.** A lot is named just when its farm approves that buyer. A pool comes as one weight for each route, however many lots are in it. The summary in the buyer's list moves no grams between named lots and pools.
- **A buyer's batch lists all their deliveries of it, and their statement all those from its first day to its last.** Each comes once, with its true date and weight, and none is another buyer's. That the newest comes first on each screen is only tested.
- **In a statement, each country, named lot and pool has just its own grams in those deliveries.** They add up to the deliveries' weights, as long as the books balance. A period that a buyer chooses is refused just when it ends before it begins.
- **The order of the lots and pools in a batch or a statement gives nothing away.** It follows only from the weights, countries, labels and routes that the buyer sees.
- **The page's sums agree with the total of a batch or a statement:** by country, by farm or pool, and at each blend in the tree. Each country, farm and pool is listed once, with its own grams, and each lot that's listed under a farm has its own too. Which branch of the tree gets which grams is only tested.
- **A statement's kilograms add up.** The total is the nearest kilogram, and a half goes up. The deliveries add up to it, and so do the countries. Each country's farms and pool add up to the country, and the lots that a farm lists to the farm. Every one of those is less than a kilogram from its grams, so a lot can read more than it weighs. Which row gets a spare kilogram is only tested.
- **A buyer opens and lists all the batches that are released to their company, and no others.** Nobody else can do either, apart from the staff's preview.
- **Whatever a buyer opens, staff get just that when they preview it as that buyer,** whether it's a batch or a statement.

### Names
- **A buyer's batches, list and statement give away no name, region, story or lot label of a farm that doesn't approve them now,** and no blend's name. Change any of those, and the buyer gets the very same answer or refusal. So does the staff's preview of a batch as that buyer.
- **One function in the whole server can read a farm's name, region, story and labels.** It does so only for staff, that farm, or a buyer that the farm approves now.
- **Only an account that signs in for a farm changes its approvals, its record or its story.** An approved buyer's details don't change.
- **A farm's record says just what happened.** Each change of an approval adds one row, with that buyer's name and town, that choice, who made it and when. No other row is added, and none is edited or removed.
- **A farm's page can look up an email address only for someone at the same farm.** That the lookup gives that person's own address is only tested.

### Records
- **Only staff change farms, buyers, lots, blends, deliveries and releases,** or who signs in for whom. Farms and buyers aren't deleted, every lot has its farm, and every release its blend and its buyer.
- **Asking to join never starts a sign-up.** That the visitor is refused, and that no mail is sent, is tested.
- **Withdrawing an invitation removes that person's name, and their place at a farm or a buyer.** That their link stops working is only tested.
- **No lot, blend or delivery is given a date before 2000.** One that already had such a date may keep it.

### Forms
- **When a whole label or blend number is typed in a new blend, the list begins with what has that label,** or else there's a refusal, which comes just when all that has it is used up or in the recipe. That Enter takes the first in the list, takes nothing after a refusal, and never records the blend is only tested. So is the same for a farm's name, and that capitals and extra spaces don't count.

### Where the proofs stop
- They trust Stet's store and sign-in, and say nothing of how long a call takes, or of one that panics.
- Except where they say so, they don't show that a valid change is accepted, or that it does what was asked. So it's only tested that "Hide my name" ends that approval, that "Show my name" approves just that buyer, and that "Take back" ends a release.
- What's hidden is proved of a buyer's batches, list and statement. That no other answer carries a farm's secrets, a farmer's address or a buyer's deliveries to the wrong person is only tested.
- They cover the figures, and not the screens that draw them. That a named lot is shown under its own farm's name, region and story is only tested too.
- They can't stop someone from typing one farm's name into another's label or story, or a buyer from remembering what they saw while approved.
- They go by accounts, and staff choose whose address signs in for a farm. The farm's page shows each address, so that its farmers can notice a stranger's.
- A view has each farm's name and country, each lot's farm and label, and each product as they are now. Staff can correct those after a release.
- Each lot is rounded by itself, so a pool can be several grams from its proportion, which hints at how many lots it has.
- Deliveries are numbered across all buyers, so a gap in a buyer's numbers shows that others were recorded.

## What's checked at run time
- Rows that another build saved are tested when this one first starts, for the sums that balance the books, the owners of private rows, and what lots, releases and deliveries refer to.
- Two rules are checked on every change, and aren't proved: a farmer or a buyer is never made staff, and only staff set someone else's name.
- As a blend is deleted, each portion is checked to be unused, and to fit back where it came from. A canceled delivery's grams are checked to fit back too.
- The proved rules about saved rows are checked on every change too, and so is each view's total.

## What's only tested
Each of these is tried on examples or on generated inputs, and isn't proved.
- What staff, buyers and farmers are sent is compared with a plain model of three farms and two buyers, after each blend, deletion, delivery, cancellation, release, approval, withdrawal, correction, move of a lot and restart. That covers the names and stories that are shown, the farmers' figures, where each lot is now, the order of deliveries, and which calls are accepted.
- A second model, of two farms whose people all have one name, checks that a farm's page shows each person and each choice with the right address.
- A third model, and answers worked out by hand, check which portion wins a tie. Shuffled recipes check that their order changes no weight and no refusal.
- Scenes are played twice with different secrets, to check that no other answer tells a buyer, another farmer or a visitor a farm's secrets, a farmer's address or a blend's name. They also check that no answer tells a pool of one lot from a pool of three that weighs the same, tells a buyer what's left of a batch, or tells a farmer more of the deliveries than each buyer's total.
- Tests cover the limits and the other rules for dates. They check that no two names or labels read the same, and that each screen tells apart buyers or farms that share a name. Letters that look alike in two alphabets count as different.
- Tests check that a statement has the same rows, order and percentages in either unit, that its kilograms are the same in the preview, on paper and in a sorted table, and that the unit lasts through a new period and a reload.
- Everything that's drawn is only tested: the diagram, the tables, the percentages, the searches and the forms. So is the example above. In Chromium, deep, tall and ordinary diagrams are measured at a laptop's size, and deep ones at a phone's too. So is the text of each card, and of each row of a phone's outline, for generated names in several scripts.
- Enter is tried in a new blend's search for eight kinds of text, with the list open or closed, and with the key pressed, held down or pressed with Shift.
- Chromium prints some thirty batches and five statements as A4 PDFs, nearly all in the staff's view or preview. They're read back for the size of their text, and to check that each weight is on one line with its unit, even beside a label in Arabic or Hebrew. For most of the batches, each farm and blend also has to be whole on one sheet. No other browser is tried.
- Tests cover accounts and roles, stale screens, races, lost replies, crashes and restarts.
- Tests open two stores that earlier builds saved, with old choices, dates in the year 27, and releases from before deliveries.
- The built server is run with 2,000 lots, 500 blends and 2,100 deliveries. Each list is sent whole, so a factory many times larger would need paging.

This command runs all the proofs and tests. It needs Node 22.15, Python 3 and Chromium, and takes about ten minutes.

    stet prove --thorough && stet test --thorough --scripts

## Where things are
The server is in src/, the page is in site/, and share/ has what both use.
- src/state.stet has the tables and their rules, src/records.stet has their rows, and src/access.stet says who may see what.
- src/ledger.stet moves cocoa into blends and deliveries, and src/balances.stet says what it means for the books to balance.
- src/tracing.stet makes a buyer's view, src/statements.stet makes their statement, and src/secrecy.stet proves what those hide.
- site/src/supply.stet adds a view up, and trace_view.stet shows it, with diagram.stet, outline.stet and supplier_table.stet. site/print.css has all that differs on paper.
- site/src/kilos.stet rounds a statement to kilograms, from just what its buyer is sent. It hands out the spare ones as the ledger does spare grams, by share/rounding.stet.
- Each feature's tests are in a .tests file beside its code, and the helpers that scenes share are in src/helpers/. The scripts in test/ run the built server.

The page uses Stet's look, data_table, tree_view, zoomable, combobox, dialog, menus, tabs, toasts, drafts and icons. Stet has no part for charts, so the diagram is SVG of its own. The printed outline is a plain list, since tree_view prints at most 10,000 rows. A new blend has combobox's list under a field of its own, so that Enter never sends the form. The form for a delivery has plain selects and no combobox, as the choice of a buyer to preview does. A statement's unit is chosen with the look's segmented buttons.

## Putting it online
Stet's support for web pages is experimental, so try the app in the browsers that your people use.

Run `stet release --target x86_64-linux-gnu`, which proves, tests and builds the server with the page inside it. Copy everything in out/ to the machine that will serve it. Have that machine's service manager run out/main, behind a proxy that handles TLS, with settings like these:

    DATA=/srv/cocoa HOSTS=cocoa.example.com STET_BEHIND_PROXY=https \
    ADMIN_EMAIL=you@example.com ADMIN_PASSWORD='a long password of your own' \
    SMTP=mail.example.com:587 MAIL_FROM=cocoa@example.com SITE_URL=https://cocoa.example.com \
    out/main

- DATA is the folder that it saves in, which has to be on a disk that lasts. After the first start, set DATA_THERE=1, so that it won't start empty if that disk is missing.
- It listens on 127.0.0.1 and port 8080, unless HOST and PORT say otherwise. Set HOST=0.0.0.0 if the proxy or the users are on other machines. The path /healthz answers while it's up.
- HOSTS lists the names that people call it by, separated by commas. The server refuses any other, apart from an address or a local name such as localhost.
- STET_BEHIND_PROXY=https says that a proxy in front of it handles TLS. With no proxy, as on a local network, set it to `none`. Passwords and cookies then travel unencrypted.
- ADMIN_EMAIL and ADMIN_PASSWORD add an admin. Use an address that's yours, since its mail can reset the password. If no admin can sign in, a new address adds another. Any admin can demote or disable another.
- SMTP is the mail relay's HOST:PORT, and SMTP_LOGIN is user:password@HOST if it needs a login. MAIL_FROM is the sender's address, and SITE_URL is where a mail's links lead. Without mail, nobody can be invited.

To back it up, stop the server, copy the whole of DATA to another machine, and start the server again. Never copy that folder while the server is running. To restore a backup, stop the server and point DATA at a copy of it. Take one before each upgrade, since an older build may not start on what a newer one saves.

Some copies of Stet also have `stet deploy`. There, `stet deploy docker` adds a Dockerfile, and out/backup, with which `out/backup --from FOLDER --to NEW_FOLDER` backs up a running server.
