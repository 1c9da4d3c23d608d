# Cocoa Origin Views

A chocolate maker's supply tree. Staff record cocoa lots and the blends made from them, preview a blend as any buyer, and release it as a batch. Each farmer chooses which buyers may see the farm's name. A buyer opens a batch and sees the blends and farms behind it, with the unnamed farms pooled by country. NOTES.md has the rules.

    ADMIN_EMAIL=you@example.com ADMIN_PASSWORD=… stet run   # then open http://127.0.0.1:8080
    stet prove --thorough && stet test --thorough --scripts  # needs Node 22.15, Python 3 and Chromium

Sign in as that admin, add farms and buyers, and invite their people from each row. With no mail settings, `stet run` prints the invitations. Any admin can demote or disable another.

## What's proved
- **No lot supplies more than it weighs.** Every mutation keeps the grams that have left a lot equal to those of it that blends still hold, and what a blend has lost equal to what later ones took. That those stay within the lot's or the blend's weight is checked on every write.
- **Dividing a weight loses nothing.** The shares add up to what was asked for, each is less than a gram from its proportion, and none is more than there was. None is rounded up while one with a larger fraction is rounded down.
- **The page's sums agree with the batch's total:** by country, by farm or pool, and at each blend in the tree. Pooling doesn't change the total either. That the saved portions add up to that total in the first place is checked on every change and every view.
- **A buyer who opens a batch gets the same reply whatever an unapproving farm's name, region, story and lot labels are.** In the whole server, one function can read those, and it does so only for staff, that farm, or a buyer that the farm approves now. That the other queries ask it on behalf of the right person is only tested.
- **Only an account that signs in for a farm changes its approvals or its story.** Each change of an approval adds to the farm's record, whose rows are never edited or removed. An approved buyer's details don't change.
- **Only staff change farms, buyers, lots, blends and releases.** A recipe never changes, and nor does the farm of a lot that's in one.

The proofs trust Stet's store and sign-in. They can't stop someone from typing one farm's name into another's label or story, or a buyer from remembering what they saw while approved.

## What's only tested
- That each share of a blend is saved under the right lot and route, and that the right one wins a tie. Both are compared to the gram with a plain model, and with answers worked out by hand.
- That the order of a recipe changes no weight and no refusal, and that a blend's recorded shares stay as they are.
- That no route tells an outsider a farm's secrets or a blend's name, by playing a scene twice with different ones.
- That a preview is what the buyer gets, that a buyer opens only their own batches, and that approved farms do get named.
- Everything that's drawn: the diagram, the tables, the percentages and the forms.
- Accounts and roles, stale screens, races, lost replies, crashes and restarts.
- A factory of 2,000 lots and 500 blends, on the built server. Each list is sent whole, so one many times larger would need paging.

## Where things are
- src/state.stet has the tables and their rules, and src/access.stet says who may see what.
- src/ledger.stet moves cocoa into blends, src/tracing.stet makes a buyer's view, and src/secrecy.stet has the proofs about that.
- site/src/supply.stet adds a view up, and diagram_layout.stet and diagram.stet draw it. share/ has what both sides use.

The page uses Stet's look, data_table, tree_view, zoomable, combobox, dialog, menus, tabs, toasts and icons. Stet has no part for charts, so the diagram is SVG of its own.

## Putting it online
Stet's pages are experimental, and `stet doc KNOWN.pages` lists their known bugs.

For a hosting service, run `stet release --verify --target x86_64-linux-gnu` and then `stet deploy docker`, which adds a Dockerfile and out/backup. Ship everything in out/, and give it these settings. `stet doc DEPLOY BACKUPS` has the rest.
- HOST=0.0.0.0 serves other machines, and PORT is 8080 by default. HOSTS lists the names that people call it by, separated by commas, such as notes.example.com or a router's nas.lan or nas.fritz.box. The server refuses any other, apart from an address or a local name such as localhost.
- STET_BEHIND_PROXY=https says that a proxy in front of it handles TLS. With no proxy, as on a local network, set it to `none`. Passwords and cookies then travel unencrypted.
- DATA is the folder that it saves in, which has to be on a disk that lasts. After the first start, set DATA_THERE=1, so that it won't start empty if that disk is missing. Back it up with `out/backup --from FOLDER --to NEW_FOLDER`, and never with cp.
- ADMIN_EMAIL and ADMIN_PASSWORD add an admin. Use an address that's yours, since its mail can reset the password. If no admin can sign in, a new address adds another.
- SMTP is the mail relay's HOST:PORT, and SMTP_LOGIN is user:password@HOST if it needs a login. MAIL_FROM is the sender's address, and SITE_URL is where a mail's links lead.
