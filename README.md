# Giant Pumpkin Seed Exchange

Growers record their pumpkins and offer spare seeds. Each offer shows how many ancestors it shares with the pumpkins that you plan to grow, and how inbred each cross would be. Pick one to cross with, and the offers are ranked against it, with both family trees drawn. You ask for seeds, and their grower grants requests, one at a time or all at once, until they run out. A false claim to a pumpkin can be undone by whoever made it, or by staff once they've disabled them. NOTES.md has the rules.

"Inbreeding" is the chance that a seed of a cross gets the same gene from both sides. It counts only the links that the two family trees draw. Unknown and older ancestors can only make the true figure higher.

A pumpkin can't be recorded twice under one name. In the grower's name, case, spaces, apostrophes, hyphens and periods don't count, and i, I, ı and İ are one letter. Other accents and spelling still count. So "Çelik" and "Celik", or "McMullen" and "MacMullen", are taken for two pumpkins, and their offspring won't show as related through them. That's also true of twins that an earlier release saved.

    stet run --watch    # serves it at http://127.0.0.1:8081, and prints the mail, such as the code to join
    stet test           # add --scripts to try the built server too
    stet prove

Those need Node 22.15 or later, and the tests need Chromium and Python 3. Anyone can join, unless share/joining.stet says otherwise. Admins give roles, and can demote or disable each other.

src/ is the server, and site/ is the page. Start at src/state.stet for the data and its rules, src/access.stet for who may see what, src/kinship.stet for how pumpkins are related, and src/inbreeding.stet for the figure. After changing a saved type, run `stet accept`.

## What's proved
All but the last of these proofs are about the server, and not the page. They trust Stet's store and its sign-in, and say nothing of a call that panics. Where a rule says "disabled", it goes by the server's own list of disabled members. That this list follows their accounts is only tested.

For every mutation:
- No pumpkin becomes its own ancestor, however many generations back.
- Only a pumpkin's grower can correct or delete it, or for a non-member's pumpkin, its recorder.
- Only a pumpkin's present grower can change its parents, change it between selfed and sibbed, offer its seeds or grant them. Who grew it is on the word of whoever recorded it, or of the staff who handed it over. A parent can still be renamed by its own grower or recorder.
- A grower who isn't disabled never loses a pumpkin except by their own act. Only staff can take one over, and only from a disabled grower or recorder.
- No change of hands alters any pumpkin's name or parents, or whether it's selfed or sibbed. One that's given up or taken over is left with no open offer and no waiting request.
- Every offer belongs to a recorded pumpkin. It counts every seed that's granted, and those never exceed the number offered.
- A request is made, withdrawn and closed only by its asker, and goes to the pumpkin's grower. It's answered only once, and only by that member, except that a takeover declines it. Once it's closed it never changes.
- A grant is never taken back, and none is made to a disabled member.
- Only you can change your plan or your address.

Those would all hold if every call were refused, so two of the server's checks are proved to let good calls through. That the mutations act on those checks, and accept other good calls, is only tested.
- A grower's grant passes exactly when the request is waiting, its asker isn't disabled and asked for at least that many, and enough seeds are left.
- A pumpkin with a good name and year, whose parents are recorded and from no later year, is refused only if it really would be its own ancestor. It may also keep a parent that was already from a later year.

For each "Grant all" that succeeds:
- The only requests that it changes were made to you, were waiting, and are in the list that the page sent. Each gets just the number that it asked for. That the page sends the ones that were listed when you pressed is only tested.
- A listed request of yours stays waiting only if its asker is disabled, too few seeds are left for it, or you aren't the pumpkin's grower.
- If a listed request is passed over for lack of seeds, any later one that gets those seeds asked for fewer. Beyond that, granting the oldest first is only tested.
- It reports how many requests and seeds it granted, and how many of yours still wait.

For each request for seeds that's made:
- An email to the grower is queued, unless the member's latest request to them for those seeds in the last 24 hours was withdrawn.
- None is queued if the member asked them for those seeds in the last 24 hours, unless that request or a later one was answered. Sending what's queued is only tested.

For what the queries send, where an offer is open if it has seeds left, isn't paused or hidden by a change of hands, and its grower isn't disabled:
- The ranking has every open offer once, and no other, and its pages leave none out. It's in order of how many ancestors each shares with the chosen pumpkin, or of the unrounded inbreeding figure. Ties in the figure go to the offer with more places known, and then to the heavier. Breaking ties in the count, and finding the page of a linked offer, are only tested.
- A comparison has the trees of its two pumpkins. Each tree has the pumpkin and exactly three generations, with every ancestor in its place. The shared ancestors are just the pumpkins in both trees, and each counts once. A pumpkin that was recorded under two spellings is taken for two.
- The first screen has every open offer once too, though their order is only tested. Beside each are just the planned pumpkins that share an ancestor with it, with the counts that the ranking gives, and the highest of their figures.
- A cross has one figure, whichever pumpkin is picked first, in the ranking, in the comparison and on the first screen. A pumpkin's own figure is that of its parents' cross, unless it's selfed. It has none if either parent is unknown.
- A cross's figure is never over 100%, and is 0 exactly when the two trees share no ancestor. Beyond that, the value of any figure is only tested.
- You're sent just the requests that you've made or received, whoever has the pumpkin now. With one that you've granted, you get the address that its asker has saved, but not once it's mailed or closed, or while they're disabled.
- No query tells you anything else about other people's requests, plans or addresses, even by refusing, except how many of an offer's seeds have been granted. This leaves out the staff's list of people and the two queries that give your role. Nor does it cover mutations, emails or how long a reply takes.

The page never grants or declines a request, or marks its seeds as mailed, until it has asked a question and been told yes. That rests on Stet's experimental model of pages. That the question names just what's then done is only tested, and the server can't tell whether it was asked.

## What's checked on every change
- A parent is a recorded pumpkin and stays one, and no pumpkin is given a name that counts as another's.
- Nobody gets more seeds than they asked for, or has two waiting requests for one offer.
- Nobody can leave more than ten waiting or withdrawn requests for one offer.
- Only staff can set someone else's name, or mark a grower as disabled.

Each step in working out a figure is checked to leave no remainder, so the server never rounds one.

Rows that another release saved are checked at the start, for loops, missing pumpkins and wrong totals.

## What's only tested
- That no mutation gives away a plan, an address or a request, beyond that a refused delete shows that someone once asked for the seeds, and that no reply gives an email address to anyone but staff.
- Everything that the page shows, and that a list keeps its place. The proofs know a pumpkin by its id, so also the names and weights that are sent with it, and the tree on a pumpkin's own screen.
- The value of each inbreeding figure, against a slow model on generated families and against cases that were worked by hand. Also its rounding, and that a pumpkin with different parents is saved with no mark.
- The seeds left that are shown, which names count as the same, what a picker suggests, the names of relations, that a wrong year is refused, accounts and roles, and the emails, apart from when a grower's is queued.
- Which requests, answers and changes of hands are accepted, against a plain model.
- That "Grant all" succeeds, with 2,000 requests too. By hand, 5,000 took 0.2 seconds.
- That data from before a pumpkin could be given up, or sibbed, still opens. So does data with twins whose names now count as the same.
- Races, screens that are out of date, lost replies, crashes and restarts. Each race is run about 200 times, which isn't every order.
- That with 5,000 offers in inbred lines and a full plan, the server answers for the ranking and the first screen within a second each. They took about 0.1 and 0.35 seconds. The first screen loads every offer, so it would need paging on the server to go far past that.

## Limits
- A pumpkin is known by its weight in pounds, its grower and its year, as in 2145 McMullen 2015. Two records of one pumpkin are never merged.
- An offer that shares nothing within three generations reads "No known link", even if there's an older one on record.
- A plan holds up to 12 pumpkins.
- Members' names needn't be unique, and can't be changed.
- Staff are trusted. Nobody is emailed when a pumpkin changes hands, and an asker isn't told when a grower is disabled.

## Stet's page parts
The page uses the starter's look, data_table and its pagination, combobox, dialog, menus, tabs, toasts, relative_time, avatar and icons. It leaves these:
- tree_view is an outline to fold and select from. A pedigree is read all at once, with a column for each generation.
- zoomable would shrink the names on a phone, where a tree is indented instead.
- panes would add a divider beside the ranking, whose rows have no use for more width.

## Putting it online
Stet's pages are experimental, and `stet doc KNOWN.pages` lists their known bugs.

A release from before pumpkins could be sibbed won't start on data that has a sibbed one. Nor will a release from before they could be given up, once an offered one has been given up or taken over, or a request closed. So take a backup before you upgrade from either.

Pumpkins are unlimited, and very long lines of descent slow a new release's first start. Its check for loops grows with the square of a line's length: 16 lines of 1,250 generations took 14 seconds.

For a hosting service, run `stet release --verify --target x86_64-linux-gnu` and then `stet deploy docker`, which adds a Dockerfile and out/backup. Ship everything in out/, and give it these settings. `stet doc DEPLOY BACKUPS` has the rest.
- HOST=0.0.0.0 serves other machines, and PORT is 8080 by default. HOSTS lists the names that people call it by, separated by commas, such as notes.example.com or a router's nas.lan or nas.fritz.box. The server refuses any other, apart from an address or a local name such as localhost.
- STET_BEHIND_PROXY=https says that a proxy in front of it handles TLS. With no proxy, as on a local network, set it to `none`. Passwords and cookies then travel unencrypted.
- DATA is the folder that it saves in, which has to be on a disk that lasts. After the first start, set DATA_THERE=1, so that it won't start empty if that disk is missing. Back it up with `out/backup --from FOLDER --to NEW_FOLDER`, and never with cp.
- ADMIN_EMAIL and ADMIN_PASSWORD add an admin. Use an address that's yours, since its mail can reset the password. If no admin can sign in, a new address adds another.
- SMTP is the mail relay's HOST:PORT, and SMTP_LOGIN is user:password@HOST if it needs a login. MAIL_FROM is the sender's address, and SITE_URL is where a mail's links lead. An email that can't be sent for three days is dropped.
