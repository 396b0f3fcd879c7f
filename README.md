# Giant Pumpkin Seed Exchange

This is a web app where giant pumpkin growers share spare seeds. Before you cross two plants, it helps to know how closely they're related. So growers record each pumpkin with its two parents, and when you pick one that you hope to cross with, the exchange ranks every offer of seeds by the ancestors that the two share. You then ask for the seeds that you want, and their grower grants your request and mails them.

Each offer also has an inbreeding figure, which is the chance that a seed of the cross gets the same gene from both sides.

## Try it
You need Stet, and Node 22.15 or later. Start the server from this folder:

    stet run --watch

Once it's ready, open http://127.0.0.1:8081. It keeps its data in data/, and prints its emails in the terminal instead of sending them. In this example you play two growers, Ann and Bo.

1. **Join as Ann.** Press "Create an account". Enter the email `ann@example.com`, the name `Ann Alder` and the password `a-long-password`, and press "Join". Copy the code from the email in the terminal into "Code", and press "Join" again.
2. **Record a pumpkin.** Go to "My patch" and press "Record a pumpkin". Enter the weight `1200` and the year `2024`, and press "Save pumpkin". Growers know a pumpkin by its weight in pounds, its grower and its year, so this one is 1200 Alder 2024.
3. **Offer seeds from its offspring.** Record another, of `1500` pounds in `2025`. Before you save it, type `1200` in "Mother" and choose 1200 Alder 2024. Then press "Offer seeds", enter `10` in "Seeds offered in all", and press "Save offer".
4. **Offer some unrelated seeds.** Record one of `1800` pounds in `2025`, with no parents, and offer `10` of its seeds too.
5. **Join as Bo.** Choose "Sign out" from the menu under Ann's name. Join as `Bo Birch`, with `bo@example.com` and the same password. Record a pumpkin of `1300` pounds in `2025`, whose mother is also 1200 Alder 2024.
6. **Rank the offers.** Press "Cross with this". You see the ranking below, and the family trees of Bo's pumpkin and the first offer, with 1200 Alder 2024 marked in both.

   | Offer | Relation | Shared ancestors | Inbreeding |
   |-|-|-|-|
   | 1500 Alder 2025 | Half sibling | 1 | 6.3% |
   | 1800 Alder 2025 | No known link | 0 | 0.0% |

7. **Ask for seeds.** Press "Ask for seeds", and leave the number at 2. Enter the mailing address `2 Gourd Road`, and press "Send request".
8. **Grant the request.** Sign out, and sign in as Ann. Go to "Requests", press "Grant", and then "Grant it". Bo's row now says "Mail 2 seeds to" above his address, and "My patch" shows "8 of 10 seeds left".

NOTES.md has the rest of the rules, such as how to grant every request at once, or undo a false claim to a pumpkin.

## Limits
- Only three generations count. An offer that shares nothing within them reads "No known link", even if there's an older one on record. Unknown and older ancestors can only make the true inbreeding figure higher.
- A pumpkin can't be recorded twice under one name, but spelling and most accents count. So "Çelik" and "Celik", or "McMullen" and "MacMullen", are taken for two pumpkins, and their offspring won't show as related through them. Two records of one pumpkin are never merged, even if an earlier release saved both under one name.
- Who grew a pumpkin is on the word of whoever recorded it, or of the staff who handed it over.
- Staff are trusted, and admins can demote or disable each other. Nobody is emailed when a pumpkin changes hands, and an asker isn't told when a grower is disabled.
- Members' names needn't be unique, and can't be changed.
- Your plan, which lists the pumpkins whose seeds you mean to grow, holds up to 12.
- The first screen loads every offer, so it would need paging on the server to go far past 5,000.
- Pumpkins and lines of descent are unlimited, but very long lines slow a new release's first start. Its check for loops grows with the square of a line's length, and took 14 seconds for 16 lines of 1,250 generations.

## What's proved
Stet's prover shows that these hold for every input. The proofs trust Stet's store and its sign-in, and say nothing of a call that panics. All but the last are about the server, and not the page.

- **Pumpkins.** No pumpkin becomes its own ancestor, and the check for that never refuses good parents. Only a pumpkin's present grower can change its parents, or offer or grant its seeds. Only its grower or recorder can correct or delete it.
- **Changing hands.** A grower who isn't disabled never loses a pumpkin except by their own act. No change of hands alters a name or a family tree, and a pumpkin that loses its grower has no open offer or waiting request left.
- **Grants.** They never exceed the number offered, are never taken back, and never go to a disabled member. The check on a grant refuses none that fits the request and the seeds left, while the request waits and its asker is enabled. A request is answered only once, and only by the member who received it, except that a takeover declines it. Only its asker can make, withdraw or close it.
- **"Grant all".** It grants only waiting requests that were made to you and are in the list that the page sent, each in full, and counts them rightly. It leaves none of those waiting that you could still grant in full. If it passes one over for lack of seeds, any later one that gets them asked for fewer.
- **The ranking.** It has every offer that's taking requests, once each, in order of shared ancestors or of inbreeding. When two pumpkins are compared, each tree has exactly three generations, and the shared ancestors are just those in both trees, each counted once. The first screen has the same offers and counts.
- **Inbreeding.** A cross has one figure, whichever pumpkin is picked first and whichever screen it's sent to. That's never over 100%, and is 0 exactly when the two trees share no ancestor.
- **Privacy.** Only you can change your plan or your address. No query tells you about other people's plans, addresses or requests, apart from the requests made to you, the address for seeds that you have to mail, and how many of an offer's seeds have been granted. This leaves out the staff's list of people, the two queries that give your role, and how long a reply takes.
- **Emails.** A request queues an email to its grower, unless that member's previous request to them for those seeds was made in the last 24 hours and withdrawn. A member can't cause a second about the same seeds within a day without an answer in between.
- **Confirming.** The page never grants or declines a request, or marks its seeds as mailed, until it has asked a question and been told yes. That rests on Stet's experimental model of pages.

A few more rules aren't proved, but are checked on every change, which is refused if it breaks one. A parent has to be on record, and a new name has to be free. Nobody gets more seeds than they asked for, has two waiting requests for one offer, or leaves more than ten waiting or withdrawn. Only staff can disable a member or set someone else's name.

## What's only tested
- Everything that the page shows is only tested, including that a confirmation names what's then done.
- So are the values of the inbreeding figures, against a slow model and cases that were worked by hand.
- Most of the proofs say what never happens. That good requests, answers and changes of hands are accepted is tested against a plain model.
- Tests cover the order of the first screen, ties in the count of ancestors, the names of relations, and that "Grant all" takes the oldest first.
- They cover which names count as the same, what a picker suggests, which years are refused, and the sending of emails.
- They cover accounts and roles, and that the list of disabled members, which the proofs go by, follows their accounts.
- They check that no mutation gives away a plan, an address or a request, beyond that a refused delete shows that someone once asked for the seeds. They also check that only staff are sent email addresses.
- They try races, screens that are out of date, lost replies, crashes, restarts, and data that earlier releases saved. Each race is run about 200 times, which isn't every order.
- On the built server, the ranking and the first screen each have to answer within a second with 5,000 offers, and "Grant all" has to grant 2,000 requests.

## Working on it
The server is in src/, and the page is in site/. AGENTS.md says where to find each job and its tests. The tests need Chromium and Python 3.

    stet test                       # runs the tests, with a few inputs each
    stet test --thorough --scripts  # tries them all, and the built server too
    stet prove                      # proves the claims

The page uses the starter's look, and Stet's data_table and its pagination, combobox, dialog, menus, tabs, toasts, relative_time, avatar and icons. It leaves these:
- tree_view is an outline to fold and select from. A pedigree is read all at once, with a column for each generation.
- zoomable would shrink the names on a phone, where a tree is indented instead.
- panes would add a divider beside the ranking, whose rows have no use for more width.

## Putting it online
Anyone who can reach the server can join, unless share/joining.stet says otherwise. Stet's pages are experimental, and `stet doc KNOWN.pages` lists their known bugs.

For a hosting service, run `stet release --verify --target x86_64-linux-gnu` and then `stet deploy docker`, which adds a Dockerfile and out/backup. Ship everything in out/, and give it these settings. `stet doc DEPLOY BACKUPS` has the rest.
- HOST=0.0.0.0 serves other machines, and PORT is 8080 by default. HOSTS lists the names that people call it by, separated by commas, such as notes.example.com or a router's nas.lan or nas.fritz.box. The server refuses any other, apart from an address or a local name such as localhost.
- STET_BEHIND_PROXY=https says that a proxy in front of it handles TLS. With no proxy, as on a local network, set it to `none`. Passwords and cookies then travel unencrypted.
- DATA is the folder that it saves in, which has to be on a disk that lasts. After the first start, set DATA_THERE=1, so that it won't start empty if that disk is missing. Back it up with `out/backup --from FOLDER --to NEW_FOLDER`, and never with cp.
- ADMIN_EMAIL and ADMIN_PASSWORD add an admin. Use an address that's yours, since its mail can reset the password. If no admin can sign in, a new address adds another.
- SMTP is the mail relay's HOST:PORT, and SMTP_LOGIN is user:password@HOST if it needs a login. MAIL_FROM is the sender's address, and SITE_URL is where a mail's links lead. An email that can't be sent for three days is dropped.

Take a backup before you upgrade, since an older release may not start on newer data. One from before pumpkins could be sibbed won't start once there's a sibbed one. Nor will one from before they could be given up, once an offered pumpkin has been given up or taken over, or a request closed.
