# Reviews
The bugs below have since been fixed, and the owner has settled every question. NOTES.md has the answers.

## 2027-01-08, of commit 62abe4f

### Bugs
1. **"Grant all" can't be confirmed once fewer than two requests are waiting.**
   - Input: Ann offers 20 seeds. Bo asks for 3 and Cy for 5. Ann presses "Grant all", and Cy withdraws while her confirmation is open.
   - Right answer: she confirms, Bo is granted 3, and she's told that 1 request and 3 seeds were granted. NOTES.md and the ticket say that a withdrawn request is passed over, and doesn't stop the others.
   - What happened: the confirmation closed by itself within a second, with the notice "This page changed before you could answer “Grant all 2 waiting requests?”". The button was gone and Bo's request was still waiting. It's the same if she answers all but one from elsewhere.
   - The end of the ticket's case 5 fails too. Ann opens the confirmation in two tabs and confirms in one. The other should let her confirm, and say that none were granted. Instead it closes with that notice, at once if it's in sight, or else when she returns to it.
   - Nothing is lost or wrongly granted. Both were seen in Chromium on the built server, and both show in a scene that has `wait(15s)` before confirming.
2. **A pumpkin can be recorded twice under names that differ only in case, if it has a dotless ı.** This is rare.
   - Input: Ann records the non-member's "1500 Yıldız 2015", and Bo records "1500 YILDIZ 2015". Each records a pumpkin with theirs as its mother, and Bo ranks Ann's offer against his.
   - Right answer: Bo's record is refused as a duplicate, since NOTES.md makes names that differ only in case the same name. "Weiß" and "WEISS" are refused that way.
   - What happened: both were saved, and the half siblings were ranked as unrelated, with 0 shared ancestors and 0% inbreeding.

### For the owner to decide
- **Should a near match of a name bring a warning?** "McMullen" and "Mc Mullen", or "O'Brien" and "O′Brien" (with a prime), are saved as two pumpkins without one. Their offspring then rank as unrelated, and records are never merged.
- **Should an email outlast a long outage?** NOTES.md says that a delayed one is still sent. With the relay down for 48 hours it was, but after 80 hours it wasn't. Stet's queue gives up after three days.
- **Should a grower be emailed about a request that follows an answered one?** Ann declined Bo's request for 5, and he asked for 2 that day. She got no email about it, as NOTES.md says, so it waits until she next visits.
- **Should the strip on a phone show the offer that a link chose?** A link from the first screen to the seventh offer compares that one, under a strip that's at its first. So does a reload or Back. The ticket asked only about a change of order or page.
- **The open question in NOTES.md stands.** With 7 seeds left and requests for 5, 4 and 2, "Grant all" granted the 5 and the 2, so the older request for 4 got nothing.

### Tried, with nothing wrong
- On the built server: 2,400 crosses and 606 pumpkins' own figures in 40 random inbred families, against a new model of NOTES.md in exact fractions. Also odd names in records, searches and emails, and page numbers far out of range.
- Sixteen "Grant all" calls at once, the same call from a stranger, an admin and a visitor, and one idempotency key from two members. A kill with mail still queued, a full mailbox among good ones, and disabling someone who was only invited.
- In Chromium: the ticket's case 3 and the first half of case 5, double clicks, Back during the confirmation, and a restart during the call. Also the strip on a phone, sorting and paging the first screen, odd weights, and correcting a sibbed pumpkin.
- At size, in Chromium: 2,001 waiting requests opened in 5 seconds and were granted in 11, and every email came. The first screen opened in under 2 seconds with 5,000 offers.

## 2027-01-08, a second review, of commit 0a7315d
This looked where the first didn't, on the built server and in Chromium. The code hasn't changed since, so the two bugs above stand.

### Bugs
None found.

### For the owner to decide
The first four try gaps that NOTES.md or README.md names.
- **Should a parent's keeper be able to rename it as a different pumpkin?** Bo recorded the non-member's "2009 Wallace 2012", and Ann and Cy named it as a mother. Bo changed it to "5 Rubbish 2026", which Ann's pumpkin from 2021 then had as its mother. Cy recorded "2009 Wallace 2012" afresh, and its offspring ranked as unrelated to Ann's. Staff can't correct it without disabling Bo.
- **Should a non-member's unknown parents be open to filling in?** Bo recorded "1725 Harp 2009" with none, and Cy named it as a mother. Bo then couldn't add its mother, and Cy couldn't record it again. Its ancestors stay out of every count and figure, unless staff hand it to a member, who then shows as its grower. One hasty record of a well-known pumpkin does that to everyone.
- **Should one member of staff be able to take a pumpkin for themselves, with no word to its grower?** One disabled Ann, took over her pumpkin, enabled her, handed it to themselves and erased its parents. Every step was accepted, and Ann got no email.
- **Should a line of descent have a limit?** One member's script recorded 15,000 generations, all from one year, in two and a half minutes. A release with an added invariant then took 50 seconds to start. A plain restart took 0.1.
- **Should "Mark as mailed" ask first, or be undoable?** On a phone, two taps half a second apart marked Bo's seeds and then Cy's, whose row had moved under the finger. That hides Cy's address and emails that the seeds are in the mail. "Grant" does the same. Quicker double taps act once.
- **Should members' names be unique, or open to correction?** A stranger joined as a second "ann", and a request shows only the name. No member can change theirs, so a typing mistake stays, and the first admin is always "Admin".
- **Should an asker be told that the grower has left?** With Ann disabled, Bo's request to her still read just "Waiting".
- **Should the first screen keep its place?** Bo sorted and searched 60 offers, went to page 2 and opened one. Back gave him page 1, in the opening order, with no search. The ranking and the list of pumpkins keep theirs in the address.
- **Is "No known link" the right label past three generations?** The ranking gave it to the chosen pumpkin's great-great-grandparent, in a line that was all on record. The comparison does say "within three generations".

### Tried, with nothing wrong
- Forms: a reload, Back or a closed tab with a half-filled record, whose text is quoted back. Parents that were typed but not picked, or renamed meanwhile. A pumpkin or an offer that's changed elsewhere during an edit, a handover after a rename, and weights in a German browser.
- A slow or lost network while asking from the ranking, choosing an offer, searching and picking a parent. Numbers typed in other rows during a grant, and taps on a row that someone else's change has just moved.
- Accounts: a session that ends behind a dialog, followed by the same member or another signing in, and signing out with a second tab open. Joining with an invited or taken address, staff inviting an address that's held, and ADMIN_EMAIL naming a member, an invitee or a disabled admin.
- Searches with other apostrophes, dashes and accents, odd sorts and page sizes in the address, and an email's link while signed out. Long names fit a phone, though an unbroken run of 40 or 100 Ws makes four screens scroll sideways.
- Data: a second server on one folder, a linked folder, a missing one, and a log cut short. After a clean stop, a cut log is refused. After a kill, the server starts on what's left, and logs a warning.
- At size: a patch of 5,000 pumpkins opened in under 5 seconds, and a pumpkin with 5,000 offspring in under 3. Saves stayed under 10 ms with eight first screens following 5,000 offers.
