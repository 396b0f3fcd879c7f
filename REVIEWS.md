# Reviews

## 2027-01-08, of commit 62abe4f

### Bugs
1. **"Grant all" can't be confirmed once fewer than two requests are waiting.**
   - Input: Ann offers 20 seeds. Bo asks for 3 and Cy for 5. Ann presses "Grant all", and Cy withdraws while her confirmation is open.
   - Right answer: she confirms, Bo is granted 3, and she's told that 1 request and 3 seeds were granted. NOTES.md and the ticket say that a withdrawn request is passed over, and doesn't stop the others.
   - What happened: the confirmation closed by itself within a second, with the notice "This page changed before you could answer “Grant all 2 waiting requests?”". The button was gone and Bo's request was still waiting. It's the same if she answers all but one from elsewhere.
   - The end of the ticket's case 5 fails too. Ann opens the confirmation in two tabs and confirms in one. The other should let her confirm, and say that none were granted. Instead it closes with that notice, at once if it's in sight, or else when she returns to it.
   - Nothing is lost or wrongly granted. Both were seen in Chromium on the built server, and both show in a scene that has `wait(15s)` before confirming.
2. **A pumpkin can be recorded twice under names that differ only in case, if it has a dotless ı.** This is rare.
   - Input: Ann records the non-member's "1500 Yıldız 2015", and Bo records "1500 YILDIZ 2015". Each records a pumpkin with theirs as its mother, and Bo ranks Ann's offer against his.
   - Right answer: Bo's record is refused as a duplicate, since NOTES.md makes names that differ only in case the same name. "Weiß" and "WEISS" are refused that way.
   - What happened: both were saved, and the half siblings were ranked as unrelated, with 0 shared ancestors and 0% inbreeding.

### For the owner to decide
- **Should a near match of a name bring a warning?** "McMullen" and "Mc Mullen", or "O'Brien" and "O′Brien" (with a prime), are saved as two pumpkins without one. Their offspring then rank as unrelated, and records are never merged.
- **Should an email outlast a long outage?** NOTES.md says that a delayed one is still sent. With the relay down for 48 hours it was, but after 80 hours it wasn't. Stet's queue gives up after three days.
- **Should a grower be emailed about a request that follows an answered one?** Ann declined Bo's request for 5, and he asked for 2 that day. She got no email about it, as NOTES.md says, so it waits until she next visits.
- **Should the strip on a phone show the offer that a link chose?** A link from the first screen to the seventh offer compares that one, under a strip that's at its first. So does a reload or Back. The ticket asked only about a change of order or page.
- **The open question in NOTES.md stands.** With 7 seeds left and requests for 5, 4 and 2, "Grant all" granted the 5 and the 2, so the older request for 4 got nothing.

### Tried, with nothing wrong
- On the built server: 2,400 crosses and 606 pumpkins' own figures in 40 random inbred families, against a new model of NOTES.md in exact fractions. Also odd names in records, searches and emails, and page numbers far out of range.
- Sixteen "Grant all" calls at once, the same call from a stranger, an admin and a visitor, and one idempotency key from two members. A kill with mail still queued, a full mailbox among good ones, and disabling someone who was only invited.
- In Chromium: the ticket's case 3 and the first half of case 5, double clicks, Back during the confirmation, and a restart during the call. Also the strip on a phone, sorting and paging the first screen, odd weights, and correcting a sibbed pumpkin.
- At size, in Chromium: 2,001 waiting requests opened in 5 seconds and were granted in 11, and every email came. The first screen opened in under 2 seconds with 5,000 offers.
