# Notes

## Open questions
None.

## Rules that always hold
1. No pumpkin is its own ancestor, however many generations back.
2. A shared ancestor counts once, however often it appears in either tree.
3. No pumpkin is given a name that counts as another's, since a duplicate would hide a shared ancestor. Two names count as one if they have the same weight and year, and the growers' names differ only in case, invisible characters, spaces, apostrophes (including the prime), hyphens, periods, or which of i, I, ı and İ they use. Twins, which an earlier release saved under one name, both stay and can be corrected. Each may keep its name or take a free one, but not another form of the one that they share.
4. Only a pumpkin's present grower can change its parents, which includes whether it was selfed or sibbed, or offer or grant its seeds. So a pumpkin that is another's parent can't be deleted.
5. The seeds granted never come to more than the number offered, and nobody is granted more than they asked for.
6. No request is granted twice, however often it's tried and from however many tabs, and a grant is never taken back.
7. Seeds are granted or marked as mailed only for requests that their grower confirmed. For "Grant all", those are the requests that were made to you, and that were listed when you pressed it.
8. Nobody records a pumpkin or asks for seeds as someone else.
9. A grower who isn't disabled never loses a pumpkin except by their own act, and no change of hands alters a family tree.
10. Only you can see or change your plan.
11. A request is seen only by the person who asked and the member who received it. Every member sees how many of an offer's seeds have been granted, but not to whom.
12. Only you can change your mailing address. Only the member who granted you seeds sees it, and not once they're mailed, you've closed the request, or you're disabled.
13. A cross has one inbreeding figure, whichever pumpkin is picked first and whichever screen shows it. A pumpkin recorded from that cross has the same figure, unless it's selfed. The figure is never over 100%, and is 0 exactly when the two trees share no ancestor.
14. A grower is emailed about each request, unless that member's previous request to them for those seeds was made in the last 24 hours, and was withdrawn. So a member can't send a grower a second email about the same seeds within a day, unless a request of theirs was answered in between.

## Other rules
Who may see and do what:
- A visitor can only join, sign in or reset a password.
- A member sees every pumpkin and offer, and its grower's name.
- Staff also see email addresses, invite and disable members, and change a pumpkin's hands as below. Admins also give roles. Neither has any other say over pumpkins or seeds.

Pumpkins:
- A pumpkin's name is shown as it was entered.
- A picker suggests up to twenty pumpkins: the one whose whole name was typed, in any form, and then the heaviest that have each typed word. Of twins, the one that's spelled as it was typed comes first.
- A pumpkin's keeper, who is its grower or else its recorder, may correct it, even once it's a parent. Other growers' trees then show its new name.
- Its keeper may delete it, unless it's a parent or anyone has asked for its seeds, whoever its grower was then.
- Any member may record a non-member's pumpkin. Its parents stay fixed, and nobody can offer its seeds, until it's handed to its grower.
- Either parent may be unknown, and both may be the same pumpkin. Only then is it marked as selfed (one plant) or sibbed (two plants from that pumpkin's seeds), so one that's saved with different parents loses its mark. It reads "× self" or "× sib", and a tree shows the mark wherever it draws those parents. The forms ask only then, with selfed chosen. One that was saved before there were marks is selfed.
- A pumpkin's year can't be in the future, and a year begins when the first time zone reaches it. It can't be given a parent from a later year. The same year is allowed, since seeds cross the equator. A parent's keeper may still move its year past its offspring's, which then keep it and can still be corrected.

Changing hands:
- Staff can hand a non-member's pumpkin to its grower, who has to be a member who can sign in.
- To undo a false claim, a grower can give up a pumpkin. Staff can take one over, but only while its grower or recorder is disabled, and enabling the account doesn't give it back. Each is done from its screen, after a confirmation.
- It then becomes a non-member's like any other, with whoever did that as its recorder. Its name, parents, offspring and places in plans stay.
- Its waiting requests are declined, with the usual email. Its offer is hidden and takes no requests until a new grower opens it, with terms of their own.
- Earlier grants stand, and count toward the number that the new grower offers. The member who made them can still mark them as mailed, and they count among that member's seeds given.

Offers and requests:
- A pumpkin has one offer, with a limit for each request. Its grower can pause it, which stops new requests but not answers.
- You can't ask for your own seeds, and can have one waiting request for each offer, which you can withdraw. Once you've withdrawn ten for one offer you can't ask for it again, even from a new grower, so that nobody can bury a grower in requests.
- A member has one mailing address. The one that they give with a new request replaces it, even for seeds that were granted earlier and haven't been mailed.
- A request reserves nothing. The grower may answer in any order, and grant fewer than were asked for. When the seeds run out, the offer leaves the lists, and its requests wait until the grower offers more or declines them.
- "Grant" and "Mark as mailed" each ask first, naming the asker, the number of seeds and the pumpkin. Confirming does just that, or is refused. Canceling changes nothing, and keeps a typed number. If the button goes meanwhile, as when its request is withdrawn, the question closes with a notice.
- An asker can close a granted request that isn't marked as mailed, after a confirmation. Both then see it as closed, with the number granted. It leaves the grower's to-do count, and can't be marked as mailed or reopened. The seeds stay granted, and nobody is emailed.
- The asker is emailed when a request is granted, mailed or declined. An email that's delayed is still sent, even if the request has moved on, and may come out of order.

"Grant all":
- It's beside "To answer" while two or more requests wait, whether or not they can be granted. Its confirmation stays until it's answered, however few requests are left.
- It makes an ordinary grant of each, oldest first, for the number that was asked. That includes paused offers. Numbers typed in the rows play no part, and confirming puts the suggested ones back.
- It passes over a request that has since been withdrawn or answered. One whose asker has left, or that asks for more than are left when its turn comes, stays waiting, whole. None of those stops the rest, so with 7 left and requests for 5, 4 and 2, the 5 and the 2 are granted.
- A message then says how many requests and seeds were granted, even if none, and how many of the grower's requests still wait, including any that came after the press.

While a member is disabled:
- They get no email.
- Their offers leave the lists and take no requests. Their pumpkins stay, unless staff take them over.
- A grower sees "This member has left" on their waiting and granted requests, and a grant is refused with those words. Those requests stay in the to-do count, can be declined or marked as mailed, and work as usual once the member is enabled.

Ranking and lists:
- A pumpkin counts in its own tree, since what gets crossed are plants grown from its seeds. A tree is the pumpkin, its parents, its grandparents and its great-grandparents, and whatever is in both trees is shared.
- The ranking opens with the most shared ancestors first, and one press reverses that. Among offers that share as many, the one whose shared ancestor is fewer generations away is the closer. After that, the heavier pumpkin comes first.
- One press orders it by inbreeding, highest first, and one more reverses that. Either way, ties go to the offer with more places known, and then to the heavier. Paging, reloading and links keep the order.
- On a narrow screen, the ranking is a strip that scrolls sideways. It goes back to its first offer when an order or a page is chosen, and stays where it is when an offer is.
- The first screen's offers open in order of the ancestors that they share with the plan, and then of weight, with no numbers in the headings. They can be sorted either way by their highest figure with the plan.
- The first screen and the list of pumpkins keep their search, order, page and page size after Back, a reload or a link. Their links in the menu start afresh.

Inbreeding:
- A cross is always between two plants.
- For two different pumpkins, take one that isn't an ancestor of the other, and average its two parents' crosses with the other.
- A pumpkin crossed with itself is 25%, plus half its own figure, plus an eighth of each parent's own figure.
- A pumpkin's own figure is that of its parents' cross. If it's selfed, it's instead 50% plus half its parent's own figure.
- An unknown parent's own figure is 0, and so is any cross with it.
- Throughout one cross, only the links that either of its two trees draws count. A pumpkin whose parents neither tree draws has unknown parents, and isn't selfed. Years and weights play no part.
- Figures are shown to one decimal place, with halves rounded up. Orders use the exact figure. Figures follow any correction of parents.
- Each row of the ranking has the figure, and how many of that offer's 14 places are known. The comparison has it above the trees, and says "at least" if either has an unknown place.
- On the first screen, each planned relative has its figure beside its count. Someone with no plan sees no figures there.
- A pumpkin's screen has its own figure, worked out from its parents' two trees, or "Not known" if either parent is unknown.
