# Notes

## Open questions
REVIEWS.md has the reviewers' questions, and what the owner has decided is at the end.

- **Does a chain of thousands of items have to be readable?** Stet's frame enlarges 1,000 times at most. So in a window 800 pixels wide, titles reach 12 pixels for a chain of up to about 2,700 items, which takes 27 people with full lists. A longer one would have to be folded into rows.

## Rules that always hold

### Who may see and do what
One server is one team, and nobody joins without an invitation.

| Who | Sees | Does |
|-|-|-|
| A visitor | The sign-in form | Signs in, or resets their password |
| A member | Everyone's items, waits, offers, time away and check-ins | Plans, rewords, finishes, drops and reopens their own items, says what those wait for, and checks in. Sets their own time away, offers their items, and answers offers |
| A lead | Also the diagram of the waits, the notes for the lead that rule 14 allows, and email addresses | Also says when items go stale, invites and disables members, and offers the items of someone who is away |
| An admin | The same as a lead | Also gives out roles, and disables leads and other admins |

Only an admin can make someone a lead or an admin.

### Items
1. Only I can finish my item. Not even a lead can do it for me.
2. Nobody can plan an item in my name, or reword or reopen one of mine, or take it over except by rule 19. Nobody can drop it unless my account is disabled, and then I'm left with no open item. Wherever such a drop is shown, it's put down to the disabling and not to me, even once I'm enabled again.
3. My item stays on my list, day after day, until it's finished, dropped or handed over. It's never erased, and its age never starts over.

### Waits
4. Nobody is left waiting for an item that's finished or dropped, even if they added the wait at the same moment. Such an item waits for nothing itself.
5. Only I can say that my item is waiting, and I can only add a wait for a colleague's item.
6. My wait stays until I take it off, or one of its two items is finished or dropped.
7. When what I was waiting for is finished or dropped, I'm told which.
8. What I'm waiting for is never reworded without my Today showing it. That gives the wording from when I began waiting, or last dismissed a rewording, whenever it differs from the present one. So does the news of its end. Only I can dismiss a rewording, which keeps the wait, and covers only the wording that my screen showed.

### Who is held up
9. An item holds up each colleague who has an item that waits for it, directly or down a chain.
10. A colleague who is held up along two chains is counted once.
11. Nobody counts as holding up themselves, even in a circle.
12. My list has the items that hold up the most colleagues first.

### Check-ins
13. Only I can write my check-in.
14. My note for the lead is seen only by me, and by those who have been a lead or an admin without a break since its text last changed. Only being made a member is a break. Nobody else can tell that there is one.

### Accounts
15. Disabling or demoting someone withdraws their unaccepted invitations, and nothing restores those. An invitation belongs to whoever sent it last.
16. No change gives someone a name that another account has, even an invited or disabled one. Case, spaces at the ends and repeated spaces are ignored.

### Limits
17. No change takes me past 100 open items, or past 200 waits across my own items. Colleagues' waits for me don't count. If my saved data is already over a limit, it still loads, and I can do anything but add to that count. Accepting an item adds it and its own waits.

### Time away and handovers
18. Only I can set, change or clear my one period away. Its days are by my own calendar, and the last can't be past, or before the first.
19. My item changes hands only when a colleague accepts a standing offer, made by me, or by a lead or an admin while I'm away. Nobody is given an item without accepting it, in the wording that it has.
20. An item always has exactly one owner, whatever happens at the same moment. Until it's accepted, it's wholly mine.
21. An open item has one offer at most, to a colleague who has joined and isn't disabled. A new one replaces it, and only its maker or the item's owner can withdraw it.
22. An offer ends when the item ends, or the owner or the colleague is disabled. An offer of someone else's item also ends when they're back. Nothing restores an offer.
23. An answer to an offer is always to the wording that the colleague saw, so accepting and declining are both refused if the item now has another. The owner and the offer's maker are each shown the answer, until they dismiss it.
24. A handover loses no wait, and never starts an item's age over. The item keeps its waits in both directions, with their dates and earlier wordings, and its undismissed news.
25. Waits that come to join two of one person's items stay. They can be in a deadlock, but are never marked as in a circle of people.
26. Everyone but the new owner who waits directly for an item is shown who had it and who has it now, until they dismiss that.
27. The Journal keeps the planning under whoever planned it, and shows each handover under both people, on each one's own date.

### Edited check-ins
28. If what I'm reading in a check-in has changed since it was posted, I'm shown that, with the time of the latest such edit. Changing it back, filling it in and clearing it all count. Edits from before they were recorded don't.
29. A check-in that was never changed is never shown as edited. A save that changes nothing, or that's cancelled or refused, isn't an edit.
30. An edit of just the note for the lead is only shown to those who can read that note. Clearing it isn't shown to a lead who couldn't read what was cleared.
31. An edit never changes when I checked in, or for which day.

### Demotions
32. Nobody is demoted unless an admin was asked, and agreed, while seeing the role that they really had.
33. Inviting someone again with a lower role than they have is refused, and sends and changes nothing.
34. A change of role is refused if they no longer have the role that my screen showed when I chose it, even if they now have the one that I chose.

## Other things that a user would notice
- Each person's day follows their own time zone, and so does the age of their items. The zone is taken from the first device that they use, and after that only changes in Settings.
- An age is shown in calendar days, though only working days make an item stale.
- Among items that hold up equally many colleagues, the oldest comes first.
- An item that's still waiting for something can be finished anyway.
- Finishing or dropping an item asks first if the screen shows that it's part of a wait.
- Each wait has its own earlier wording. Waiting again starts afresh, but adding a wait that's already there dismisses nothing. A wait from before wordings were recorded shows the rewordings since that began.
- Today and Team look back to the start of each person's previous working day, so Monday shows Friday. The page offers Reopen for that long, and the Journal has the rest.
- The Journal shows an item as it's worded now. One that has been reopened no longer shows as finished or dropped.
- A colleague who is held up is shown with their shortest chain to each item that holds them up.
- The diagram has every item that's stale or part of a wait, and marks every wait that's in a circle. The list above it has the deadlocks, and then the smallest circles folded into one line. Those are enough to cover every marked wait, and aren't every possible circle. A circle that shares a wait with a deadlock says so.
- On a phone, the diagram opens at full size, on the item that holds up the most.
- On a laptop it opens whole, in a frame that's tall enough for a box that can be read. If "Zoom in" or a double click would leave no whole box in the frame, with its arrows, the view moves to the nearest.
- A chain says how long it has been whole, as in "Directly, for 2 days".
- "People waiting" leaves out someone who only waits for their own items.
- Members see which items are stale or in a deadlock too.
- Time away is set on Today, which then lists the items that hold colleagues up, ready to offer. A lead offers the items of someone who is away from Team.
- Team shows a period away in advance. During it, "Away through 12 March" shows on their card on Team, on the diagram, and when choosing a wait or whom to offer to. After an item's wording in a wait or a chain, it's "Ann is away through 12 March". The year is added if it isn't this one.
- Someone is back as soon as their period doesn't cover their today, even if that's because they changed it or their zone. Extending it isn't coming back.
- Of someone who hasn't checked in, Team says "Off hours" before 7 AM and at weekends, where they are, and otherwise "Not yet". It says neither while they're away.
- Someone has opened the app once they have a time zone. Until then, their hours are UTC's.
- An offer to me names those whom its item holds up, and doesn't also count them.
- An answer gives the wording that was answered. An offer that's withdrawn, replaced or ended has no answer. If it's made again in the same wording, an answer from a screen that's behind goes to the new one.
- Each handover is its own piece of news for a waiter, and outlasts the wait.
- If an item that has ever changed hands is reopened, the news says who has it, and not who reopened it.
- There's one check-in a day, whose notes may be blank. It can be edited until its author's midnight.
- An edited check-in says "Edited 5 minutes ago" under its notes, on Today, on Team and in the Journal. No earlier wording is shown. A change of spacing alone is an edit too.
- In a check-in, "Edit" puts the focus in "For the team". "Check in", "Save" and "Cancel" put it on "Edit", unless the person has gone to another field meanwhile.
- Someone who is invited as a lead or an admin is one from the invitation, and not from when they accept it.
- A note for the lead from before promotions were recorded is read by those who were leads or admins when that began, until they're made members.
- A check-in keeps its date when its author changes zone, so after a move west it may count as tomorrow's, and yesterday's may be open to edits again. Team shows the one that they wrote last.
- Someone who is disabled leaves the Team screen, and stays in the Journal. Enabling them doesn't reopen their items. A drop from before causes were recorded is shown as its owner's.
- Making an admin a lead is a demotion too. People asks before any demotion, and before disabling, and says that invitations will be withdrawn.
- The refusal of an invitation with a lower role uses the name that's in the list, and not the one that was typed. A lead, who can't invite a lead or an admin at all, isn't told to choose that role.
- An invitation from before senders were recorded belongs to nobody, until it's sent again.
- People who already shared a name before that was refused can keep it, and change its case or spacing.
- An admin who is added at start-up is called "Admin", or else the first of "Admin 2", "Admin 3" and so on that's free.
- A name or a title that's written from right to left keeps its own place in a line, and the rest of the line keeps its English order. Its first letter decides which way its own words run. In a refusal, a question or a list of names, it has invisible marks around it, which are copied with the text.
- An item has up to 200 characters, a note up to 2,000, and a name up to 100. Items can go stale after 1 to 30 working days.

### Decided by the owner
The brief left these open.

- **Should a new lead see earlier notes for the lead?** No (rule 14).
- **Should a leaver's invitations end with their account?** Yes, and with a demotion too (rule 15).
- **Should disabling someone be undoable?** No. Enabling them reopens nothing, and the screens say why their items were dropped (rule 2).
- **Should a waiter be told of a rewording?** Yes (rule 8).
- **Should names be unique?** Yes (rule 16), though look-alike letters needn't be caught.
- **Should there be a limit on open items and waits?** Yes (rule 17).
- **Is a circle made of people or of items?** Ann may wait for one of Bo's items while Bo waits for a different one of Ann's. The brief says "circles of people", so that's marked as a circle. If the items themselves wait for each other, so that none can go first, the circle is also marked as a deadlock.
- **Does a chain pass through a person, or only through an item?** Only through an item. If Bo's report waits for Ann, and Cy waits for Bo's slides, then Ann isn't holding up Cy.
- **When is an item stale?** Once it has been carried over for three working days, which are Monday to Friday for everyone. A lead can change the number.
- **Should reopening an item bring its waits back?** It doesn't, since finishing cleared them. Those who were waiting are told that it's open again, and can wait again with one press, but only if they haven't yet dismissed the news of its end.
- **What happens to the items of someone who leaves?** Nobody else may finish them, so they're dropped when the account is disabled, and whoever was waiting is told.
- **Who is expected to check in?** Everyone who hasn't left, even in their off hours. But Team's "3 of 5 checked in" leaves out whoever is away or has never opened the app, unless they've checked in today.
- **May an unsent note for the lead be stored on the device?** It isn't, in case the device is shared, so a reload loses it with no warning.
- **Should a lead's offer of someone else's item end if that lead is demoted or disabled?** No, it stands. The owner can withdraw it, and another lead can replace it.
- **Whose calendar ages an item that has changed hands?** Its new owner's, from the date that it was planned on. So a handover across zones can move its age by a day, as a change of zone does.
- **Who is shown an edit of just the note for the lead?** Only those who can read that note (rule 30). So two people can see different times on one check-in.
