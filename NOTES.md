# Notes

## Open questions
There are none. README.md lists the known limits.

## Rules that always hold

### Who may see and do what
One server is one team, and nobody joins without an invitation.

| Who | Sees | Does |
|-|-|-|
| A visitor | The sign-in form | Signs in, or resets their password |
| A member | Everyone's items, waits, offers, time away and check-ins | Plans, rewords, finishes, drops and reopens their own items, says what those wait for, and checks in. Sets their own time away, offers their items, and answers offers |
| A lead | Also the diagram of the waits, the notes for the lead that rule 23 allows, and email addresses | Also says when items go stale, invites and disables members, and offers the items of someone who is away |
| An admin | The same as a lead | Also gives out roles, and disables leads and other admins |

### People
1. No change gives someone a name that another account has, even an invited or disabled one. Spaces at the ends and repeated spaces are ignored, and so is case, within README.md's known limits.
2. Only an admin can make someone a lead or an admin.
3. Nobody is demoted unless an admin was asked, and agreed, while seeing the role that they really had. So any change of role is refused if the screen showed another, even if they now have the one that was chosen. Inviting someone again with a lower role is refused too, and sends and changes nothing.
4. Disabling or demoting someone withdraws their unaccepted invitations, and nothing restores those. An invitation belongs to whoever sent it last.

### Items
5. Only I can plan, reword, finish or reopen my item. Not even a lead can do it for me.
6. Nobody else can drop it unless my account is disabled, which drops all my open items. Wherever such a drop is shown, it's put down to the disabling and not to me. Enabling me again doesn't change that, and reopens nothing.
7. My item stays on my list, day after day, until it's finished, dropped or handed over. It's never erased, and its age never starts over.

### Waits
8. Only I can say that my item is waiting, and I can only add a wait for a colleague's item.
9. My wait stays until I take it off, or one of its two items is finished or dropped. Nothing waits for such an item, even if the wait was added at the same moment, and it waits for nothing itself.
10. When what I was waiting for is finished or dropped, I'm told which.
11. What I'm waiting for is never reworded without my Today showing it. That gives the wording from when I began waiting, or last dismissed a rewording, whenever it differs from the present one. So does the news of its end. Only I can dismiss a rewording, which keeps the wait, and covers only the wording that my screen showed.
12. An item holds up each colleague who has an item that waits for it, directly or down a chain of items. Each is counted once, and its owner never is, even in a circle. My list has the items that hold up the most first.

### Time away and offers
13. Only I can set, change or clear my one period away. Its days are by my own calendar, and the last can't be past, or before the first.
14. My item is offered by me, or by a lead or an admin while I'm away. An open item has one offer at most, to a colleague who has joined and isn't disabled. A new one replaces it, and only its maker or the item's owner can withdraw it.
15. An offer ends when the item ends, or the owner or the colleague is disabled. An offer of someone else's item also ends when they're back, but not when its maker is demoted or disabled. Nothing restores an offer.
16. An answer is always to the wording that the colleague saw, so accepting and declining are both refused if the item now has another. The owner and the offer's maker are each shown the answer, in that wording, until they dismiss it.

### Handovers
17. An item always has exactly one owner, whatever happens at the same moment. It's wholly mine until a colleague accepts a standing offer of it, and it changes hands in no other way.
18. A handover loses no wait. The item keeps its waits in both directions, with their dates and earlier wordings, and its undismissed news. Waits that come to join two of one person's items stay. They can be in a deadlock, but are never marked as in a circle of people.
19. Everyone but the new owner who waits directly for an item is shown who had it and who has it now, until they dismiss that.
20. The Journal keeps the planning under whoever planned it, and shows each handover under both people, on each one's own date.

### Limits
21. No change takes me past 100 open items, or past 200 waits across my own items. Accepting an item adds it and its own waits, and colleagues' waits for me don't count. If my saved data is already over a limit, it still loads, and I can do anything but add to that count.

### Check-ins
22. Only I can write my check-in. An edit never changes when I checked in, or for which day.
23. My note for the lead is seen only by me, and by those who have been a lead or an admin without a break since its text last changed. Only being made a member is a break. Nobody else can tell that there is one.
24. A check-in is shown as edited just if what I can read of it has changed since it was posted, with the time of the latest such edit. So an edit of just the note for the lead is only shown to its readers, and clearing it isn't shown to a lead who couldn't read what was cleared. Changing a note back, filling it in, clearing it and changing its spacing all count. A save that changes nothing, or that's cancelled or refused, doesn't.

## Other things that a user would notice

### Days and ages
- Each person's day follows their own time zone. The zone is taken from the first device that they use, and after that only changes in Settings. Until then, their hours are UTC's.
- An item's age is in calendar days, by its present owner's calendar. So a change of zone, or a handover across zones, can move it by a day.
- An item is stale once it has been carried over for three working days, which are Monday to Friday for everyone. A lead can choose from 1 to 30.
- Today and Team look back to the start of each person's previous working day, so Monday shows Friday. The page offers Reopen for that long, and the Journal has the rest.

### Items and waits
- An item has up to 200 characters, a note up to 2,000, and a name up to 100.
- An item that's still waiting for something can be finished anyway.
- Finishing or dropping an item asks first if the screen shows that it's part of a wait.
- Reopening an item doesn't bring its waits back. Those who haven't yet dismissed the news of its end are told that it's open again, and can wait again with one press. If it has ever changed hands, the news says who has it, and not who reopened it.
- The Journal no longer shows a reopened item as finished or dropped.
- Each wait has its own earlier wording. Waiting again starts afresh, but adding a wait that's already there dismisses nothing.
- A chain passes through items, and not through people. If Bo's report waits for Ann, and Cy waits for Bo's slides, then Ann isn't holding up Cy.
- A chain says how long it has been whole, as in "Directly, for 2 days".
- Members see which items are stale or in a deadlock too.

### The lead's diagram
- A circle is made of people: Ann may wait for one of Bo's items while Bo waits for a different one of Ann's. If the items themselves wait for each other, so that none can go first, it's a deadlock.
- The diagram has every item that's stale or part of a wait. The list above it has the deadlocks, and then the smallest circles folded into one line. Those are enough to cover every marked wait, and aren't every possible circle. A circle that shares a wait with a deadlock says so.
- On a phone, the diagram opens at full size, on the item that holds up the most.
- On a laptop it opens whole, in a frame that's tall enough for a box that can be read. If "Zoom in" or a double click would leave no whole box in the frame, with its arrows, the view moves to the nearest.
- "People waiting" leaves out someone who only waits for their own items.

### Time away, offers and handovers
- Once time away is set, Today lists the items that hold colleagues up, ready to offer.
- Team shows a period away in advance. During it, "Away through 12 March" shows on their card on Team, on the diagram, and when choosing a wait or whom to offer to. After an item's wording in a wait or a chain, it's "Ann is away through 12 March". The year is added if it isn't this one.
- Someone is back as soon as their period doesn't cover their today, even if that's because they changed it or their zone. Extending it isn't coming back.
- An offer to me names those whom its item holds up, and doesn't also count them.
- An offer that's withdrawn, replaced or ended has no answer. If it's made again in the same wording, an answer from a screen that's behind goes to the new one.
- Each handover is its own piece of news for a waiter, and outlasts the wait.

### Check-ins
- There's one check-in a day, whose notes may be blank. It can be edited until its author's midnight.
- A check-in keeps its date when its author changes zone, so after a move west it may count as tomorrow's. Team shows the one that they posted last.
- An edited check-in says "Edited 5 minutes ago" under its notes, and no earlier wording is shown.
- "Edit" puts the focus in "For the team". "Check in", "Save" and "Cancel" put it on "Edit", unless the person has gone to another field meanwhile.
- Of someone who hasn't checked in, Team says "Off hours" before 7 AM and at weekends, where they are, and otherwise "Not yet". It says neither while they're away.
- Team's "3 of 5 checked in" leaves out whoever is away, or has no time zone because they've never opened the app, unless they've checked in today.
- An unsent note for the lead is never stored on the device, in case that's shared.

### People
- Someone who is invited as a lead or an admin is one from the invitation, and not from when they accept it.
- Someone who is disabled leaves the Team screen, and stays in the Journal.
- Making an admin a lead is a demotion too. People asks before any demotion, and before disabling, and says that invitations will be withdrawn.
- The refusal of an invitation with a lower role uses the name that's in the list, and not the one that was typed. Only an admin is told to choose the higher role, since a lead can't.
- An admin who is added at start-up is called "Admin", or else the first of "Admin 2", "Admin 3" and so on that's free.
- A name or a title that's written from right to left keeps its own place in a line, and the rest of the line keeps its English order. Its first letter decides which way its own words run. In a refusal, a question or a list of names, it has invisible marks around it, which are copied with the text.

### Data that an earlier release saved
- A wait from before wordings were recorded shows the rewordings since that began.
- A drop from before causes were recorded is shown as its owner's.
- An edit of a check-in from before edits were recorded isn't shown as one.
- A note for the lead from before promotions were recorded is read by those who were leads or admins when that began, until they're made members.
- An invitation from before senders were recorded belongs to nobody, until it's sent again.
- People who already shared a name before that was refused can keep it, and change its case or spacing.
