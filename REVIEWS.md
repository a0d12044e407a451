# Reviews

## 8 January 2027, at 0b2aa47
Three bugs, of which the second and third are small. I found no lost data, no panic, no wrong count or mark of a circle, and no way to read someone else's note for the lead.

### Bugs
**1. A colleague declines an offer that they've never seen.**
- *Input:* Ann offers "Rewrite the API" to Cy, whose Today shows it, and then loses its connection. Ann withdraws the offer, rewords the item to "Review the API", and offers that to Cy. Cy's screen still has the first. He presses Decline, and the connection comes back.
- *Right answer:* The second offer stands, and Ann gets no answer. NOTES.md says that "an answer gives the wording that was answered", and that an offer that's withdrawn or replaced has none. Accepting in another wording is refused.
- *What it did:* It ended the second offer, and told Ann "Cy declined “Review the API”". That wording was never sent to Cy's tab, and he was told nothing. A plain rewording while his Decline is on its way does the same.

**2. A Turkish name can be taken by changing its case.**
- *Input:* With "Ayşe Yılmaz" on the team, Cy saves "AYŞE YILMAZ" in Settings.
- *Right answer:* It's refused. Rule 16 ignores case, and README.md says "whatever its case". This is the same name in capitals, with no look-alike letter.
- *What it did:* It saved it, and Team showed both. Invitations likewise took both "İpek" and "ipek", and both "Işık" and "IŞIK".

**3. Around New Year, time away has its year on the wrong dates.**
- *Input:* Ann and her device are in Tokyo, where it's 7 AM on 1 January 2028. She is away from 31 December 2027 through 4 January 2028.
- *Right answer:* "Away from 31 December 2027 through 4 January". NOTES.md says that the year is added if it isn't this one, and that each person's day follows their own zone.
- *What it did:* Under "Saturday, January 1, 2028", Today said "Away from 31 December through 4 January 2028".

### For the owner to decide
I saw each of these. The notes allow them, but each could hurt someone.
1. **Should a member be told who will read their note for the lead?** No screen of theirs says who the leads are. A lead who was disabled when Ann wrote it read it once he was enabled. So did one who had only been invited.
2. **Should a new owner's rewording change someone else's Journal?** Ann plans "API" on Monday, and Cy takes it over and rewords it. Monday's Journal then says that Ann planned "Do nothing all week".
3. **After a move west, should Today edit the check-in that Team shows?** Ann checks in on Monday and on Tuesday in Tokyo, and moves to Los Angeles, where it's Monday. Today only lets her edit Monday's, and she changes it to "Deploy is off". Team goes on showing Tuesday's, with no mark, and nothing tells her so.
4. **Should a former waiter always hear that an item is open again?** Bo dismisses "Ann finished API", and she reopens it. He's told nothing, and the Journal no longer shows that it was ever finished. If his screen is behind, dismissing the finish also dismisses a reopening that he never saw.
5. **Should a wait begin with the wording that was picked?** Bo picks "API", and Ann rewords it to "Lunch" while that's on its way. He is then waiting for "Lunch", with no rewording shown.
6. **Should invisible characters count in a name?** Cy renamed himself "Ann" with a zero-width space, and checked in with "I quit". Team had two cards for "Ann". You've said that look-alike letters needn't be caught.
7. **Should a reload warn of an unsent note for the lead?** It's lost, as you decided. If there's a note for the team too, the page quotes just that one, as if it were all that was typed.
8. **Should setting the server's clock back restore a lead's offer?** Five minutes back over Ann's last midnight away did, and Cy could accept it.
9. **Are the limits low enough for a large team?** With 40 people who each have 100 items and 200 random waits, Team's reply took 5 s, and Waits took 36 s to appear. With 10 such people, or 40 with 10 items and 20 waits each, every screen opened in about 2 s or less.

### What I tried
- **On the built server:** 6,000 random actions by six people, eight at once, with moves between zones, disabling and kills. Counts, deadlocks and circles matched a model of my own throughout. Also strangers, invitations across ranks, odd names and zones, and ADMIN_EMAIL set to a member's address. It refuses to start on a log that's cut short, or on data that another server is using.
- **In Chromium:** double clicks, markup and odd spacing in a note, Back after a demotion, what the device stores, the longest name and title on a phone, and random steps. An edit of just the note for the lead sent nothing to a colleague's open tab, and a long one didn't slow their replies.
- **In scenes:** tabs and editors left open over midnight, two devices, screens that are behind, a newcomer's zone, odd dates in the Journal's address, and the gaps that README.md and NOTES.md name.
- **The proofs,** with five slips in a copy, all of which `stet prove --thorough` passed. Three gave the wrong name on an offer, in the news and on Team's cards. One let a past day's check-in be edited. One had clearing time away take off one of the person's own waits. I didn't run the tests on that copy.
