# Reviews

## 8 January 2027, a second look, at de0180f
Four more bugs. The first two are on People, and the last two are only in how things are drawn. I found no panic, no lost item, wait or check-in, and no way to read someone else's note for the lead. The code hasn't changed since the review below, so its bugs and questions still stand.

### Bugs
**1. Sending a lead's invitation again makes them a member, without asking.**
- *Input:* An admin invites Sam as a lead, and Ann then writes a note for the lead. Sam has lost the mail, so the admin types his name and address into "Invite someone" again, and presses Invite. People has no other way to send it again. The admin doesn't touch "Their role", which starts at "member".
- *Right answer:* Sam stays a lead, or the admin is asked first. NOTES.md says that someone who is invited as a lead "is one from the invitation", and that "People asks before any demotion".
- *What it did:* It asked nothing, and said "The invitation is on its way." Sam joined as a member. Making him a lead again didn't undo it: that was a break under rule 14, so he couldn't read Ann's note.

**2. A promotion from a screen that's behind demotes an admin, and withdraws their invitations.**
- *Input:* An admin has People open, where Max is a member, and their connection stalls. Ada, another admin, makes Max an admin, and he invites Tia. The first admin chooses "Make lead" for Max, and the connection comes back.
- *Right answer:* It's refused, or they're asked first. NOTES.md says that making an admin a lead is a demotion, and that People asks before any, "and says that invitations will be withdrawn".
- *What it did:* It made Max a lead, with no question or message. Tia was gone from People, and her link said "This link has been used or has expired."

**3. On a laptop, zooming in on a long chain hides it.**
- *Input:* Three people have 12 items in one chain, each waiting for the one before, and there are no other waits. A lead opens Waits in a window that's 1,280 pixels wide, and presses "Zoom in" twice.
- *Right answer:* The lead can read a box, with its title and its owner. SPEC.md says that the lead sees a diagram of the waits, and the limits allow far longer chains.
- *What it did:* The titles opened in type of under 5 pixels. The frame stayed 75 pixels tall as the boxes grew to 121, so it showed their feet, with no title or arrow. Dragging brought the titles in, and pushed the owners out. With 20 items, three presses left the frame all but empty.

**4. A Hebrew name or title takes the number out of the time that follows it.**
- *Input:* Bo waits for Ann's "תיקון באג", which she finishes, and for her "Keys", which she hands to "דנה". He opens Today two minutes later.
- *Right answer:* Each line has the title or the name, and then "2 minutes ago". Both are allowed text.
- *What it did:* From left to right, Chromium drew `Ann finished “2 ”`, the title, and `minutes ago`. The handover read `passed from Ann to 2`, the name, and `minutes ago`.

### For the owner to decide
I saw each of these, and the notes don't rule them out.
1. **Should People say when an invitation can't be used?** It still says "Invited" after the mail relay has refused the address, which only the server's log tells. It's the same for an invitee who is disabled and enabled again. Their link is dead, and "Forgot your password?" sends them nothing.
2. **Should an earlier wording have to be one that the item had?** Di waits for Bo's item, and dismisses a rewording by a call of her own, giving "Fire Sam" as what she was shown. She hands her item to Cy. His Today says of Bo's item, "Reworded. It was “Fire Sam”." Bo had never reworded it. The page itself can't send this.
3. **Should an open tab cost this much?** This adds to question 9 below. With 40 people on Team and nobody changing anything, the server used 0.1 of a core if each had 10 items and 5 random waits, 0.9 with 10 and 20, and 7 cores with 25 and 50. Saves stayed quick, but at the largest size one took about 7 s to reach every tab.
4. **Should a note keep its indents?** A list with indented points under "API" is shown flat, so they read as separate plans.

### What I tried
- **Upgrades:** I built three earlier releases, saved data in each, and started this one on it with the old page still open in two tabs. The data, the sessions, an invitation and the typing carried over, and notes for the lead kept their readers.
- **Mail,** through a relay on this machine: a refused address among good ones, an outage with a kill, an invitation withdrawn while its mail was queued, a stranger's reset of an invitee, and wrong settings.
- **The built server:** two admins demoting or disabling each other at once, of whom one was always left. Writes that fail for lack of room, which were refused and lost nothing. A data folder that's a link, or is missing. Every zone that Chromium lists, and chains of up to 2,000 items, whose replies took under a second.
- **In Chromium:** pickers, editors and questions left open while colleagues changed the list, and a session that ends under a dialog. Also the table's filters with odd names, Settings, nine tabs in one browser, signing in without the script, and markup in a screen that the server draws.
- **In scenes:** a check-in whose reply is lost or late until the next day.

I didn't try `stet release`, the Dockerfile or a backup. As the issue asked, I didn't go over README.md's "What's proved" again.

## 8 January 2027, at 0b2aa47
Three bugs, of which the second and third are small. I found no lost data, no panic, no wrong count or mark of a circle, and no way to read someone else's note for the lead.

### Bugs
**1. A colleague declines an offer that they've never seen.**
- *Input:* Ann offers "Rewrite the API" to Cy, whose Today shows it, and then loses its connection. Ann withdraws the offer, rewords the item to "Review the API", and offers that to Cy. Cy's screen still has the first. He presses Decline, and the connection comes back.
- *Right answer:* The second offer stands, and Ann gets no answer. NOTES.md says that "an answer gives the wording that was answered", and that an offer that's withdrawn or replaced has none. Accepting in another wording is refused.
- *What it did:* It ended the second offer, and told Ann "Cy declined “Review the API”". That wording was never sent to Cy's tab, and he was told nothing. A plain rewording while his Decline is on its way does the same.

**2. A Turkish name can be taken by changing its case.**
- *Input:* With "Ayşe Yılmaz" on the team, Cy saves "AYŞE YILMAZ" in Settings.
- *Right answer:* It's refused. Rule 16 ignores case, and README.md says "whatever its case". This is the same name in capitals, with no look-alike letter.
- *What it did:* It saved it, and Team showed both. Invitations likewise took both "İpek" and "ipek", and both "Işık" and "IŞIK".

**3. Around New Year, time away has its year on the wrong dates.**
- *Input:* Ann and her device are in Tokyo, where it's 7 AM on 1 January 2028. She is away from 31 December 2027 through 4 January 2028.
- *Right answer:* "Away from 31 December 2027 through 4 January". NOTES.md says that the year is added if it isn't this one, and that each person's day follows their own zone.
- *What it did:* Under "Saturday, January 1, 2028", Today said "Away from 31 December through 4 January 2028".

### For the owner to decide
I saw each of these. The notes allow them, but each could hurt someone.
1. **Should a member be told who will read their note for the lead?** No screen of theirs says who the leads are. A lead who was disabled when Ann wrote it read it once he was enabled. So did one who had only been invited.
2. **Should a new owner's rewording change someone else's Journal?** Ann plans "API" on Monday, and Cy takes it over and rewords it. Monday's Journal then says that Ann planned "Do nothing all week".
3. **After a move west, should Today edit the check-in that Team shows?** Ann checks in on Monday and on Tuesday in Tokyo, and moves to Los Angeles, where it's Monday. Today only lets her edit Monday's, and she changes it to "Deploy is off". Team goes on showing Tuesday's, with no mark, and nothing tells her so.
4. **Should a former waiter always hear that an item is open again?** Bo dismisses "Ann finished API", and she reopens it. He's told nothing, and the Journal no longer shows that it was ever finished. If his screen is behind, dismissing the finish also dismisses a reopening that he never saw.
5. **Should a wait begin with the wording that was picked?** Bo picks "API", and Ann rewords it to "Lunch" while that's on its way. He is then waiting for "Lunch", with no rewording shown.
6. **Should invisible characters count in a name?** Cy renamed himself "Ann" with a zero-width space, and checked in with "I quit". Team had two cards for "Ann". You've said that look-alike letters needn't be caught.
7. **Should a reload warn of an unsent note for the lead?** It's lost, as you decided. If there's a note for the team too, the page quotes just that one, as if it were all that was typed.
8. **Should setting the server's clock back restore a lead's offer?** Five minutes back over Ann's last midnight away did, and Cy could accept it.
9. **Are the limits low enough for a large team?** With 40 people who each have 100 items and 200 random waits, Team's reply took 5 s, and Waits took 36 s to appear. With 10 such people, or 40 with 10 items and 20 waits each, every screen opened in about 2 s or less.

### What I tried
- **On the built server:** 6,000 random actions by six people, eight at once, with moves between zones, disabling and kills. Counts, deadlocks and circles matched a model of my own throughout. Also strangers, invitations across ranks, odd names and zones, and ADMIN_EMAIL set to a member's address. It refuses to start on a log that's cut short, or on data that another server is using.
- **In Chromium:** double clicks, markup and odd spacing in a note, Back after a demotion, what the device stores, the longest name and title on a phone, and random steps. An edit of just the note for the lead sent nothing to a colleague's open tab, and a long one didn't slow their replies.
- **In scenes:** tabs and editors left open over midnight, two devices, screens that are behind, a newcomer's zone, odd dates in the Journal's address, and the gaps that README.md and NOTES.md name.
- **The proofs,** with five slips in a copy, all of which `stet prove --thorough` passed. Three gave the wrong name on an offer, in the news and on Team's cards. One let a past day's check-in be edited. One had clearing time away take off one of the person's own waits. I didn't run the tests on that copy.
