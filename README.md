# Daily Team Check-Ins

This web app replaces the morning meeting with writing, for a team that's spread across time zones. Members add what they plan to do, tick off what they've finished, and name any colleague's item that theirs is waiting for. Unfinished items carry over to the next day, and each person sees who is waiting on them, directly or down a chain.

It has five screens, and [NOTES.md](NOTES.md) has the rules that they follow.

- **Today** has your open items with their ages, ordered by how many colleagues they hold up. It shows who is waiting on you and down which chain, and tells you when something that you were waiting for is reworded, handed over or done. You check in here, with a note for the team and, if you like, one just for your lead. If you edit it later, it says when, on every screen that shows it. You also set your time away, offer your items to colleagues, and answer their offers.
- **Team** has everyone's check-in, list and time away, and the time where they are. Leads offer the items of someone who is away from here.
- **Journal** has any past day, for catching up.
- **Waits** is for leads. It draws the waits, with stale items, circles of people and deadlocks marked.
- **People** is where leads invite members and disable them. Admins also give out roles, and can demote or disable each other.

## A first morning
You need Stet, and Node 22.15 or later. Start the server from this folder, and leave it running. It saves its data in data/.

    ADMIN_EMAIL=admin@example.com ADMIN_PASSWORD=a-long-password stet run

1. Once it prints `ready 8080`, open http://127.0.0.1:8080, and sign in as `admin@example.com` with the password `a-long-password`. You're called Admin until you change that in Settings.
2. Type `API` in "What do you plan to do?", and press **Add**.
3. Go to **People**, type the name `Bo` and the email `bo@example.com`, and press **Invite**. No mail is sent, since you haven't set that up. The terminal prints it instead, with a link that begins `http://127.0.0.1:8080/reset#`.
4. Open that link in a private window, which will be Bo's. Type `another-long-password`, and press **Set password** and then **Sign in with it**. Sign in as `bo@example.com` with that password.
5. As Bo, add the item `App`. Press **Add a wait** beside it, and choose **API**. His item now says "Waiting for Admin: API".
6. As Bo, type `I can start once the API is up.` in "For the team", and press **Check in**. Everyone can read that on **Team**.
7. In your own window, go to **Today**. It says "1 colleague is waiting on you". Press the circle beside **API**, and then **Finish it**.
8. Look at Bo's window. His wait has gone, and his item says "Admin finished “API”", with the time.

Press Ctrl+C to stop the server. For a real team, see [Putting it online](#putting-it-online).

## What's proved and what's only tested
Stet's prover shows that these are true of the server's code, for any requests in any order:
- Only an item's owner can finish it. An item is never erased, and only changes hands at the request of the colleague that it's offered to.
- Nothing is left waiting for an item that's finished or dropped, and each open item that was waiting gets a notice.
- An item holds up exactly the colleagues who wait for it, directly or down a chain. Each is counted once, its owner never is, and a list has the items that hold up the most first.
- The waits that the lead is sent are marked as in a circle or a deadlock exactly when they are.
- Only its author can write a check-in. A note for the lead makes no difference to what Today, Team and the Journal send to someone who may not read it.
- Only an admin can demote someone, and only by a request that gives the role that they really have.

All of the page is only tested, so the proofs cover what the server saves and sends, and not what you see. Dates, ages, accounts and what the Journal lists are only tested too. The proofs take Stet's store and sign-in on trust, and don't rule out a panic. [The proofs and tests in full](#the-proofs-and-tests-in-full) gives each one's exact reach.

These two commands check it all, in some minutes each. The second also needs Chromium, and Python 3.9 or later.

    stet prove --thorough
    stet test --thorough --scripts

## Known limits
- A name that's in use is refused in most other spellings, but Turkish capitals aren't matched, so "Işık" and "IŞIK" count as two names. So does "Ann" with a look-alike letter or an invisible character in it.
- Around New Year, whether a day away shows its year goes by UTC.
- The Journal shows an item as it's worded now, so a new owner's rewording changes what it says was planned.
- After a move west, Today may edit an earlier check-in than Team shows.
- A disabled lead, once enabled, reads the notes for the lead from meanwhile. No screen tells a member who the leads are.
- People says "Invited" even when the link is dead.
- A wait begins with the wording that the item has when the request arrives, which may not be the one that was picked. A hand-made call can set any text as the earlier wording of one's own wait.
- Someone who has dismissed the news of an item's end isn't told if it's reopened.
- A note's indents aren't shown, and a reload loses an unsent note for the lead with no warning.
- Setting the server's clock back can restore a lead's offer that had ended.
- Team and Waits take many seconds if 40 people are all at both limits, of 100 open items and 200 waits. Well before that, open tabs keep the server busy even when nothing changes.
- In a chain of thousands of items, the diagram can't be enlarged enough to read.

## Reading the code
The server is in src/, and the page is in site/. [AGENTS.md](AGENTS.md) says what to keep in mind when you change them.
- src/state.stet has the saved data, and src/rules/ has its rules, with one file for each subject.
- src/access.stet says who may see and do what.
- src/graph.stet and src/board.stet work out who is held up, and src/proofs/ has the lemmas for that.
- src/news.stet has what a waiter is told, and src/offers.stet has offers and handovers.
- src/people.stet has the requests of the People screen, which use src/invitations.stet and src/role_changes.stet.
- The page starts in site/src/app.stet.

The page uses Stet's look, data table, zoomable frame, dialogs, menus, toasts and combobox. It leaves out these parts that might have fitted:
- **tree_view** doesn't show the chains, since waits join up and go round, and a chain should be readable without opening anything.
- **MultiSelect** doesn't choose an item's waits, since each is saved or refused by itself, and a title is too long for a chip.
- **tooltips** aren't on the diagram's boxes, since a phone can't hover. A box opens a sheet instead.

## Putting it online
Stet's pages are experimental, and `stet doc KNOWN.pages` lists their known bugs.

For a hosting service, run `stet release --verify --target x86_64-linux-gnu` and then `stet deploy docker`, which adds a Dockerfile and out/backup. Ship everything in out/, and give it these settings. `stet doc DEPLOY BACKUPS` has the rest.
- HOST=0.0.0.0 serves other machines, and PORT is 8080 by default. HOSTS lists the names that people call it by, separated by commas, such as notes.example.com or a router's nas.lan or nas.fritz.box. The server refuses any other, apart from an address or a local name such as localhost.
- STET_BEHIND_PROXY=https says that a proxy in front of it handles TLS. With no proxy, as on a local network, set it to `none`. Passwords and cookies then travel unencrypted.
- DATA is the folder that it saves in, which has to be on a disk that lasts. After the first start, set DATA_THERE=1, so that it won't start empty if that disk is missing. Back it up with `out/backup --from FOLDER --to NEW_FOLDER`, and never with cp.
- ADMIN_EMAIL and ADMIN_PASSWORD add an admin, and nobody can sign in until there is one. Use an address that's yours, since its mail can reset the password. If no admin can sign in, a new address adds another.
- SMTP is the mail relay's HOST:PORT, and SMTP_LOGIN is user:password@HOST if it needs a login. MAIL_FROM is the sender's address, and SITE_URL is where a mail's links lead.

## The proofs and tests in full
### What's proved of every saved change
No change that the server can save breaks these rules, and they're checked again before each save. They say whose request can make a change, and not which of their requests. So it's proved that a colleague can't take your wait off, but only tested that clearing your time away doesn't.

**Items**
- Only an item's owner can plan, reword, finish or reopen it. Nobody else can drop it, unless its owner has left the team. Such a drop is saved as due to the disabling. No ending is saved that way while its owner is on the team.
- No item is erased, or loses the date that it was planned on.
- Every open item belongs to someone on the team, so nobody leaves with an item open.
- Planning, reopening or accepting an item never leaves someone with over 100 open. Adding a wait, or accepting an item that has some, never leaves them with over 200 waits.

**Waits**
- Nothing waits for an item that's finished or dropped, and such an item waits for nothing.
- Only an item's owner can make it wait, and only for what is then a colleague's item. Nobody else can take the wait off, unless one of the two items ends.
- When an item ends, each open item that was waiting for it gets a notice, and no item that wasn't waiting does. Only the waiter can remove it.
- When an item is reworded, each wait for it keeps the wording that its waiter knows. Only the waiter can change that, and the notice of the item's end gets the same wording.

**Time away, offers and handovers**
- Nobody can change someone else's time away.
- Only an open item is offered, and only to someone on the team who doesn't own it. The offer is made by the owner, or by a lead or an admin while the owner is away.
- An offer is removed when its item ends, or the colleague that it's made to leaves. Otherwise only its maker, that colleague or the owner can remove it, though a new offer replaces it.
- Once someone is back, going away again or changing zone doesn't restore a lead's offer of their item. Setting the server's clock back can.
- Nobody answers an offer in someone else's name. Only the person who is shown an answer can remove it.
- An item only changes hands while it's open and on offer, and only by a request from the colleague that it's offered to. That uses the offer up. Nothing else about the item changes, and nor does any wait, or any notice of an ending.
- Each handover is recorded for good, with both people's dates. Each item that waits directly for the item gets a notice, unless it's the new owner's. Only the waiter can remove that.

**Check-ins**
- Only its author can write a check-in. It's never erased, and keeps its day and its time.
- The time of an edit is saved whenever one of its notes changes, and at no other time. If only the note for the lead changes, the time is kept with that note, out of the team's sight.
- Promotions to lead or admin are numbered in order. When the text of a note for the lead changes, and at no other time, the note records the latest number. That's what says which leads came after it.

**People**
- Nobody gets a new name that someone else has. Which spellings count as the same name is only tested.
- Only a lead or an admin can change someone else's details, or say when items go stale.

### What's proved of requests
Each of these requests goes through if the rules allow it, and saves what was asked:
- You can plan, finish, drop and reopen an item. Ending an item clears its waits, and no others.
- You can add and remove a wait, and dismiss a notice, a rewording, an answer or a handover.
- You can make, withdraw, accept and decline an offer. The answer is saved for both the owner and the offer's maker.
- You can set and clear time away, and check in.

A request that would pass a limit is refused. So is an offer to someone who hasn't joined, and accepting or declining an item in a wording that it no longer has.

If a rewording or an edit of a check-in is accepted, it saves what was typed. Disabling someone changes nobody else's items, and no wait between those.

A change of role is refused unless an admin sends it, with the role that the person has. A role is never lowered without that, so no invitation can demote anyone. That the page sends the role that it showed, and asks before a demotion, is only tested.

These proofs are of the server's code for each request. That the page sends the right one, and that it passes the four checks under "What's checked as it runs", are only tested.

### What's proved of the replies
These are proved of the server's replies, and not of how the page shows them. They cover which person is meant. The name that's sent for them is only tested, except for an open item's owner and in "Waiting on you".
- An item holds up exactly those colleagues whose items wait for it, directly or down a chain of any length. Each is counted once, and its owner never is.
- On Today and Team, a person's list has each of their open items once, and nothing else, with what it's waiting for. Those that hold up the most colleagues come first, and then those with the greatest age in days. Team has everyone who hasn't left.
- "Waiting on you" has exactly the colleagues whom your items hold up, each once and never you. Each has a chain of real waits to every item of yours that holds them up, and it's their shortest. The same goes for an item that a lead opens.
- Today has news for every notice on your open items, and none without a notice. It says whether the item is now finished, dropped or open again. It gives the item's wording, and the one that you knew if that differs.
- Beside a wait, Today gives the wording that you know exactly when the item now has another.
- An item comes with its owner's last day away exactly while they're away, and with whom it's offered to exactly while that offer stands. Today has all the items that are on offer to you, and no other offers to answer.
- The lead gets every open item, and an arrow for each wait. An item or an arrow is marked as in a deadlock exactly if a chain of items leads back to it. Any other arrow is marked as in a circle exactly if it joins two people, and a chain of people leads back.

### What's proved of edited check-ins
A new check-in isn't marked as edited. If a save changes what you can read of it, it's marked for you with that save's time. If it doesn't, your mark stays as it was, as when a note for the lead that you couldn't read is cleared. A change from one blank note for the lead to another, such as a space, may or may not be marked.

That's proved of the function that looks up a check-in for a reader. That Today, Team and the Journal pass the mark on is only tested.

### What's proved of notes for the lead
- A note for the lead is saved apart from its check-in, and only one function can open it. That gives it to its author, and to the leads and admins who were promoted before its text last changed, or before promotions were numbered. It gives it to nobody else.
- Any other member, or a lead who was promoted later, gets the same replies whether or not the note exists, whatever it says and whenever it was edited. That covers Today, Team, the Journal, their account, and the lists to choose a wait or a colleague from, even when those are refused.

The second rule doesn't cover Waits or People, which show no check-ins, or how long a reply takes. A new query isn't covered until it's added to src/privacy.stet. It's only tested that the note reaches its readers' screens, that each promotion gets a number, and that a move between lead and admin doesn't.

### What the proofs assume
They take Stet's store and sign-in on trust, and they don't rule out a panic. They take dates and ages from src/calendar.stet, and the order of the roles from src/roles.stet, which are only tested.

### What's checked as it runs
Four rules aren't proved, but a change that breaks one isn't saved:
- Someone is marked as having left exactly if their account is disabled.
- Only an admin can make someone a lead or an admin.
- Nothing is offered to someone who hasn't accepted their invitation.
- Whoever is given a role is marked as a member exactly if that's the role. The mark is what ends their access to earlier notes for the lead.

A new release also won't start on saved data that has a wait on an item that isn't open, or an open item whose owner isn't on the team.

### What's only tested
Everything else is only tested, which includes all of the page. In particular, only tests check that:
- Dates, ages and staleness are right, and so are the Journal, the lists of ended items, the check-in that Team shows and whom it counts.
- A rewording, a free name, or an edit of a check-in, is accepted, and a check-in can't be edited once its day is over.
- Today shows the saved answers and notices of handovers, and the names of those whom an offered item holds up. The right people are listed to offer to.
- An invitation or a change of role is accepted when it should be, and a refused invitation sends no mail.
- Disabling or demoting someone withdraws their invitations, and no others.
- Those who are waiting on you are in order, each chain has the right date, and no chain is shown twice.
- The list of circles above the diagram is right, and zooming in reaches a box that can be read.
- A name or a title that's written from right to left keeps its place in a line.
- Signing in works, each screen opens only for those who may see it, and a member can't learn an email address.
- The replies to a colleague's own changes don't give away a note for the lead.

The tests play several people at once, with screens that are out of date, lost replies and crashes. Most races are tried in some dozens of orders, and those at a limit in only a few. `stet test --for 5m` tries more. The whole server, the readers of each note for the lead with the edits that they're shown, and the circles are compared with plain models on generated input. test/large_team.py runs 40 people, 400 open items and 500 waits through the built server, test/full_lists.py races past the limits, test/handovers.py hands over a full list while its owner races to drop it, and test/long_texts.py sends each export the longest text that fits.
