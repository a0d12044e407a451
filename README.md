# Daily Team Check-Ins

The morning meeting in writing, for a team that's spread across time zones. Members add what they plan to do, tick off what they've finished, and name any colleague's item that theirs is waiting for.

- **Today** has your open items with their ages, ordered by how many colleagues they hold up. It shows who is waiting on you and down which chain, and tells you when something that you were waiting for is reworded, handed over or done. You check in here, with a note for the team and, if you like, one just for your lead. If you edit it later, it says when, on every screen that shows it. You also set your time away, offer your items to colleagues, and answer their offers.
- **Team** has everyone's check-in, list and time away, and the time where they are. Leads offer the items of someone who is away from here.
- **Journal** has any past day, for catching up.
- **Waits** is for leads. It draws the waits, with stale items, circles of people and deadlocks marked.
- **People** is where leads invite members and disable them. Admins also give out roles, and can demote or disable each other.

[NOTES.md](NOTES.md) has the rules, and the owner's answers to what the brief leaves open.

A name that's in use is refused, whatever its case or spacing. **Look-alike letters aren't caught,** so "Ann" with a Cyrillic А, or with an invisible character in it, counts as another name.

## Starting it
It's written in Stet, and its tests and `stet run --watch` need Node 22.15 or later.

    ADMIN_EMAIL=you@example.com ADMIN_PASSWORD=… stet run --watch

Sign in at http://127.0.0.1:8081, put your name in Settings, and invite the team from People. With no mail settings, each invitation is printed in the terminal. The server also starts with no settings, but nobody can sign in until it has been given an admin.

    stet prove --thorough             # proves the claims
    stet test --thorough --scripts    # runs the tests, and the built server, which needs Python 3.9

## What's proved
**Every change that the server can save** keeps these, which are checked again before each save:
- Only an item's owner can plan, reword, finish or reopen it. Nobody else can drop it, unless its owner is marked as having left. Such a drop is saved as due to the disabling, and no ending is saved that way while its owner is on the team.
- No item is erased, or loses the date that it was planned on.
- An item only changes hands by its new owner's own change, while it's open and an offer of it to them stands. That uses the offer up, and changes nothing else about the item, no wait, and no notice of an ending.
- Each handover is recorded for good, with both people's dates. Each item that waits directly for it gets a notice, unless it's the new owner's, and only its owner can remove that.
- An offer is only made of an open item, to someone else on the team, by its owner, or by a lead or an admin while the owner is away. Only its maker, its colleague or the owner can remove it without making another, unless the item ends or the colleague leaves, which always removes it.
- A change of someone's period or zone removes others' offers of their items, unless they're away both before and after it. So going away again restores none, though setting the server's clock back could.
- An answer is only given in one's own name, and only its reader can remove it.
- Nobody can change someone else's time away.
- Every open item belongs to someone on the team. Nobody is removed, or marked as having left, with an item open.
- No change leaves a wait on an item that's finished or dropped, or leaves such an item waiting.
- Only an item's owner can make it wait, and only for what is then a colleague's item. The wait stays until they take it off, or one of the two items ends.
- When an item ends, each open item that was waiting for it gets a notice, which only its owner can remove. A notice only ever comes from a wait whose awaited item has just ended.
- A wait keeps the wording that its waiter knows, through any rewording, until they change that themselves. Its notice gets the same wording.
- No item is planned, reopened or accepted that leaves its owner with over 100 open, and no wait is added, or comes with an item, that leaves its waiter with over 200.
- Nobody gets a new name that someone else has. Which spellings are the same name is only tested.
- Only its author can write a check-in. It's never erased, and keeps its day and its time.
- The time of an edit is saved just when one of a check-in's notes changes. If only the note for the lead does, it's saved with that note.
- Promotions are numbered in order. A note for the lead saves how many there have been when its text changes, and at no other time.
- Only a lead or an admin can change someone else's details, or say when items go stale.

**A fair request goes through,** and saves what was asked, for planning, finishing, dropping and reopening an item, adding and removing a wait, dismissing a notice, a rewording, an answer or a handover, making, withdrawing, accepting and declining an offer, setting and clearing time away, and checking in. One that would pass a limit is refused. So is an acceptance in another wording, and an offer to someone who hasn't joined. Accepting or declining saves an answer for the owner and for the offer's maker. If a rewording or an edit of a check-in is accepted, it saves what was typed. Ending an item clears its waits and no others. Disabling someone changes nobody else's items, and no wait between those. These proofs are of each mutation's own code. Reaching it from the page, and passing the checks in the next section, are only tested.

**What the screens are sent** agrees with the saved items and waits:
- An item holds up exactly those colleagues whose items wait for it, directly or down a chain of any length. Each is counted once, and its owner never is.
- On Today and Team, a person's list has each of their open items once, and nothing else, with what it's waiting for. Those that hold up the most colleagues come first, and then those with the greatest age in days. Team has everyone who hasn't left.
- "Waiting on you" has exactly the colleagues whom your items hold up, each once and never you. Each has a chain to every item of yours that holds them up. It's made of saved waits, and none of their items has a shorter one. The same goes for an item that a lead opens.
- Today has every notice on your open items, and no news without a notice. Each has the awaited item's wording, the one that its waiter knew if that differs, and whether it's now finished, dropped or open again.
- Today has the wording that you know for just those of your waits where it differs from the present one.
- An item comes with its owner's last day away just while they're away, and with its offer's colleague just while that offer stands. Today has just the items that are on offer to you.
- The lead gets every open item, and an arrow for each wait. An item or an arrow is marked as in a deadlock exactly if a chain of items leads back to it. Any other arrow is marked as in a circle exactly if it joins two people, and a chain of people leads back.

**An edited check-in,** as it's looked up for any one reader, has no mark when it's posted. A save that changes what they read marks it with that save's time, and one that doesn't leaves their mark as it was. That covers a newer lead, when a note that they couldn't read is cleared. It leaves out a change from one blank note for the lead to another, such as a space. It assumes that the saved note is its author's, and counts no promotion that hasn't happened, which the rules above see to. That Today, Team and the Journal pass the mark on is only tested.

**A note for the lead,** with the time of its edit, makes no difference to what another ordinary member, or anyone whose promotion has a later number, is sent for Today, Team, the Journal, their account, or the choice of waits or of colleagues, even in a refusal. Posting or editing a check-in saves that note in one table alone. The one function that can open it gives it to its author, and to the leads and admins whose promotion came before it or before any were numbered, and to nobody else. That each promotion gets a number, and a move between lead and admin doesn't, is only tested. This says nothing of how long a reply takes, and a new query isn't covered until it's added to src/privacy.stet.

The proofs take Stet's store and sign-in on trust, and are about calls that return, so they don't rule out a panic. They take dates and ages from src/calendar.stet and ranks from src/roles.stet, which are only tested.

## What's checked as it runs
Four rules aren't proved, but a change that breaks one isn't saved:
- Someone is marked as having left exactly if their account is disabled.
- Only an admin can make someone a lead or an admin.
- Nothing is offered to someone who hasn't accepted their invitation.
- Whoever is given a role is marked as a member exactly if that's the role. The mark is what ends their access to earlier notes for the lead.

A new release also won't start on saved data that has a wait on an item that isn't open, or an open item whose owner isn't on the team.

## What's only tested
Everything else, which includes all of the page. So are these:
- Dates, ages and staleness, which check-in Team shows and whom it counts, and what the Journal and the lists of ended items show.
- That a rewording, a free name, or an edit of a check-in, is accepted.
- That Today shows the saved answers and notices of handovers, and the names of those whom an offered item holds up. Who is listed to offer to.
- That disabling or demoting someone withdraws their invitations, and no others.
- The order of those who are waiting on you, each chain's date, and that no chain is shown twice.
- The list of circles above the diagram.
- Accounts, who may open which screen, and that a member can't learn an email address.
- That the replies to a colleague's own changes don't give away a note for the lead.

The tests play several people at once, with screens that are out of date, lost replies and crashes. Most races are tried in some dozens of orders, and those at a limit in only a few. `stet test --for 5m` tries more. The whole server, the readers of each note for the lead with the edits that they're shown, and the circles are compared with plain models on generated input. test/large_team.py runs 40 people, 400 open items and 500 waits through the built server, test/full_lists.py races past the limits, test/handovers.py hands over a full list while its owner races to drop it, and test/long_texts.py sends each export the longest text that fits.

## Reading the code
Start with src/state.stet and src/team_rules.stet, which have the data and its rules, and src/access.stet, which says who may see and do what. src/graph.stet and src/board.stet work out who is held up, and src/proofs/ has the lemmas for that. src/offers.stet has offers and handovers. The page starts in site/src/app.stet.

The page uses Stet's look, data table, zoomable frame, dialogs, menus, toasts and combobox. It leaves out these parts that might have fitted:
- **tree_view** for the chains, since waits join up and go round, and a chain should be readable without opening anything.
- **MultiSelect** for an item's waits, since each is saved or refused by itself, and a title is too long for a chip.
- **tooltips** for the diagram's boxes, since a phone can't hover. A box opens a sheet instead.

## Putting it online
Stet's pages are experimental, and `stet doc KNOWN.pages` lists their known bugs.

For a hosting service, run `stet release --verify --target x86_64-linux-gnu` and then `stet deploy docker`, which adds a Dockerfile and out/backup. Ship everything in out/, and give it these settings. `stet doc DEPLOY BACKUPS` has the rest.
- HOST=0.0.0.0 serves other machines, and PORT is 8080 by default. HOSTS lists the names that people call it by, separated by commas, such as notes.example.com or a router's nas.lan or nas.fritz.box. The server refuses any other, apart from an address or a local name such as localhost.
- STET_BEHIND_PROXY=https says that a proxy in front of it handles TLS. With no proxy, as on a local network, set it to `none`. Passwords and cookies then travel unencrypted.
- DATA is the folder that it saves in, which has to be on a disk that lasts. After the first start, set DATA_THERE=1, so that it won't start empty if that disk is missing. Back it up with `out/backup --from FOLDER --to NEW_FOLDER`, and never with cp.
- ADMIN_EMAIL and ADMIN_PASSWORD add an admin. Use an address that's yours, since its mail can reset the password. If no admin can sign in, a new address adds another.
- SMTP is the mail relay's HOST:PORT, and SMTP_LOGIN is user:password@HOST if it needs a login. MAIL_FROM is the sender's address, and SITE_URL is where a mail's links lead.
