# Daily Team Check-Ins

The morning meeting in writing, for a team that's spread across time zones. Members add what they plan to do, tick off what they've finished, and name any colleague's item that theirs is waiting for.

- **Today** has your open items with their ages, ordered by how many colleagues they hold up. It shows who is waiting on you and down which chain, and tells you when something that you were waiting for is done. You check in here, with a note for the team and, if you like, one just for your lead.
- **Team** has everyone's check-in and list, and the time where they are.
- **Journal** has any past day, for catching up.
- **Waits** is for leads. It draws the waits, with stale items, circles of people and deadlocks marked.
- **People** is where leads invite members and disable them. Admins also give out roles, and can demote or disable each other.

[NOTES.md](NOTES.md) has the rules, and the questions that the brief leaves open.

## Starting it
It's written in Stet, and its tests and `stet run --watch` need Node 22.15 or later.

    ADMIN_EMAIL=you@example.com ADMIN_PASSWORD=… stet run --watch

Sign in at http://127.0.0.1:8081, put your name in Settings, and invite the team from People. With no mail settings, each invitation is printed in the terminal. The server also starts with no settings, but nobody can sign in until it has been given an admin.

    stet prove --thorough             # proves the claims
    stet test --thorough --scripts    # runs the tests, and the built server, which needs Python 3.9

## What's proved
These are proved of every change that the server can save, and are checked again before each save:
- Only an item's owner can plan, reword, finish or reopen it. Nobody else can drop it, unless its owner is marked as having left.
- No item is erased, changes hands, or loses the date that it was planned on.
- No change leaves a wait on an item that's finished or dropped, or leaves such an item waiting.
- Only an item's owner can make it wait, and only for a colleague's item. The wait stays until they take it off, or one of the two items ends.
- When someone else clears an open item's wait, a notice is saved, which only that item's owner can remove. Showing it is only tested.
- Only its author can write a check-in.

These are proved of the functions that work them out. Reading their input from the store, and drawing their answers, are only tested:
- An item holds up exactly those colleagues whose items wait for it, directly or down a chain of any length. Each is counted once, and its owner never is.
- A person's list has all of their open items and nobody else's, with those that hold up the most colleagues first.
- An item is in a deadlock exactly if a chain of waits leads from it back to itself.
- The one function that can open a saved note for the lead gives it only to its author, a lead or an admin.

The proofs take Stet's store and sign-in on trust, and are about calls that return.

## What's only tested
Everything else, which includes all of the page, and that a fair request is accepted and saves what was asked. So are dates, ages and staleness, the chains that are shown, the circles of people, the diagram, who may open which screen, and that a colleague can't tell whether there's a note for the lead.

The tests play several people at once, with screens that are out of date, lost replies and crashes. Circles are compared with a slow model on generated teams. test/large_team.py runs 40 people, 400 open items and 500 waits through the built server.

## Reading the code
Start with src/state.stet and src/team_rules.stet, which have the data and its rules, and src/access.stet, which says who may see and do what. src/graph.stet and src/board.stet work out who is held up. The page starts in site/src/app.stet.

The page uses Stet's look, data table, zoomable frame, dialogs, menus, toasts and combobox. It leaves out these parts that might have fitted:
- **tree_view** for the chains, since waits join up and go round, and a chain should be readable without opening anything.
- **MultiSelect** for an item's waits, since each is saved or refused by itself, and a title is too long for a chip.
- **tooltips** for the diagram's boxes, since a phone can't hover. A box opens a sheet instead.

## Putting it online
Stet's pages are experimental, and `stet doc KNOWN.pages` lists their known bugs.

For a hosting service, run `stet release --verify --target x86_64-linux-gnu` and then `stet deploy docker`, which adds a Dockerfile and out/backup. Ship everything in out/, and give it these settings. `stet doc DEPLOY BACKUPS` has the rest.
- HOST=0.0.0.0 serves other machines, and PORT is 8080 by default. HOSTS lists the names that people call it by, separated by commas, such as notes.example.com or a router's nas.lan or nas.fritz.box. The server refuses any other, apart from an address or a local name such as localhost.
- STET_BEHIND_PROXY=https says that a proxy in front of it handles TLS. With no proxy, as on a local network, set it to `none`. Passwords and cookies then travel unencrypted.
- DATA is the folder that it saves in, which has to be on a disk that lasts. After the first start, set DATA_THERE=1, so that it won't start empty if that disk is missing. Back it up with `out/backup --from FOLDER --to NEW_FOLDER`, and never with cp.
- ADMIN_EMAIL and ADMIN_PASSWORD add an admin. Use an address that's yours, since its mail can reset the password. If no admin can sign in, a new address adds another.
- SMTP is the mail relay's HOST:PORT, and SMTP_LOGIN is user:password@HOST if it needs a login. MAIL_FROM is the sender's address, and SITE_URL is where a mail's links lead.
