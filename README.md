# One Good Strap

A road trip game for two to five friends, written in Stet. The luggage on the van's roof has secret owners. Each mile, one player moves a top bag and places the only strap, and then a bump throws a bag off the tallest unstrapped pile. After ten miles, everyone guesses who owned the lost bags. You score two points for each of your bags that arrives, and one for each right guess.

Friends join by a code or a link, and robots can fill empty seats. There's chatter for bluffing, a private sheet for hunches, and at the end a replay with every owner showing. NOTES.md has the rules in full, and what was decided where the brief is silent.

    stet run --watch    # serves it at http://127.0.0.1:8081, and needs Node 22.15 or later
    stet test           # checks the code and runs its tests
    stet prove          # proves its claims

It needs no settings. Create an account with the code that the server prints in place of a mail, plan a trip, and add a robot to try it alone. A server from `stet build` starts with no settings too, but nobody can join until it has a mail relay (below), or `SMTP=log` to print the mail.

Staff invite and disable members, and admins give roles and can demote or disable each other. Neither can see a trip that they aren't on.

## What's proved
- **The bump** (share/rack.stet). Every legal turn moves one top bag, and then exactly one bag falls: the top one of the tallest unstrapped pile, and the rearmost in a tie. There's always one to take. The strapped pile loses nothing to it, and no bag vanishes or is doubled.
- **How a trip may change** (src/state.stet), for every mutation and for the robots. Each player takes only their own turns, which go round the seats and are never undone. Once the van leaves, its players and their bags are fixed. Each player writes only their own guesses, hands them in after the tenth mile, and can't then change them. Only the host starts a trip, calls it off or removes someone. These are also checked on every write. That a fair request is accepted, and saved as it was sent, is only tested.
- **The secrets** (src/access.stet, src/secrecy.stet). Another player's saved bags and guesses can only be opened for someone on that trip, once everyone on it has handed in. Until then, swapping them changes neither the reply that shows you the trip, nor whether a guess of yours is refused.

The proofs take Stet's store and sign-in on trust. Whoever runs the server can read its data files.

## What's only tested
The scores, the fairness of the deal, keeping strangers out of a trip and its chatter, how robots play, and all that the page shows. The tests also cover old screens, simultaneous requests, lost replies, crashes and restarts. The animations have no tests.

## Where things are
- share/ has the game itself, which both sides use: its terms, the roof rack and the scoring.
- src/ is the server. Start at trip.stet and state.stet, which have the data and its rules, and access.stet, which says who may see and do what.
- site/ is the page. site/src/trip_screen.stet puts a trip together.

The page uses Stet's look, icons, avatars, dialogs, toasts, tabs and data table. It leaves extra/sortable, which lets any row go anywhere in a list, where a turn moves only a top bag, and only to the top of a pile.

## Putting it online
Stet's pages are experimental, and `stet doc KNOWN.pages` lists their known bugs.

For a hosting service, run `stet release --verify --target x86_64-linux-gnu` and then `stet deploy docker`, which adds a Dockerfile and out/backup. Ship everything in out/, and give it these settings. `stet doc DEPLOY BACKUPS` has the rest.
- HOST=0.0.0.0 serves other machines, and PORT is 8080 by default. HOSTS lists the names that people call it by, separated by commas, such as notes.example.com or a router's nas.lan or nas.fritz.box. The server refuses any other, apart from an address or a local name such as localhost.
- STET_BEHIND_PROXY=https says that a proxy in front of it handles TLS. With no proxy, as on a local network, set it to `none`. Passwords and cookies then travel unencrypted.
- DATA is the folder that it saves in, which has to be on a disk that lasts. After the first start, set DATA_THERE=1, so that it won't start empty if that disk is missing. Back it up with `out/backup --from FOLDER --to NEW_FOLDER`, and never with cp.
- ADMIN_EMAIL and ADMIN_PASSWORD add an admin. Use an address that's yours, since its mail can reset the password. If no admin can sign in, a new address adds another.
- SMTP is the mail relay's HOST:PORT, and SMTP_LOGIN is user:password@HOST if it needs a login. MAIL_FROM is the sender's address, and SITE_URL is where a mail's links lead.
