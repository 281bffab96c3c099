# One Good Strap

One Good Strap is a bluffing game that two to five friends play in their browsers. You share a van, and only you know which of the bags on its roof are yours. Each mile, one player moves a top bag and places the only strap, and then a bump throws a bag off the tallest unstrapped pile. After ten miles, everyone guesses who owned the lost bags. You score two points for each of your bags that arrives, and one for each right guess, so you want to protect your bags without being seen to.

Robots can fill empty seats. If someone has to go, they take a nap, and a stand-in plays for them. NOTES.md has the rules in full.

## Your first trip
You need Stet, and Node 22.15 or later. Start the game from this folder, with no settings:

    stet run --watch

1. Open http://127.0.0.1:8081 and press "Create an account". Enter `ann@example.com`, the name `Ann` and a password, and press "Join".
2. The server prints its mail in your terminal. Copy the code from under "Your code to join", enter it, and press "Join" again.
3. Under "Where to?", type `The seaside`, and press "Plan a trip".
4. Press "Add a robot", and then "Load up and go". The nine bags that are tagged "yours" are your secret.
5. On your first turn, press "Take from A", "Put on C" and "Strap B". The page says which bag will fall, and you can start over if it's one of yours. Press "Drive on". You and the robot, Rusty, take five turns each, and the rest of your moves are up to you.
6. After the tenth mile, say whether each lost bag that isn't yours was Rusty's or the hitchhiker's, who owns the rest. Press "Hand in my guesses" to see the scores and a replay.

To play with friends, put it online as below, and send them the trip's link before you set off.

## Limits
- In one day, by UTC, a person can host 200 new trips and make 2,000 remarks. After that they can still join trips and play. Trips and chatter are never deleted, and requests aren't throttled.
- With more than 24 trips under way, the one that says "Your turn" may be on the next page of your home screen.
- A stand-in that's due at once may take up to a second, and a button that comes with time may take two to reach an open screen.
- A nap that you chose ends at once. So a script that naps and wakes in turn can get presses of "Carry on without them" refused, until its stand-in catches it napping. That's down to chance, since the stand-in also looks at random times, at least every ten seconds.
- Carrying on also takes in someone who woke a moment before, so it can send a person to nap whom the screen hadn't named.
- A hidden tab's title may be about a minute behind. A phone may stop a hidden page altogether, and it then says nothing of your turn until you look at it.
- A sheet's progress stops at 6 guesses with five players, 5 with four, 3 with three and 1 with two. Counting further would tell how many of the lost bags are the guesser's.
- Letters that only look alike make different names. So "Sam" with a Cyrillic a can sit beside "Sam", and gets no number.
- Extra spaces, Unicode's invisible characters and the Braille blank can't make a name blank or different, but a font may draw other characters as blanks too. Such a name can still look empty, or like someone else's. So can one on a seat that was taken before names were tidied.
- The tags in the results cut long names short.
- A name that's given up in the lobby can be reused in its chatter.
- A disabled admin's pending invitations still work.
- An expired invitation blocks its address until staff delete it or invite that person again.

## What's proved
`stet prove` proves these for every input.
- **The bump.** Every turn loses exactly one bag, from the top of the tallest unstrapped pile, and the rearmost in a tie. No bag vanishes or is doubled.
- **The deal.** No bag has two owners. Every player gets as many bags, and as many in the top three rows, where most of the danger is.
- **The scores.** The points are worked out as above. Players with the same points share a place, and someone always wins.
- **Fair play.** Setting off, a turn, a penciled guess and a hand-in are each accepted exactly when they're legal. Nobody but your stand-in can take your turn or write your guesses, and no turn or hand-in is ever undone.
- **Seats.** Nobody is given a seat without asking, and only the host starts a trip, changes its pace or removes someone. Removing a person stops the old code from working. While the next trip is boarding, "Go again" starts no other, and doesn't give a seat to someone who was removed from it.
- **Naps and calling off.** Napping, waking, carrying on and calling off are each accepted exactly when NOTES.md allows, and the page is told which you may do.
- **Robots and stand-ins.** The server never plays for someone who is awake, and doesn't look at another player's bags or guesses. A stand-in keeps its person's hunches, hands in after everyone who is awake, and has what it did marked.
- **Privacy.** Only a trip's players can open its screen or its chatter, or have it listed on their home screen.
- **The secrets.** Until everyone has handed in, and for good if the trip is called off, no reply to your game requests depends on another player's bags or guesses, apart from their progress. That's never more than the guesses they've made, and every whole sheet shows the same.
- **The daily limits.** No account can add more trips or remarks in a day than the limits allow.

### Where the proofs stop
- They take Stet's store, sign-in and random numbers on trust. Whoever runs the server can read its data files.
- Apart from the bump's, they say nothing of a request that panics. None says how long a reply takes.
- The store's rules are about changes, so a trip that was saved before a rule was added isn't checked against it.
- No one proof runs from the deal to the end of a trip. Those about scores and progress suppose that the hands are as they were dealt, and that no bag has two owners, falls twice or is on a sheet twice. Each of those is proved by itself.
- The proofs about secrets name the game's requests one by one, so a new one isn't covered until it's added to src/secrecy.stet. How someone plays can still hint at their bags, but that's the game.
- The limits are for each account, and anyone can create more accounts.

## What's only tested
`stet test` runs the real page against the real server, with a simulated network and clock.
- Tests show that the shuffle is even, so that a bag's place doesn't give its owner away, and that codes and the luck of robots and stand-ins are random.
- They show that a fair request to plan, join or leave a trip, arrange its seats, talk or start the next trip is accepted, and that a removal keeps the other seats in order and hides the new code.
- They show that robots and stand-ins do play when they're due, and that a staller can't keep a trip from moving. That their sheets are whole is checked on every hand-in.
- They cover accounts and names. That includes giving away no secret, though those tests don't reach the request that resets a password. That only staff can set someone else's name is checked on every write.
- They show that no other request gives an outsider a trip's roof or chatter.
- They cover what each screen shows, such as who is napping, whose turn it is and the home screen's list. The animations have no tests.
- They try old screens, simultaneous requests, lost replies, crashes and restarts. Data from older releases has only been opened by hand.

## Where things are
The game's own rules are in share/, the server is in src/, and the page is in site/. AGENTS.md says how to work on them.

The page uses Stet's look, icons, avatars, dialogs, toasts, tabs and data table. It leaves extra/sortable, which lets any row go anywhere in a list, where a turn moves only a top bag, and only to the top of a pile.

## Putting it online
Stet's pages are experimental, and `stet doc KNOWN.pages` lists their known bugs. A built server starts with no settings, but nobody can join until it has a mail relay, or `SMTP=log` to print the mail.

For a hosting service, run `stet release --verify --target x86_64-linux-gnu` and then `stet deploy docker`, which adds a Dockerfile and out/backup. Ship everything in out/, and give it these settings. `stet doc DEPLOY BACKUPS` has the rest.
- HOST=0.0.0.0 serves other machines, and PORT is 8080 by default. HOSTS lists the names that people call it by, separated by commas, such as notes.example.com or a router's nas.lan or nas.fritz.box. The server refuses any other, apart from an address or a local name such as localhost.
- STET_BEHIND_PROXY=https says that a proxy in front of it handles TLS. With no proxy, as on a local network, set it to `none`. Passwords and cookies then travel unencrypted.
- DATA is the folder that it saves in, which has to be on a disk that lasts. After the first start, set DATA_THERE=1, so that it won't start empty if that disk is missing. Back it up with `out/backup --from FOLDER --to NEW_FOLDER`, and never with cp.
- ADMIN_EMAIL and ADMIN_PASSWORD add an admin. Use an address that's yours, since its mail can reset the password. If no admin can sign in, a new address adds another. Staff invite and disable members at /people, and admins give roles there and can demote or disable each other.
- SMTP is the mail relay's HOST:PORT, and SMTP_LOGIN is user:password@HOST if it needs a login. MAIL_FROM is the sender's address, and SITE_URL is where a mail's links lead.
