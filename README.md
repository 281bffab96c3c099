# One Good Strap

A road trip game for two to five friends, written in Stet. The luggage on the van's roof has secret owners. Each mile, one player moves a top bag and places the only strap, and then a bump throws a bag off the tallest unstrapped pile. After ten miles, everyone guesses who owned the lost bags. You score two points for each of your bags that arrives, and one for each right guess.

Friends join by a code or a link, and robots can fill empty seats. If someone has to go, or has gone, they nap while a stand-in plays their seat. There's chatter for bluffing, a private sheet for hunches, a rough count of how far each sheet has got after the tenth mile, and at the end a replay with every owner showing. NOTES.md has the rules in full, and what was decided where the brief is silent.

    stet run --watch    # serves it at http://127.0.0.1:8081, and needs Node 22.15 or later
    stet test           # checks the code and runs its tests
    stet prove          # proves its claims

It needs no settings. Create an account with the code that the server prints in place of a mail, plan a trip, and add a robot to try it alone. A server from `stet build` starts with no settings too, but nobody can join until it has a mail relay (below), or `SMTP=log` to print the mail.

Staff invite and disable members, and admins give roles and can demote or disable each other. Neither can see a trip that they aren't on.

## Limits
- In one day, by UTC, a person can host 200 new trips and make 2,000 remarks. Trips and chatter are never deleted, and requests aren't throttled.
- A stand-in that's due at once may take up to a second, and a button that comes with time may take two to reach an open screen.
- A script that naps and wakes in turn can get presses of "Carry on without them" refused, until its stand-in catches it napping. That's down to chance, since the stand-in also looks at random times, at least every ten seconds.
- A hidden tab's title may be about a minute behind. A phone may stop a hidden page altogether, and it then says nothing of your turn until you look at it.
- A sheet's progress stops at 6 guesses with five players, 5 with four, 3 with three and 1 with two. Counting further would tell how many of the lost bags are the guesser's.
- Letters that only look alike make different names. So "Sam" with a Cyrillic a can sit beside "Sam", and gets no number.
- Extra spaces, Unicode's invisible characters and the Braille blank can't make a name blank or different, but a font may draw other characters as blanks too. Such a name can still look empty, or like someone else's. So can one on a seat that was taken before it would have been tidied.

## What's proved
- **The bump** (share/rack.stet, share/rulebook.stet). Every legal turn moves one top bag, and then exactly one bag falls: the top one of the tallest unstrapped pile, and the rearmost in a tie. There's always one to take. The strapped pile loses nothing to it, and no bag vanishes or is doubled. The piles, the lost bags and the log follow that rule for a whole trip.
- **The deal** (src/deal.stet, src/driving.stet). A trip leaves with each bag loaded once. Every seat gets a hand, no bag has two owners, and all get as many bags, and as many in the top three rows.
- **The scores** (share/scoring.stet). You get two points for each of your bags that wasn't lost, and one for each other lost bag whose owner you named, and your total is the sum of those two parts. Your place is one more than the number who beat you, so ties share a place and someone always wins.
- **How a trip may change** (src/state.stet), whether a person, a robot or a stand-in changes it. What a stand-in does counts here as done by its person. Each player takes only their own turns, which go round the seats and are never undone. Once the van leaves, its players and their bags are fixed. Each player writes only their own guesses, hands in a whole, valid sheet after the tenth mile, and can't then change it. Only the host starts a trip, removes someone or changes its code, and the host keeps their seat. Only a trip's players talk on it. These are also checked on every write.
- **Fair requests** (src/driving.stet, src/guessing.stet). Setting off, a turn, a penciled guess and a hand-in are each accepted exactly when they're legal. Turns and guesses are saved as they were sent. Someone napping can't take a turn or hand in, and the van only leaves with the names that the host was looking at.
- **Calling off** (src/driving.stet, src/state.stet, src/showing.stet). A trip that hasn't ended can be called off in just two cases, and the page is told when. Doing so changes nothing else, and a refusal changes nothing.
  - The host may call it off before the first turn, or if all the others are robots.
  - Once the van has left and stood still for 24 hours, so may anyone aboard who is awake and isn't holding it up. Setting off, a turn and a hand-in reset that count, and nothing else does.
- **The pace** (src/trips.stet, src/state.stet). A planned trip is Live, and one that "Go again" starts has the last one's pace. Changing it is accepted exactly when the host asks while boarding.
- **Naps** (src/naps.stet, src/state.stet, src/showing.stet). Once the van has left, you can nap until you hand in, and only you can end your nap. Others can make you nap only by carrying on, when the trip is waiting for you and has stood still for its whole wait. Any awake person aboard who isn't holding it up may then carry on, and the page is told who may do what. Carrying on leaves the server a seat to play, and those whom it sent to nap can't wake until the next turn or hand-in, or for ten seconds if that's sooner. No later press extends that, and nothing else keeps a napper from waking while the trip is under way. These requests change only the naps, and a refusal changes nothing. A new trip has no nap.
- **Stand-ins** (src/robots.stet, src/trip.stet, src/state.stet). The server plays only for a robot or for someone who is napping. A stand-in hands in only when every awake person has, and keeps every guess that's then on its person's sheet. It also leaves those guesses alone when it takes a turn, but that isn't proved. A turn or a sheet is marked as a stand-in's exactly when it was played for a napper. A trip that's under way always has a person to wait for, or a seat for the server to play.
- **Progress** (src/progress.stet, src/access.stet, src/showing.stet, src/guessing.stet). From the tenth bump until the trip ends, its players are sent the progress of each person who hasn't handed in, and none is sent otherwise. It's the number of guesses on their saved sheet, up to the limit, and never more. Changing a guess doesn't add to it, and penciling changes nothing but a sheet. Every whole sheet reaches the limit, so all whole sheets look the same, whoever owns what.
- **Going again** (src/trips.stet, src/state.stet). While the next trip is boarding, going again leads to it and starts no other, however its code changes. A player who has no seat on it is turned away if it's full or its host removed them, and otherwise gets one. Every removal of a person is remembered.
- **Giving up a seat** (src/boarding.stet). Just that seat goes, and the others stay in order.
- **Codes** (src/boarding.stet, src/state.stet). Joining by a code only works for the trip that has it now. Removing a person changes it, and each new code has at least 12 characters.
- **Limits** (src/state.stet, src/home.stet). Each new trip or remark is counted against its maker, who gets at most 200 and 2,000 a day. That's also checked on every write. A home screen lists at most 36 trips at a time.
- **Who sees a trip** (src/showing.stet, src/chatter.stet, src/home.stet). Only its players can open its screen or its chatter, and only they are listed as going again. Your home screen lists no one else's trips. You're sent the saved load and turns and your own bags, and everyone's bags and guesses once all have handed in. That no other request shows an outsider a trip's roof or chatter is only tested.
- **The secrets** (src/access.stet, src/secrecy.stet). You're shown another player's bags and guesses only if you're on that trip, and everyone on it has handed in. Until then, and for good if the trip is called off:
  - Whatever those bags and guesses are, you get the same replies and refusals, and your requests save the same things. The one exception is a sheet's progress on the trip's screen.
  - A robot or a stand-in plays without looking at them. The others see only its turn, or that it has handed in.
  - Setting off shows everyone only the load and who goes first. That a bag's place in the load doesn't give its owner away depends on the shuffle, which is only tested.

### Where the proofs stop
- They take Stet's store, sign-in and random numbers on trust. Whoever runs the server can read its data files.
- Apart from the bump's, they say nothing of a request that panics. None says how long a reply takes.
- The store's rules are about changes, so trips that were saved before a rule was added aren't checked against it. A removal from before removals were saved isn't remembered, and "Go again" can't find that trip.
- No one claim runs from the deal to the end of a trip. The proofs about right guesses and about the limit on progress suppose that the hands are as they were dealt, and that no bag has two owners, falls twice or is on a sheet twice. Each of those is proved by itself.
- The proofs about secrets name the game's requests one by one, and leave out those for accounts. A new one isn't covered until it's added to src/secrecy.stet, though the compiler won't let it open a hand or a sheet by itself until src/main.stet lists it.
- The limits are for each account, and anyone can create more accounts. A new table isn't limited until the rule counts its rows.
- How someone plays can still hint at their bags, and that goes for a robot or a stand-in too. That's the game.

## What's only tested
- That the shuffle is even, over 20,000 deals for three players, and that the luck of a robot or a stand-in doesn't come from the time.
- That codes are random.
- That names are tidied alike on a trip, an invitation, the header and People, that players' names can be told apart, and that People keeps each address apart from its name.
- That a fair request to plan, join or leave a trip, arrange its seats, talk or start the next trip is accepted.
- That a removal leaves the other seats in order and doesn't show that player the new code, and that the right players are listed as back in the van.
- That the home screen's pages list all of your trips, and the status and result that it gives for each.
- How well robots and stand-ins play, and that they do play when they're due, after four seconds. That their sheets are whole is checked on every hand-in.
- That a staller can't keep a trip from moving. That rests on a stand-in playing within the ten seconds, and on its catching someone who naps and wakes in turn.
- That a screen is told who is napping, who is awaited and whose sheet a stand-in handed in. Those, and the rules for naps, are compared with a plain model over random comings and goings.
- That a trip which was saved without a pace opens as Slow. The test is of the default, and an older release's data was opened by hand.
- That the exports for accounts give away no secret. Scenes are played twice, with different owners or guesses, and the replies are compared. They don't reach the export that resets a password.
- All that the page shows, including the words for progress and where they appear, a hidden tab's title, whom a sheet is waiting for, and the pause after it moves. The game on it is also compared with a plain model over whole trips. The animations have no tests.
- Old screens, simultaneous requests, lost replies, crashes and restarts.

That only staff can set someone else's name is checked on every write, and isn't proved.

## Where things are
- share/ has the game itself, which both sides use: its terms, the roof rack and the scoring. Its rulebook.stet is only for proofs.
- src/ is the server. Start at trip.stet and state.stet, which have the data and its rules, and access.stet, which says who may see and do what.
- site/ is the page. site/src/trip_screen.stet puts a trip together.

The page uses Stet's look, icons, avatars, dialogs, toasts, tabs and data table. It leaves extra/sortable, which lets any row go anywhere in a list, where a turn moves only a top bag, and only to the top of a pile.

## Putting it online
Stet's pages are experimental, and `stet doc KNOWN.pages` lists their known bugs.

For a hosting service, run `stet release --verify --target x86_64-linux-gnu` and then `stet deploy docker`, which adds a Dockerfile and out/backup. Ship everything in out/, and give it these settings. `stet doc DEPLOY BACKUPS` has the rest.
- HOST=0.0.0.0 serves other machines, and PORT is 8080 by default. HOSTS lists the names that people call it by, separated by commas, such as notes.example.com or a router's nas.lan or nas.fritz.box. The server refuses any other, apart from an address or a local name such as localhost.
- STET_BEHIND_PROXY=https says that a proxy in front of it handles TLS. With no proxy, as on a local network, set it to `none`. Passwords and cookies then travel unencrypted.
- DATA is the folder that it saves in, which has to be on a disk that lasts. After the first start, set DATA_THERE=1, so that it won't start empty if that disk is missing. Back it up with `out/backup --from FOLDER --to NEW_FOLDER`, and never with cp.
- ADMIN_EMAIL and ADMIN_PASSWORD add an admin. Use an address that's yours, since its mail can reset the password. If no admin can sign in, a new address adds another.
- SMTP is the mail relay's HOST:PORT, and SMTP_LOGIN is user:password@HOST if it needs a login. MAIL_FROM is the sender's address, and SITE_URL is where a mail's links lead.
