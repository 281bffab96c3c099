# Reviews

## 2027-01-08, at 4bca8b4
One small bug, in players' names. I found none in the bump, the scores, the secrets, naps or progress.

### Bugs
**1. A blank character gets past the rule on names.**
- **Input.** Four people whose accounts are named `Sam`, `Sam` followed by U+2800, U+2800 alone, and `Hitchhiker` followed by U+2800 board one trip, in that order. U+2800 is the Braille blank, which is drawn as a space, and which people paste to get an empty name.
- **Right answer.** They're shown as "Sam", "Sam 2", "Player" and "Hitchhiker 2". NOTES.md says that extra spaces and invisible characters don't make a name different, and that one with nothing to see is shown as "Player". Its one exception is for letters that look alike, and this is no letter.
- **What it did.** No name was numbered or replaced. In Chromium, "In the van" shows two Sams, a player with no name, and one called Hitchhiker. Each row of the guess sheet has an empty button and two that read "Hitchhiker", so a guess can go to the wrong owner. The travel log has lines such as " moved the paints from A to B", with nobody named.

### For the owner to decide
README.md or NOTES.md allows each of these. I tried them, and they could hurt a player.
- **Look-alike letters.** "Sam" with a Cyrillic a sits beside "Sam" with no number. Their buttons on a guess sheet are identical until one is pressed.
- **Carrying on can send someone to nap who wasn't named.** After the tenth mile, Cy is napping and Ann has handed in. Three minutes later she reads "Still waiting for bo (Not started)" and presses "Carry on without them". Cy presses "I'm back" just before that arrives. Both then nap, and their stand-ins hand in for good within seconds. That follows from giving no wait to someone who has just woken, but Ann was never shown that her choice included Cy.
- **Progress stops early.** On a trip of two it reads "1+ guessed" for one guess and for a whole sheet, so a friend who wandered off after one hunch looks like one who is nearly done. It's the open question in NOTES.md.
- **A missing host blocks "Go again" for good.** Ten days after Ann pressed it and left, it still led Bo to her trip, where he could neither set off nor call it off. He has to plan a trip and send everyone its code.
- **A removal from before removals were saved.** With data from c1849ad, where Ann had removed Cy from the next trip, "Go again" started a second trip and seated Cy on it with her.

### What I tried
- **The built server, against a model of my own.** 120 whole trips of two to five players, with emptied and very tall piles and random hunches. The lost bags, progress, scores and winners all agreed. Every turn and hand-in was sent twice at once, each turn by the other players and a stranger too, and just one was saved.
- **Restarts and load.** Kills after the tenth mile lost nothing. 190 trips of robots and a napper, with a kill midway, all finished in about a minute. An older release's trip opened as Slow, with its hunches and progress.
- **Odd requests.** Seats that don't exist, a sheet of 40,000 guesses, a code of 1.9 MB, bad cursors, odd titles, a repeated request, simultaneous presses of "Go again", a disabled napper, and joining with an invited address.
- **Secrets.** I watched a real page's traffic while another player penciled a whole sheet. Nothing came once the count had reached its limit.
- **The page.** Changing a guess while requests were late, lost, repeated or offline always kept the last press, and a long outage was reported. I also tried being removed and coming back with the screen open, and a pile of 17 with 100-character names at 390 wide. At 320 wide, a napping host's own name shrinks to nothing in "In the van", though "you" still marks the row.

## 2027-01-08, at 3c15d91
A second look at the same code, mostly at accounts, the lobby, the home screen, mail and a real browser. Two bugs, both in how an account's name is shown outside a trip.

### Bugs
**1. A stranger can show up in People under someone else's address, and be made admin in their place.**
- **Input.** A stranger creates an account by the usual form. Their name is `Ed Smith`, a space and U+202E, the right-to-left override. Their address is `moc.elpmaxe@htims.de`, so they need a mailbox at the victim's address spelled backward. An admin who means to promote ed.smith@example.com then opens People.
- **Right answer.** The row shows the address that the account confirmed, whatever its name is. Anyone can choose any name, so the address is all that staff have to go by.
- **What it did.** In Chromium the row reads "Ed Smith (ed.smith@example.com)". If the real Ed has joined too, their rows look the same. "Make admin" on that row promoted the stranger, who then disabled the admin.

**2. An invitation can name no host, or a different one from the trip's.** This one is small.
- **Input.** One host's account is named U+00AD, the soft hyphen, and another's is U+202E followed by `Ann`. Each plans a trip, and a friend opens its link.
- **Right answer.** "A road trip with Player" and "A road trip with Ann", as those trips name their hosts. NOTES.md says that a code shows the host's name, that invisible characters don't make a name different, and that one with nothing to see is shown as "Player".
- **What it did.** The first reads "A road trip with", and the second "A road trip with nnA".

### For the owner to decide
No rule forbids these. I saw each of them, and they could hurt someone.
- **A disabled admin's invitations still work.** An admin invited a spare address as an admin, and was then disabled. The link still made a working admin. People lists the invitation, but not who sent it.
- **A script can defeat "Carry on without them".** README.md lets a stand-in take up to a second. Bo stalled on his turn and sent "I'm back" in a loop, which undid all 40 of Ann's tries. So a loser can leave the others nothing but calling off, with no scores. Tapping it on the page was too slow, six times out of six.
- **A tab in the background never says "Your turn".** Its title only changes once it's looked at. Di's still read "The seaside" three minutes into her turn, when Bo carried on and her stand-in took it.
- **The sheet moves under a finger.** It jumps about two seconds after the tenth bump. At 390 by 800, most taps in the next half second saved a guess for a different bag, with no notice. Two of them replaced an earlier hunch.
- **The results cut owners' names short,** even at 1280 wide. Bags of Christopher Jones and Christopher James are both tagged "Christopher …", and "Alexandra Smith 2" loses its number. Only the bag's color differs.
- **An expired invitation blocks its address.** Anyone else may create an account, but that person is refused, and "Forgot your password?" mails nothing. They're told to ask for a new invitation.
- **"Your turn" can be off the home screen.** With 30 newer trips boarding, the one that was waiting for Ann was only under "More trips under way".
- **A name that's given up is reused in the chatter.** After one Sam left the lobby and another came, both their remarks were signed "Sam".

### What I tried that held
- **Accounts.** Joining from a trip's link, odd addresses, a short password, inviting an address twice or one that's taken, staff inviting over an admin, and old links. When a session ended under an open trip and another player signed in, they saw only their own bags and no draft.
- **Mail, through a relay on loopback.** Refused and deferred addresses didn't hold up the good ones. Mail that was stuck when the server was killed arrived after the restart.
- **Callers at once.** In 100 lobbies, joining, leaving, a removal, a robot and setting off all raced, and the seats agreed with the replies. The daily limits stopped at exactly 200 and 2,000 with 50 requests at a time.
- **The data.** A journal that was cut short or had one bit changed was refused with the reason, and so was a second server on the same folder.
- **Chromium.** Ten miles by keyboard, dark and forced colors, a phone on its side, eight tabs, plain HTTP under a local name, the pages of past trips, a double click on "I'm back", going Back with the call-off dialog open, and being sent to nap halfway through a turn. Remarks typed faster than a slow network could send them were sent, or quoted in a notice.
- **Not tried.** Docker and backups, since `stet deploy docker` needs a tool that wasn't installed.
