# Notes

## Open questions
- **Should a nap that you chose still end at once, when the trip has already waited its whole wait for you?** It does. Carrying on is refused during such a nap, so a script that naps and wakes in turn can get presses refused until its stand-in catches it napping. That's down to chance, and usually takes seconds. Treating that nap as one that carrying on began would make it certain.

## Rules that always hold

### Who may see and do what
- A **visitor** can read how to play, create an account and sign in.
- **Anyone who is signed in** can plan a trip, and is then its host. With a trip's code, they can see its name and its host's, and take a seat until it leaves.
- A **player** sees the trips that they have a seat on, and no others, apart from which of a finished trip's players are on the next. They can give up their seat until the trip leaves.
- Only the **host** can start a trip, change its pace, add a robot or remove another player.
- A **robot** is a player that the server plays for. It knows only what a person in its seat would.
- A **stand-in** is the server playing for a person who is napping. It knows only what that person does.
- **Staff and admins** look after accounts. They see no more of a trip than anyone else, and have no more right to call one off or carry it on.

### Names
- No name can change how an address reads, or pass for one. People shows each account's real address, set apart from its name.
- No name shows as nothing on any screen, within the limits in README.md.

### The trip
- A trip leaves with two to five players. Nobody has two seats, and nobody is given one without asking for it.
- A trip leaves with each of 28 bags loaded once, in four piles of seven, and with a hand for every seat. No bag has two owners.
- The bags that are in no hand belong to a hitchhiker, who takes no turns and has no score.
- Giving up a seat leaves the others in order, and so does a removal.
- Once a trip has left, its players, their order and the owners of its bags never change.
- Nobody but their stand-in takes another person's turn, and a turn is never changed or taken back.
- A turn moves one top bag to another pile, and puts the only strap on one pile.
- Each bump removes exactly one bag: the top one of the tallest pile that isn't strapped. In a tie it takes the rearmost.
- A strapped pile never loses a bag to a bump, and no bag vanishes or is doubled.
- A trip is ten miles long, with one turn and one bump to a mile. The first mover is drawn at random, and some players may get one turn more than the rest.
- A player scores two points for each of their bags that arrives, and one for each right guess.

### Pace and naps
- A trip is Live, with a wait of 3 minutes, or Slow, with one of 24 hours. That can only change while it's boarding.
- A trip is **waiting for** the awake person whose turn it is or, after the tenth mile, every awake person who hasn't handed in.
- **Standing still** is counted from the latest of setting off, a turn and a hand-in, including a robot's or a stand-in's. Chatter, penciled guesses, napping, waking and restarts don't reset the count.
- Once the van has left, a person who hasn't handed in can take a nap.
- Once a trip has stood still for its pace's wait or more, any awake person aboard whom it isn't waiting for can carry on without those whom it is, who all then nap.
- Nobody naps in any other way. So nobody is made to nap by another until the trip has stood still for its whole wait, and is waiting for them.
- Someone who has just woken gets no wait of their own.
- Someone napping can watch, talk and pencil in, but can't take a turn or hand in. Until the trip ends they, and nobody else, can end the nap.
- A nap that you chose can be ended at once. One that carrying on began can't be ended until the next turn or hand-in, or until ten seconds have passed if that's sooner.
- No one player can keep a trip from finishing, if another awake player keeps carrying on.
- Any other such request is refused with the reason, and changes nothing.

### Stand-ins
- A stand-in acts only for someone who is napping. What it does stands, and the seat, bags, score and any win stay the person's.
- It hands in only when every awake person has. It never changes a guess that its person penciled, and fills in the rest.
- A turn or a sheet is marked as a stand-in's exactly when the stand-in took it or handed it in.

### Progress
- From the tenth bump until the trip ends, everyone aboard sees the **progress** of each person who hasn't handed in, napping or not. Nobody else does, and there's none at any other time or for a robot.
- It's how many bags they've penciled a guess for, on the road or since, up to the limit under Secrets. Changing a guess isn't progress, and a sheet is never shown as further along than it is.
- Progress changes nobody's rights.

### Calling off
- The host may call a trip off until its first turn is taken, and at any time before it finishes if every other player is a robot. Someone napping still counts as a person, and a host who is napping keeps both rights.
- Once the van has left, an unfinished trip that has stood still for 24 hours or more may be called off by any awake person aboard whom it isn't waiting for, whatever its pace. So a loser can't stall and then end it.
- Any other request to call off is refused with the reason, and changes nothing. So once a turn has been taken on a trip with two or more people, nobody can call it off until it has stood still for 24 hours.
- A trip that's been called off goes no further, and never shows whose a bag was, or any score.

### Going again
- While the next trip is boarding, "Go again" never starts a second one, and never seats someone whom its host removed.

### Secrets
- Until everyone's final guesses are in, nobody is shown who owns a bag that isn't theirs, even one that has fallen. Nor are they shown another player's guesses, or any score. Naps and stand-ins make no exception.
- Progress is all that shows of another player's sheet. It stops at the fewest guesses that any hand on that trip could need, so it never tells how many of the lost bags are theirs. That comes before keeping the count moving.
- Nobody but their stand-in writes or hands in another person's guesses.
- Guesses are handed in only after the tenth mile, as a whole sheet, and can't be changed afterward. That goes for a robot and a stand-in too.
- A robot or a stand-in uses no other player's secrets. Its luck is secret: it doesn't come from anything that a player is sent.

## Other rules
- Everyone is dealt as many bags as each other player, and as many in the top three rows, where most of the danger is.
- The shuffle is even, so no place on the roof favors one player.
- The strap may stay on the pile where it was. A bag has to be moved on every turn.
- A guess can be penciled in as soon as a bag falls. Handing in takes one for every lost bag that isn't your own. Your own lost bags earn nothing.
- Players with the same score share a place, so a trip can have several winners.
- The van doesn't leave if the names in its seats aren't those that the host was looking at.
- A trip's code has 12 characters, so that a stranger can't guess it. A trip that was saved with one of six keeps it.
- Removing a player gives the trip a new code, which works for anyone who's given it, even that player. The host can't leave, and calls the trip off instead.
- Every account's name is tidied wherever it's shown, on a trip or outside one. It loses extra spaces, changes of direction, and anything invisible or any loose accent that a word starts with. The Braille blank, U+2800, counts as a space. A name with nothing left is shown as "Player". A seat keeps the name that it was taken with.
- A second player with the same name gets a number after it on that trip, as in "Sam 2". Case, extra spaces and invisible characters don't make a name different. Letters that only look alike do make different names, so "Sam" with a Cyrillic a gets no number.
- In one day, by UTC, a person can host 200 new trips and make 2,000 remarks. After that they can still join trips and play. Nothing is deleted, and requests aren't throttled.
- A new trip is Live, and one that was saved before trips had a pace is Slow. Everyone aboard sees the pace.
- A robot or a stand-in acts once the trip has stood still for four seconds, so at once if that has passed. They hand in one at a time, robots first.
- Carrying on is refused while the trip is waiting for nobody, as when a robot or a stand-in is about to act.
- Until a trip ends, everyone aboard sees who is napping, and the napper's home screen says "Napping". The travel log and the replay mark a stand-in's turns, and the results mark a sheet that it handed in.
- A stand-in's hand-in is final, even if its person wakes before the trip ends.
- A trip's tab is titled "Your turn · The seaside" or "Your guesses are due · The seaside" while the trip is waiting for you, and otherwise has the trip's name. A hidden tab catches up within about a minute.
- Once the tenth bump has played, the guess sheet moves above the van and is brought into view. For one second after that, its buttons do nothing and look unavailable. A screen that's opened after the tenth mile has no such pause.
- Progress reads "Not started", then "1 guessed" and so on, and at its limit has a plus, as in "6+ guessed". It's beside each name in "In the van", your own included, and next to "Carry on without them" for those whom the trip is waiting for. A robot says "Guessing" until it hands in.
- Once you've handed in, your sheet names just the people whom the trip is waiting for, so no napper or robot. If there are none, it says "The last sheets are on their way."
- The results give the points that bags earned, the points that guesses earned, and their total.
- If the host goes missing while a trip is boarding, it goes on boarding, and "Go again" goes on leading to it. The others can give up their seats and plan a trip.
- Only a trip's players can read or add to its chatter, which shows the latest 100 remarks.
- The first player to press "Go again" hosts a new trip, with the same name, pace and robots, and no nap or stand-in. While that's boarding, the button leads to it, and "Already back in the van" lists its returning players, whoever has been removed. Once it has left or been called off, the next press starts another.
- "Go again" takes someone who has a seat on the next trip there. Someone whom its host removed, and who has no seat, is refused and told why, and isn't shown the new code. That holds even if they've since come back by the code and left again.
- If a next trip's code changed before removals were saved, nothing ties it to the finished trip. So "Go again" starts another, which it then keeps to.
- A trip's screen offers "Take a nap", "I'm back", "Carry on without them" and "Call off the trip" just to those who may use them, without a reload. It tells someone that they're napping even while they can't yet come back.
