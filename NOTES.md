# Notes

These are the game's rules, a topic at a time. Those under **Always** must always hold. Those under **Also** are the others that neither SPEC.md nor README.md gives.

## Who may see and do what
**Always**
- A **visitor** can read how to play, create an account and sign in.
- **Anyone who is signed in** can plan a trip, and is then its host. With a trip's code, they can see its name and its host's, and take a seat until it leaves.
- A **player** sees just the trips that they have a seat on, apart from who is going again. They can give up their seat until the trip leaves.
- Only the **host** can start a trip, change its pace, add a robot or remove another player.
- **Staff and admins** look after accounts, and have no more rights over a trip than anyone else.
- A request to nap, wake, carry on or call off that these rules don't allow is refused with the reason, and changes nothing.

**Also**
- Only a trip's players can read or add to its chatter, which shows the latest 100 remarks.
- A trip's screen offers "Take a nap", "I'm back", "Carry on without them" and "Call off the trip" just to those who may use them, without a reload.

## Names
**Always**
- No name can change how an address reads, or pass for one. People shows each account's real address, set apart from its name.
- No name shows as nothing on any screen, within the limits in README.md.

**Also**
- An account's name is tidied wherever it's shown. It loses extra spaces, changes of direction, and anything invisible or any loose accent that a word starts with. The Braille blank, U+2800, counts as a space. A name with nothing left is shown as "Player".
- A seat keeps the name that it was taken with. A second player with the same name gets a number after it, as in "Sam 2". Case, extra spaces and invisible characters don't make a name different.

## Boarding
**Always**
- A trip leaves with two to five players. Nobody has two seats, and nobody is given one without asking for it.
- When someone gives up their seat or is removed, the others stay in order.

**Also**
- A trip's new code has 12 characters, so that a stranger can't guess it.
- Removing a person gives the trip a new code, which works for anyone who's given it, even that person.
- The host can't leave, and calls the trip off instead.
- The van doesn't leave if the names in its seats aren't those that the host was looking at.

## The road
**Always**
- A trip leaves with each of 28 bags loaded once, in four piles of seven, and with a hand for every seat. No bag has two owners. The bags that are in no hand belong to a hitchhiker, who takes no turns and has no score.
- Once a trip has left, its players, their order and the owners of its bags never change.
- A trip is ten miles long, with one turn and one bump to a mile. The first mover is drawn at random, and some players may get one turn more than the rest.
- A turn moves one top bag to another pile, and puts the only strap on one pile. Nobody but their stand-in takes another person's turn, and a turn is never changed or taken back.
- Each bump removes exactly one bag: the top one of the tallest pile that isn't strapped, and the rearmost in a tie. So a strapped pile never loses a bag to a bump. No bag vanishes or is doubled.

**Also**
- The strap may stay on the pile where it was.
- A trip's tab is titled "Your turn · The seaside" or "Your guesses are due · The seaside" while the trip is waiting for you, and otherwise has the trip's name.

## Guesses, secrets and scores
**Always**
- Until everyone's final guesses are in, nobody is shown who owns a bag that isn't theirs, even one that has fallen. Nor are they shown another player's guesses, or any score.
- Nobody but their stand-in writes or hands in another person's guesses.
- Every player hands in only after the tenth mile, with a whole sheet, which can't be changed afterward.
- A player scores two points for each of their bags that arrives, and one for each right guess.

**Also**
- A guess can be penciled in as soon as a bag falls. A whole sheet has one for every lost bag that isn't your own, and your own earn nothing.
- Once the tenth bump has played, the guess sheet moves above the van and is brought into view. For one second after that, its buttons do nothing and look unavailable. A screen that's opened after the tenth mile has no such pause.
- Once you've handed in, your sheet names just the people whom the trip is waiting for. If there are none, it says "The last sheets are on their way."
- The results give the points that bags earned, the points that guesses earned, and their total.

## Progress
**Always**
- From the tenth bump until the trip ends, everyone aboard sees the **progress** of each person who hasn't handed in, napping or not. Nobody else does, and there's none at any other time or for a robot. It's all that shows of another player's sheet.
- It's how many bags they've penciled a guess for, on the road or since. Changing a guess isn't progress, and a sheet is never shown as further along than it is.
- It stops at the fewest guesses that any hand on that trip could need, so it never tells how many of the lost bags are theirs. That comes before keeping the count moving.

**Also**
- It reads "Not started", then "1 guessed" and so on, and at its limit has a plus, as in "6+ guessed". It's beside each name in "In the van", your own included, and next to "Carry on without them" for those whom the trip is waiting for. A robot says "Guessing" until it hands in.

## Waiting
**Always**
- A trip's **pace** is Live, with a wait of 3 minutes, or Slow, with one of 24 hours. That can only change while it's boarding.
- A trip is **waiting for** the awake person whose turn it is or, after the tenth mile, every awake person who hasn't handed in. Any other awake person aboard is **kept waiting**.
- **Standing still** is counted from the latest of setting off, a turn and a hand-in, including a robot's or a stand-in's. Nothing else resets the count, not even waking.

**Also**
- A new trip is Live, and one that was saved before trips had a pace is Slow. Everyone aboard sees the pace.

## Naps
**Always**
- A nap begins in just two ways. Once the van has left, a person who hasn't handed in can take one. And once a trip has stood still for its pace's wait, anyone who is kept waiting can **carry on** without those whom it's waiting for, who all then nap.
- Someone napping can watch, talk and pencil in, but can't take a turn or hand in.
- Until the trip ends, the napper and nobody else can end a nap. One that they chose ends at once. One that carrying on began can't be ended until the next turn or hand-in, or for ten seconds if that's sooner.
- No one player can keep a trip from finishing, if another awake player keeps carrying on.

**Also**
- Carrying on is refused while the trip is waiting for nobody, as when a robot or a stand-in is about to act.
- Until a trip ends, everyone aboard sees who is napping, and the napper's home screen says "Napping". The trip's screen tells them so even while they can't yet come back.

## Robots and stand-ins
**Always**
- A **robot** is a player that the server plays for. A **stand-in** is the server playing for a person, and only while they're napping.
- Each knows only what a person in its seat would. Its luck is secret, and doesn't come from anything that a player is sent.
- What a stand-in does stands, even if its person then wakes. The seat, bags, score and any win stay the person's.
- A stand-in hands in only when every awake person has. It never changes a guess that its person penciled, and fills in the rest.
- A turn or a sheet is marked as a stand-in's exactly when the stand-in took it or handed it in.

**Also**
- Each acts once the trip has stood still for four seconds, so at once if that has passed. They hand in one at a time, robots first.
- The travel log and the replay mark a stand-in's turns, and the results mark its sheet.

## Calling off
**Always**
- The host, even while napping, may call a trip off until its first turn is taken, and at any time before it finishes if every other player is a robot. Someone napping still counts as a person.
- Once the van has left, anyone who is kept waiting may call off an unfinished trip that has stood still for 24 hours, whatever its pace. There's no other way, so a loser can't stall and then end it.
- A trip that's been called off goes no further, and never shows whose a bag was, or any score.

## Going again
**Always**
- While the next trip is boarding, "Go again" never starts a second one, and never seats someone whom its host removed.

**Also**
- The first player to press it hosts a new trip, with the same name, pace and robots, and no nap or stand-in. Once that has left or been called off, the next press starts another.
- Until then the button leads to that trip, even if its host has gone missing, and "Already back in the van" lists its returning players.
- Someone whom its host removed, and who has no seat there, is told why and isn't shown the new code. That holds even if they've since come back by the code and left again.
- If a next trip's code changed before removals were saved, nothing ties it to the finished trip. So "Go again" starts another, which it then keeps to.
