# Notes

## Open questions
- **What if the host goes missing while a trip is boarding?** Nobody else can call it off until it has left, so it goes on boarding, and "Go again" goes on leading to it. The others can give up their seats and plan a trip. The alternative is to let them call it off after 24 hours too.
- **May the player whom everyone is waiting for call the trip off?** They may, like anyone aboard. So someone who is losing can stall for 24 hours and then end it. The alternative is to give that right only to the others.
- **What about a next trip whose code changed before removals were saved?** Nothing saved ties it to the finished trip, or says who was removed. So "Go again" starts another, which it then keeps to. Guessing by the trip's name could seat someone who was removed.

## Rules that always hold

### Who may see and do what
- A **visitor** can read how to play, create an account and sign in.
- **Anyone who is signed in** can plan a trip, and is then its host. With a trip's code, they can see its name and its host's, and take a seat until it leaves.
- A **player** sees the trips that they have a seat on, and no others, apart from which of a finished trip's players are on the next. They can give up their seat until the trip leaves.
- Only the **host** can start a trip, add a robot or remove another player.
- A **robot** is a player that the server plays for. It knows only what a person in its seat would.
- **Staff and admins** look after accounts. They see no more of a trip than anyone else, and have no more right to call one off.

### The trip
- A trip leaves with two to five players. Nobody has two seats, and nobody is given one without asking for it.
- A trip leaves with each of 28 bags loaded once, in four piles of seven, and with a hand for every seat. No bag has two owners.
- The bags that are in no hand belong to a hitchhiker, who takes no turns and has no score.
- Giving up a seat leaves the others in order, and so does a removal.
- Once a trip has left, its players, their order and the owners of its bags never change.
- Nobody takes another person's turn, and a turn is never changed or taken back.
- A turn moves one top bag to another pile, and puts the only strap on one pile.
- Each bump removes exactly one bag: the top one of the tallest pile that isn't strapped. In a tie it takes the rearmost.
- A strapped pile never loses a bag to a bump, and no bag vanishes or is doubled.
- A trip is ten miles long, with one turn and one bump to a mile. The first mover is drawn at random, and some players may get one turn more than the rest.
- A player scores two points for each of their bags that arrives, and one for each right guess.

### Calling off
- The host may call a trip off until its first turn is taken, and at any time before it finishes if every other player is a robot.
- Once the van has left, any person aboard may call off an unfinished trip that has stood still for 24 hours or more. That's counted from the latest of setting off, a turn and a hand-in, a robot's included. Chatter, penciled guesses and restarts don't reset the count.
- Any other request to call off is refused with the reason, and changes nothing. So once a turn has been taken on a trip with two or more people, nobody can call it off until it has stood still for 24 hours.
- A trip that's been called off goes no further, and never shows whose a bag was, or any score.

### Going again
- While the next trip is boarding, "Go again" never starts a second one, and never seats someone whom its host removed.

### Secrets
- Until everyone's final guesses are in, nobody is shown who owns a bag that isn't theirs, even one that has fallen. Nor are they shown another player's guesses, or any score.
- Nobody writes or hands in another person's guesses.
- Guesses are handed in only after the tenth mile, as a whole sheet, and can't be changed afterward. That goes for a robot too.
- A robot's luck is secret: it doesn't come from anything that a player is sent.

## Other rules
- Everyone is dealt as many bags as each other player, and as many in the top three rows, where most of the danger is.
- The shuffle is even, so no place on the roof favors one player.
- The strap may stay on the pile where it was. A bag has to be moved on every turn.
- A guess can be penciled in as soon as a bag falls. Handing in takes one for every lost bag that isn't your own. Your own lost bags earn nothing.
- Players with the same score share a place, so a trip can have several winners.
- The van doesn't leave if the names in its seats aren't those that the host was looking at.
- A trip's code has 12 characters, so that a stranger can't guess it. A trip that was saved with one of six keeps it.
- Removing a player gives the trip a new code, which works for anyone who's given it, even that player. The host can't leave, and calls the trip off instead.
- A second player with the same name gets a number after it, as in "Sam 2". Case, extra spaces and invisible characters don't make a name different, and one with nothing to see is shown as "Player". Letters that only look alike do make different names, so "Sam" with a Cyrillic a gets no number.
- In one day, by UTC, a person can host 200 new trips and make 2,000 remarks. After that they can still join trips and play. Nothing is deleted, and requests aren't throttled.
- A robot waits four seconds before its turn, and before it hands in.
- Only a trip's players can read or add to its chatter, which shows the latest 100 remarks.
- The first player to press "Go again" hosts a new trip, with the same name and robots. While that's boarding, the button leads to it, and "Already back in the van" lists its returning players, whoever has been removed. Once it has left or been called off, the next press starts another.
- "Go again" takes someone who has a seat on the next trip there. Someone whom its host removed, and who has no seat, is refused and told why, and isn't shown the new code. That holds even if they've since come back by the code and left again.
- A trip's screen offers "Call off the trip" just to those who may use it.
