# Notes

## Open questions
- **What if someone never takes their turn, or never hands in?** The brief hides the owners until all the guesses are in, so the trip waits, with no time limit. Its host can call it off, and then the owners are never shown. If it's the host who has gone, or been disabled, the trip stays under way for good, and not even an admin can end it. The alternative is to let any player call off a trip that has stood still for some days.
- **May a host who is losing call the trip off?** They can, until the last sheet is in, and then nobody gets a score. The alternative is to allow that only once the trip has stood still.
- **Is a mile one turn, or one round?** It's one turn here. So with three or four players, some get one turn more than the rest. Who goes first is drawn at random. Among robots, the best place in the order loses about a quarter of a bag less than the worst.
- **What if every bag is under the strap?** A bump has to remove a bag, so the van starts with 28, in four piles of seven. Ten turns are too few to gather those in one pile.
- **Does every bag belong to a player?** With two players there would be nothing to guess. So some belong to a hitchhiker, who takes no turns and has no score.
- **What is each thing worth?** Two points for each of your bags that arrives, and one for each right guess.
- **Should "Go again" still find the next trip after a removal?** It doesn't, which keeps the removed player out. But the next press then starts a rival trip, even for someone who already has a seat, and those who come later join that one. The alternative is to save who was removed, and turn only them away.
- **Are 12 characters too many for a code?** Six could be found by trying them. A shorter code would take a limit on wrong tries, and on who may create an account.
- **How much may one person store or send?** The daily limits below are a guess, and come to about 3 MB for an account. Trips and chatter are never deleted, and nothing limits how fast an account sends requests, whose writes each add to the log. The alternatives are to delete old trips, and to set `calls_per_tenant_per_second`.
- **Should letters that look alike make two names the same?** They don't, so "Sam" with a Cyrillic a gets no number.

## Rules that always hold

### Who may see and do what
- A **visitor** can read how to play, create an account and sign in.
- **Anyone who is signed in** can plan a trip, and is then its host. With a trip's code, they can see its name and its host's, and take a seat until it leaves.
- A **player** sees the trips that they have a seat on, and no others, apart from which of a finished trip's players are on the next. They can give up their seat until the trip leaves.
- Only the **host** can start a trip, call it off, add a robot or remove another player.
- A **robot** is a player that the server plays for. It knows only what a person in its seat would.
- **Staff and admins** look after accounts. They see no more of a trip than anyone else.

### The trip
- A trip leaves with two to five players. Nobody has two seats, and nobody is given one without asking for it.
- A trip leaves with each bag loaded once, and with a hand for every seat. No bag has two owners.
- Once a trip has left, its players, their order and the owners of its bags never change.
- Nobody takes another person's turn, and a turn is never changed or taken back.
- A turn moves one top bag to another pile, and puts the only strap on one pile.
- Each bump removes exactly one bag: the top one of the tallest pile that isn't strapped. In a tie it takes the rearmost.
- A strapped pile never loses a bag to a bump, and no bag vanishes or is doubled.
- A trip is ten miles long, with one turn and one bump to a mile.
- A trip that's been called off goes no further, and one that's finished can't be called off.

### Secrets
- Until everyone's final guesses are in, nobody is shown who owns a bag that isn't theirs, even one that has fallen. Nor are they shown another player's guesses, or any score.
- Nobody writes or hands in another person's guesses.
- Guesses are handed in only after the tenth mile, as a whole sheet, and can't be changed afterward. That goes for a robot too.
- A robot's luck is secret: it doesn't come from anything that a player is sent.

## Other rules
- Everyone is dealt as many bags as each other player, and as many in the top three rows, where most of the danger is.
- The strap may stay on the pile where it was. A bag has to be moved on every turn.
- A guess can be penciled in as soon as a bag falls. Handing in takes one for every lost bag that isn't your own. Your own lost bags earn nothing.
- Players with the same score share a place, so a trip can have several winners.
- The van doesn't leave if the names in its seats aren't those that the host was looking at.
- A trip's code has 12 characters, so that a stranger can't guess it. A trip that was saved with one of six keeps it.
- Removing a player gives the trip a new code. The host can't leave, and calls the trip off instead.
- A second player with the same name gets a number after it, as in "Sam 2". Case, extra spaces and invisible characters don't make a name different, and one with nothing to see is shown as "Player".
- In one day, by UTC, a person can host 200 new trips and make 2,000 remarks. After that they can still join trips and play.
- A robot waits four seconds before its turn, and before it hands in.
- Only a trip's players can read or add to its chatter, which shows the latest 100 remarks.
- The first player to press "Go again" hosts a new trip, with the same name and robots. The others join it by that button until it leaves or its code changes, and after that it starts another.
