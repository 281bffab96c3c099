# Reviews

## 2027-01-08, at 4bca8b4
One small bug, in players' names. I found none in the bump, the scores, the secrets, naps or progress.

### Bugs
**1. A blank character gets past the rule on names.**
- **Input.** Four people whose accounts are named `Sam`, `Sam` followed by U+2800, U+2800 alone, and `Hitchhiker` followed by U+2800 board one trip, in that order. U+2800 is the Braille blank, which is drawn as a space, and which people paste to get an empty name.
- **Right answer.** They're shown as "Sam", "Sam 2", "Player" and "Hitchhiker 2". NOTES.md says that extra spaces and invisible characters don't make a name different, and that one with nothing to see is shown as "Player". Its one exception is for letters that look alike, and this is no letter.
- **What it did.** No name was numbered or replaced. In Chromium, "In the van" shows two Sams, a player with no name, and one called Hitchhiker. Each row of the guess sheet has an empty button and two that read "Hitchhiker", so a guess can go to the wrong owner. The travel log has lines such as " moved the paints from A to B", with nobody named.

### For the owner to decide
README.md or NOTES.md allows each of these. I tried them, and they could hurt a player.
- **Look-alike letters.** "Sam" with a Cyrillic a sits beside "Sam" with no number. Their buttons on a guess sheet are identical until one is pressed.
- **Carrying on can send someone to nap who wasn't named.** After the tenth mile, Cy is napping and Ann has handed in. Three minutes later she reads "Still waiting for bo (Not started)" and presses "Carry on without them". Cy presses "I'm back" just before that arrives. Both then nap, and their stand-ins hand in for good within seconds. That follows from giving no wait to someone who has just woken, but Ann was never shown that her choice included Cy.
- **Progress stops early.** On a trip of two it reads "1+ guessed" for one guess and for a whole sheet, so a friend who wandered off after one hunch looks like one who is nearly done. It's the open question in NOTES.md.
- **A missing host blocks "Go again" for good.** Ten days after Ann pressed it and left, it still led Bo to her trip, where he could neither set off nor call it off. He has to plan a trip and send everyone its code.
- **A removal from before removals were saved.** With data from c1849ad, where Ann had removed Cy from the next trip, "Go again" started a second trip and seated Cy on it with her.

### What I tried
- **The built server, against a model of my own.** 120 whole trips of two to five players, with emptied and very tall piles and random hunches. The lost bags, progress, scores and winners all agreed. Every turn and hand-in was sent twice at once, each turn by the other players and a stranger too, and just one was saved.
- **Restarts and load.** Kills after the tenth mile lost nothing. 190 trips of robots and a napper, with a kill midway, all finished in about a minute. An older release's trip opened as Slow, with its hunches and progress.
- **Odd requests.** Seats that don't exist, a sheet of 40,000 guesses, a code of 1.9 MB, bad cursors, odd titles, a repeated request, simultaneous presses of "Go again", a disabled napper, and joining with an invited address.
- **Secrets.** I watched a real page's traffic while another player penciled a whole sheet. Nothing came once the count had reached its limit.
- **The page.** Changing a guess while requests were late, lost, repeated or offline always kept the last press, and a long outage was reported. I also tried being removed and coming back with the screen open, and a pile of 17 with 100-character names at 390 wide. At 320 wide, a napping host's own name shrinks to nothing in "In the van", though "you" still marks the row.
