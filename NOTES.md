# Notes

## Open questions about the spec
None.

## Rules that must always hold
1. Each key is under exactly one cup, or I can see it passing between two. Two keys never share a cup.
2. If I follow the moves that I'm shown, I get the answer.
3. Cups never overlap at all, and never jump, so I can always tell which is which.
4. A cup looks the same whether or not it hides a key.
5. The round is as long and as hard as I asked for, or I'm told that it can't be made.
6. The X-ray replays the same round as the puzzle beside it.
7. The cups and keys stay on the table, and no caption is cut off.
8. If a full disk or a read-only picture stops a new round being saved, I still have the old one.
9. A request that's too large is refused at once, and my old round stays as it was.
10. After I last see a key, even in a peek, its cup changes places at least once.
11. The puzzle never shows its seed, and nor does any picture of a game.
12. No puzzle in a game starts, or shows its answer, until I click for it.
13. Every round of a game is as fair as a lone round, since it's the very round that its options,
    level and own seed make alone.
14. My folder never mixes two games.
15. A refusal, a full disk or a read-only picture leaves my old game whole.
16. A game and a lone round leave each other's files alone.
17. A peek shows every key, at the cup that really has it.
18. Without `--peek`, no picture or answer sheet has any trace of one.
19. A file of mine is never replaced or removed, and a refusal leaves my folder as it was.
20. A round or a game is made or refused within 10 seconds, even in a busy folder.

## Other rules
- The length is in seconds of shuffling. A harder round fits more moves into the same time.
- The puzzle lifts the cups after its pause, or at "Reveal". So the answer is in its source, and a
  host shouldn't hand the file to a guest who would read it.
- A round needn't have every kind of move.
- A request for up to 12 cups and 5 keys, of 10 seconds or more, is met at every difficulty.
- A search that has taken 8 seconds gives up with exit 1, and suggests another seed or a smaller
  round. The machine's speed can decide whether that happens, but never which round a seed makes.
  A game's rounds share those 8 seconds.
- Cups stand in staggered rows, and move only with their neighbors. A cup's number is that of the
  place where it's standing, in reading order.
- Swaps, turns and feints are chosen without looking at the keys, so some move only decoys. Harder
  rounds have more feints, and more moves at once.
- A handoff goes to an empty cup, so there are none if every cup has a key. It lasts at least 0.8
  seconds, and ends within the first 60% of the shuffle, since it shows where its key is. A short
  round may have none, and so may an easy one of under about 15 seconds.
- The scales for speed and closeness run on past 1 and 10, so the easiest and hardest rounds may
  have a level such as -0.4 or 11.1.
- Two cups can't make a three-way turn, so they only swap, feint and hand off.
- The keys are shown for 2.5 seconds at the start, and half a second more for each key.
- A peek comes at the first break between moves that's at or after half of the length. It isn't a
  move, and adds to neither the length nor the answer sheet's times. Unless rule 10 forbids it, the
  round is the one that its options and seed make without `--peek`.
- In a peek the cups take half a second to rise, stay up for as long as at the start, take half a
  second to come down, and rest for 0.6 seconds. The headline is "Take a peek!" until they're down,
  and for the rest it's the one that the picture opens with.
- Keys are lettered from A. Their colors repeat after seven.
- The last headline lists the answer for up to five keys. With more, the lifted cups show it.
- A headline that's too long for the picture is set in smaller letters.
- A read-only picture isn't replaced, nor is a file that can't be read to see whose it is. To
  replace a round, the disk needs room for both at once.
- A file whose first line is too long to read within the run's 8 seconds counts as mine.
- A picture keeps the permissions of the one that it replaces. A link of that name is replaced, or
  refused if it leads out of the folder. What it leads to is left alone.
- A kill, a power cut or a disk error at the moment that the pictures are put in place may leave a
  puzzle with no X-ray. Any hidden drafts that it leaves are removed by the next lone round, or a
  game's by the next game.
- A game's buttons are in a strip below the table, so its pictures are a little taller. Each button
  has a place of its own, so the second half of a double click lands on nothing.
- In a game, a length over 60 is refused with a game's limit however large it is, and any `--pause`
  is refused as a pause, whatever its value.
- A game's seed is too large if its last round's would be over 9223372036854775807.
- A game's files are card.svg, and round-N.svg and round-N-xray.svg for N from 1 to 12. Any other
  name, such as round-13.svg or round-01.svg, is left alone.
- If any of those names is a read-only picture or a folder, a game is refused with exit 3, even if
  it would only have removed it. To replace a game, the disk needs room for both at once.
- A round or a game waits for another run that's saving in its folder, but gives up with exit 3 once
  its own 8 seconds are over, counting the search.
