# Notes

## Open questions about the spec
None.

## Rules that must always hold
1. Each key is under exactly one cup, or I can see it passing between two. Two keys never share a cup.
2. If I follow the moves that I'm shown, I get the answer.
3. Cups never overlap at all, and never jump, so I can always tell which is which.
4. A cup looks the same whether or not it hides a key.
5. The cups and keys stay on the table, and no caption is cut off.
6. After I last see a key, even in a peek, its cup changes places at least once.
7. A peek shows every key, at the cup that really has it. There's no trace of one unless I ask for it.
8. The puzzle never shows its seed, and nor does any picture of a game.
9. No puzzle in a game starts, or shows its answer, until I click for it.
10. Every round of a game is as fair as a lone round, since it's the very round that its options,
    level and own seed make alone.
11. Within 10 seconds, even in a busy folder, I get a round or a game that's as long and as hard as I
    asked for, or I'm told that it can't be made. A request that's too large is refused at once.
12. An X-ray replays the same round as the puzzle beside it, and my folder never mixes two games.
13. A file of mine is never replaced or removed, and a game and a lone round leave each other's files
    alone. A refusal, a full disk or a read-only picture leaves my folder as it was, with my old round
    or game whole.

## Other rules
### Rounds
- A request for up to 12 cups and 5 keys, of 10 seconds or more, is met at every difficulty.
- The machine's speed can decide whether a search gives up, but never which round a seed makes.
- Cups stand in staggered rows, and move only with their neighbors. A cup's number is that of the
  place where it's standing, in reading order.
- Swaps, turns and feints are chosen without looking at the keys, so some move only decoys. A harder
  round fits more moves into the same time, with more feints and more moves at once.
- A round needn't have every kind of move. Two cups can't make a three-way turn. A handoff goes to an
  empty cup, so there are none if every cup has a key, and an easy round of under about 15 seconds may
  have none either.
- The scales for speed and closeness run on past 1 and 10, so the easiest and hardest rounds may
  have a level such as -0.4 or 11.1.

### Pictures
- The keys are shown for 2.5 seconds at the start, and half a second more for each key.
- In a peek the cups take half a second to rise and half a second to come down, and then rest for 0.6
  seconds. The headline is "Take a peek!" until they're down, and for the rest it's the one that the
  picture opens with.
- Keys are lettered from A. Their colors repeat after seven.
- The last headline lists the answer for up to five keys. With more, the lifted cups show it.
- A headline that's too long for the picture is set in smaller letters.
- A game's buttons are in a strip below the table, so its pictures are a little taller. Each button
  has a place of its own, so the second half of a double click lands on nothing.

### Options
- In a game, a length over 60 is refused with a game's limit however large it is, and any `--pause`
  is refused as a pause, whatever its value.
- A game's seed is too large if its last round's would be over 9223372036854775807.

### Saving
- A game's files are card.svg, and round-N.svg and round-N-xray.svg for N from 1 to 12. Any other
  name, such as round-13.svg or round-01.svg, is left alone.
- A save is refused with exit 3 if one of its names is a folder, a read-only picture, or a file that
  can't be read to see whose it is. That's so even if a game would only have removed it.
- A file whose first line is too long to read within the run's 8 seconds counts as mine.
- To replace a round or a game, the disk needs room for the old one and the new one at once.
- A picture keeps the permissions of the one that it replaces. A link of that name is replaced, or
  refused if it leads out of the folder. What it leads to is left alone.
- Hidden drafts that an interrupted round leaves are removed by the next lone round, and a game's by
  the next game.
