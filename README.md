# Follow the Hidden Key

Makes a party round in which guests follow keys hidden under shuffling cups. The cups swap, turn in
threes, feint and hand keys to each other, at the difficulty you choose. It writes two animated
pictures, which play in a web browser. Reload one to play it again.

- **puzzle.svg** shows the keys, covers them, shuffles, pauses for guesses, and then lifts the cups.
- **xray.svg** replays the round with glass cups, drawing each key's trail and naming its moves.

## Running it

    stet build -o hidden-key
    ./hidden-key --cups 5 --keys 2 --length 20 --difficulty 7 --seed 42 --out round1

It prints the round's score, which gives nothing away:

    5 cups, 2 keys, 42 moves in 20 seconds, seed 42
    Difficulty 6.8
      speed 7.1: a key's cup covers 5.1 cup sizes a second
      closeness 6.5: decoys pass 0.23 of a cup size from it

| Option | Default | Meaning |
|-|-|-|
| `-c`, `--cups` | 5 | 2 or more |
| `-k`, `--keys` | 1 | from 1 to the number of cups |
| `-l`, `--length` | 15 | seconds of shuffling |
| `-d`, `--difficulty` | 5 | from 1, slow and wide, to 10, fast and close |
| `-p`, `--pause` | 10 | seconds for guesses |
| `-o`, `--out` | this folder | where the two pictures go, replacing any that are there |
| `-s`, `--seed` | random | the same seed and options make the same round |
| `--answer` | | also print every move and the answer |

The score is the average of two levels, measured on the moves that carry a key. Speed goes from 1 at
2 cup sizes a second to 10 at 8. Closeness goes from 1 when the nearest decoy passes 0.46 of a cup
size away to 10 at 0.08. The number of cups and keys and the length aren't part of the score.

It exits with 1 if it finds no fair round, which can happen below about 6 seconds, with 2 for a wrong
option, and with 3 if it can't write.

## How sure it is

**Proved,** for the round that the pictures are drawn from:
- No move loses a key, adds one or leaves two under one cup.
- A key ends each move where its cup came to rest, or where it was handed off to. The cups end where
  the listed moves say, so the answer follows from either.
- No other move happens during a handoff.

**Checked on every run,** with a proof that no round can skip the checks:
- The keys start under different cups, and each handoff takes a key to an empty cup.
- During the shuffle, the circles around the cups never overlap, and no cup covers half its size in
  a fortieth of a second. Cups are checked 40 times a second, and it's proved that cups which pass
  don't overlap in between.
- The round has the cups, keys and length that you asked for, and scores within 0.25 of your
  difficulty. Every key's cup moves after the key was last seen. The scoring itself is only tested.

**Only tested:** the drawing. test/guest.py plays the saved pictures at 60 frames a second, follows
the cups by their positions alone, and has to reach the printed answer. It checks that the cups are
identical and never overlap, that a handed-off key is in plain view, and that the X-ray agrees with
the puzzle. Other tests check that an ordinary request can be met, and that a failing disk or a
second run never leaves a puzzle beside another round's X-ray.
