# Follow the Hidden Key

Follow the Hidden Key is a command that makes puzzles for a party. Your guests watch keys being
hidden under cups, and try to follow them while the cups swap, turn in threes, feint and hand keys to
each other. You choose the number of cups and keys, the length and the difficulty. The command saves
animated pictures that play in a web browser, with an X-ray replay to show what really happened.

You can make one round that plays by itself, or a game of several rounds that goes at your pace.
First build the command, in this folder:

    stet build -o hidden-key

## Making and playing a round

    ./hidden-key --cups 5 --keys 2 --length 20 --difficulty 7 --seed 42 --out round1

The command prints the round's seed and score, but not the answer, so you can play too:

    5 cups, 2 keys, 42 moves in 20 seconds, seed 42
    Difficulty 6.8
      speed 7.1: a key's cup covers 5.1 cup sizes a second
      closeness 6.6: decoys pass 0.22 of a cup size from it

It saves two pictures in the folder round1. Each starts as soon as you open it in a browser, and
plays again if you reload it.

1. Open **puzzle.svg** when the room is looking. It shows the keys, covers them, shuffles, pauses for
   guesses, and then lifts the cups.
2. Open **xray.svg** to replay the round with glass cups. It draws each key's trail and names its
   moves.

Keep the seed from your guests, since with the program it gives the answer. It's in the summary and
the X-ray, and not in the puzzle.

## Making and playing a game

    ./hidden-key --rounds 3 --difficulty 2 --final 7 --seed 42 --out party

The command prints each round's score:

    Game of 3 rounds: 5 cups, 1 key, 15 seconds each, seed 42
    Round 1: difficulty 2.2, 11 moves
    Round 2: difficulty 4.8, 19 moves
    Round 3: difficulty 6.9, 32 moves

Print **card.svg** on A4 for each guest to write their guesses on. Then open **round-1.svg** in a
browser, and use its buttons:

1. Click **Start** when the room is looking. The keys stay in view for a few more seconds.
2. Click **Reveal** when the last guess is in.
3. Click **X-ray** for the replay, which is round-1-xray.svg, or go straight to **Next round**. The
   replay ends with Next round too.

Other clicks do nothing, and reloading a puzzle returns to Start. You can move the folder, so long as
the files stay together and keep their names. None of a game's pictures has the seed.

A game has at most 5 keys and 60 seconds a round, and takes no `--pause`. Its levels rise evenly from
`--difficulty` to `--final`, rounded to whole levels with halves going up. `--final` can't be lower,
and needs at least two rounds. Round R is the round that the same options make alone, at its level,
with the seed plus 1,000,000 × (R − 1).

## Giving guests a peek

    ./hidden-key --peek --difficulty 2 --seed 2 --answer --out round1

With `--peek` the shuffle stops once, when half of its length has passed and the moves under way have
finished. The headline says "Take a peek!", and all the cups rise for as long as they're up at the
start. Then they come down, rest, and go on. The X-ray has the same peek. So does every round of a
game, with no click. The peek isn't a move, and its time isn't part of the length, as these lines of
the answer sheet show:

       6.7 s  swap 1 and 4
       8.1 s  peek
       8.1 s  swap 2 and 3

The moves, the score and the answer are those that the same options and seed make without `--peek`,
**unless the peek would give the answer away.** If some key wouldn't change places after it, you get
another round in which they all do, and a line on standard error says so. That's rare with the
default options, and common in a short, easy round with several keys. A seed still repeats its round,
if you keep `--peek`.

## Options

| Option | Default | Meaning |
|-|-|-|
| `-c`, `--cups` | 5 | from 2 to 50 |
| `-k`, `--keys` | 1 | from 1 to the number of cups |
| `-l`, `--length` | 15 | seconds of shuffling, up to 600 |
| `-d`, `--difficulty` | 5 | from 1, slow and wide, to 10, fast and close |
| `--rounds` | | make a game of this many rounds, from 1 to 12 |
| `--final` | `--difficulty` | the difficulty of a game's last round |
| `-p`, `--pause` | 10 | seconds for guesses in a lone round, up to 600 |
| `--peek` | | lift the cups halfway through, to show the keys again |
| `-o`, `--out` | this folder | where the pictures go |
| `-s`, `--seed` | random | the same seed and options make the same round, in the same version |
| `--answer` | | also print every move and the answer, for each round |

A round's score is the average of two levels, measured on the moves that carry a key. Speed goes by
equal factors from 1 at 2 cup sizes a second to 10 at 8. Closeness goes by equal steps from 1 when the
nearest decoy passes 0.46 of a cup size away to 10 at 0.08. Any other cup is a decoy, even one that
hides another key. The number of cups and keys and the length aren't part of the score.

## Your folder

A new round replaces the round in its folder. A new game replaces the game there, and removes its
extra rounds. A refusal, a full disk or a read-only picture leaves the old one whole.

The command replaces or removes an ordinary file only if it's one of its own pictures, which means
that its second line begins `<title>Follow the Hidden Key`. If any other file is in the way, such as
a card.svg that you drew, the command names it and leaves the folder as it was. Files that it
wouldn't touch never stop it. This rule doesn't cover a link with a picture's name, or the program's
hidden drafts, such as .card.svg.draft.

## When the command refuses

A round or a game is made or refused within 10 seconds, and even the largest usually takes under 2.

- **It exits with 1 if it finds no fair round,** and for a game it names the first such round. That
  can happen for a length below about 6 seconds, or up to about 10 for an easy round with dozens of
  keys. A very short round may need about twice the length to have a peek. The search also gives up
  after 8 seconds, which a very large round may take on a slow machine.
- **It exits with 2 if an option is wrong.**
- **It exits with 3 if it can't write,** if a file of yours is in the way, or if the folder is still
  busy with another run after 8 seconds. Those 8 seconds include the search.

## Limits that a host should know

- **Two cups can be easy to guess** in a round of under 10 seconds, and with a peek in a longer one
  too. For `--peek -c 2 -d 1 -l 11`, the key ended under the other cup from where it was last seen on
  70% of 400 seeds.
- **In an easy round with many cups, a key often moves just once** after it's last seen. A short, easy
  round may also have no handoff or feint.
- **The very largest X-rays stutter** as they play.
- **The answer is in the puzzle's file,** for any guest who opens it as text.
- **A kill, which includes Ctrl-C, can leave a save half done.** So can a power cut or a disk error. A
  round may be left with no X-ray, and a game with pictures missing, but neither is left with a mix
  of old and new pictures. Run the command again to mend it.
- **A picture that you've edited may still be replaced,** since it probably still has its second line.
  To keep one, move it to another folder. A file that you put in the folder during the save itself
  may be replaced too.
- **`--out` can't use a link in the folder you're in that leads out of it.** If party is a link to
  ../usb, then `--out party` and `--out party/game` exit with 3 and say so. Give the real path, as in
  `--out ../usb`.

## What is proved, and what is only tested

The proofs cover the plan of a round, which says where each cup and key is 40 times a second during
the shuffle. They also cover how your options become that plan, and the steps of a save. **That the
pictures and the printed words match the plan is only tested.**

### Proved

These hold for every round, alone or in a game:
- It has the cups, keys and length that you asked for, and a peek just when you ask for one. None is
  made for more than 50 cups, or for a length or a pause over 600 seconds.
- No move loses a key, adds one or leaves two under one cup. A key travels with its cup unless it's
  handed off, and the cups end where the plan's moves say.
- No cup is in two moves at once, and a cup that isn't in one stands still.
- No other move happens during a handoff, and each ends within the first 60% of the shuffle.
- A peek is at the first break between moves that's at or after half of the length, and no move is
  timed to overlap it.
- Its pictures, summary and answer sheet are all made from that same round. No answer sheet is made
  without `--answer`.
- Its puzzle is drawn without the seed, and in a game so is its X-ray.

These hold for every game:
- It has the number of rounds that you asked for, each made in the same way as a lone one. No game is
  made for more than 12 rounds, 5 keys or 60 seconds a round.
- Its levels and seeds are as described above, so no round's level is lower than the one before.
  Among games with seeds from 0 to 999,999, no two rounds have the same seed.

These hold for every save:
- The pictures are all that's saved, and they go to `--out` if it's given. Nothing is removed but
  drafts and files with a picture's name.
- Each name is checked before any file is changed, and an ordinary file passes only if it was found
  to be the program's own.
- All the new pictures are written in full, as drafts, before an old one is touched. A round's old
  X-ray is removed before its puzzle is replaced, and its new X-ray comes last. All of an old game is
  removed before any of the new one appears.
- A run has one deadline for its search and its save, and never asks to wait for a busy folder past it.

### Checked on every run

The command checks these as it makes a round, and it's proved that no round can skip the checks:
- The keys start under different cups, and each handoff takes a key to an empty cup.
- Cups, taken as circles, never overlap, and none moves half its size in a fortieth of a second. It's
  proved that they then can't overlap between those moments either, and that the cup nearest to where
  one just was is that same cup.
- A handoff lasts at least 0.8 seconds. Its key doesn't jump or touch a third cup, and at some moment
  it's clear of every cup. For the rest of the shuffle a key is under exactly one cup.
- The cups and keys stay within an area that's proved to fit the table once it's scaled.
- After a key was last seen, at the start, in a handoff or in a peek, its cup changes places in at
  least one swap or turn. A feint doesn't count. The key may still come back to where it was seen.
- A round's score is the one that was measured on it, and is within 0.25 of the level that you asked
  for. So two rounds of the same level may score up to 0.5 apart.

### Only tested

Everything else is tested on samples, and isn't proved:
- **The drawing is only tested.** That includes that a cup looks the same whether or not it hides a
  key, that it fits its circle and is drawn on the table, and that a peek shows each key at its own
  cup. A simulated guest follows the saved pictures by the cups' positions alone, and has to reach
  the printed answer. Other scripts play them in Chromium and look at screenshots. No other browser
  is tested.
- **The meaning of the moves and the score is only tested.** The same guest checks that a swap, a turn
  and a feint do what their names say, and measures the speed and the closeness from the pictures.
- **Playing a game is only tested.** Scripts click through whole games in Chromium, with stray clicks
  and double clicks, and print the card. Tests check that the card has no seed, and that no picture or
  answer sheet is left out or put in another's place.
- **That a round is found, and how soon, is only tested.** Tests make ordinary requests, time the
  largest round and game, and check the 8-second deadline with a slow clock. They also check that a
  peek changes a seed's round only if it would give a key away.
- **What ends up in your folder is only tested,** beyond the steps above. That includes the files'
  names, reading a file's second line, and dropping a `/` or a `/.` from the end of `--out`. Tests
  save among your own files, on full and failing disks, through power cuts and beside a second run.
- **The messages and the exit codes are only tested.**

These two commands run all the proofs and tests:

    stet prove --thorough
    stet test --thorough --scripts

The four scripts that need Chromium are skipped, and say so, if it isn't on the PATH or named by
`CHROME`.
