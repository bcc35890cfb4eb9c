# Follow the Hidden Key

Makes a party round in which guests follow keys hidden under shuffling cups. The cups swap, turn in
threes, feint and hand keys to each other, at the difficulty you choose. It writes two animated
pictures, which play in a web browser. Reload one to play it again.

- **puzzle.svg** shows the keys, covers them, shuffles, pauses for guesses, and then lifts the cups.
- **xray.svg** replays the round with glass cups, drawing each key's trail and naming its moves.

The seed is in the X-ray and the printed summary, and not in the puzzle. Keep it from guests, since
with the program it gives the answer.

With `--rounds` it makes [a whole game](#a-whole-game), which goes at your pace. With `--peek` guests
get [a second chance](#a-peek-halfway-through).

## Running it

    stet build -o hidden-key
    ./hidden-key --cups 5 --keys 2 --length 20 --difficulty 7 --seed 42 --out round1

It prints the round's seed and score, but not the answer:

    5 cups, 2 keys, 42 moves in 20 seconds, seed 42
    Difficulty 6.8
      speed 7.1: a key's cup covers 5.1 cup sizes a second
      closeness 6.6: decoys pass 0.22 of a cup size from it

| Option | Default | Meaning |
|-|-|-|
| `-c`, `--cups` | 5 | from 2 to 50 |
| `-k`, `--keys` | 1 | from 1 to the number of cups |
| `-l`, `--length` | 15 | seconds of shuffling, up to 600 |
| `-d`, `--difficulty` | 5 | from 1, slow and wide, to 10, fast and close |
| `--rounds` | | make a game of this many rounds, from 1 to 12 |
| `--final` | `--difficulty` | the difficulty of a game's last round |
| `-p`, `--pause` | 10 | seconds for guesses in a lone round, up to 600 |
| `--peek` | | lift the cups halfway through, to show the keys again |
| `-o`, `--out` | this folder | where the pictures go, [replacing its own](#your-own-files) |
| `-s`, `--seed` | random | the same seed and options make the same round, in the same version |
| `--answer` | | also print every move and the answer |

The score is the average of two levels, measured on the moves that carry a key. Speed goes by equal
factors from 1 at 2 cup sizes a second to 10 at 8. Closeness goes by equal steps from 1 when the
nearest decoy passes 0.46 of a cup size away to 10 at 0.08. Any other cup is a decoy, even one that
hides another key. The number of cups and keys and the length aren't part of the score.

A short, easy round may have no handoff or feint. Two cups for under 10 seconds can be easy to guess.

A round is made or refused within 10 seconds, and the largest usually takes a second or two. The
command exits with 1 if it finds no fair round, which can happen for a length below about 6 seconds,
or up to about 10 for an easy round with dozens of keys. A slow machine may also run out of time on a
very large round. It exits with 2 for a wrong option, and with 3 if it can't write, or if the folder
is still busy with another run after 8 seconds.

**`--out` can't use a link in the folder you're in that leads out of it,** since the program isn't
allowed to follow one. If party is a link to ../usb, then `--out party` and `--out party/game` exit
with 3 and say so. Give the real path, as in `--out ../usb`.

## A whole game

    ./hidden-key --rounds 3 --difficulty 2 --final 7 --seed 42 --out party

It prints each round's score, and with `--answer` each round's answer sheet too:

    Game of 3 rounds: 5 cups, 1 key, 15 seconds each, seed 42
    Round 1: difficulty 2.2, 11 moves
    Round 2: difficulty 4.8, 19 moves
    Round 3: difficulty 6.9, 32 moves

A game has at most 5 keys and 60 seconds a round, and takes no `--pause`. Its levels rise evenly from
`--difficulty` to `--final`, rounded to whole levels with halves going up. `--final` can't be lower,
and needs at least two rounds. Round R is the round that the same options make alone, at its level,
with the seed plus 1,000,000 × (R − 1). So no two games with different seeds from 0 to 999,999 share
a round's seed. None of a game's pictures has the seed.

Print **card.svg** for each guest, on A4. Then open **round-1.svg** in a browser, and click:

1. **Start**, when the room is looking. The keys stay in view for a few more seconds.
2. **Reveal**, when the last guess is in.
3. **X-ray** for the replay, which is round-1-xray.svg, or **Next round**. The replay ends with
   Next round too.

Other clicks do nothing, and reloading a puzzle returns to Start. You can move the folder, so long as
the files stay together and keep their names.

A new game replaces the one in its folder, and removes its extra rounds. Your files stay. A game is
made or refused within 10 seconds, and the largest usually takes about one. The exit codes are a lone
round's, and a refusal names the first round that couldn't be made. A refusal, a full disk or a
read-only picture leaves the old game whole. A kill, a power cut or a disk error may leave pictures
missing, but never pictures of two games.

## A peek halfway through

With `--peek` the shuffle stops once, when half of its length has passed and the moves under way have
finished. The headline says "Take a peek!", and all the cups rise for as long as they're up at the
start. Then they come down, rest, and go on. The X-ray has the same peek. So does every round of a
game, with no click. The peek isn't a move, and its time isn't part of the length, so the answer
sheet's times still count only shuffling:

       6.7 s  swap 1 and 4
       8.1 s  peek
       8.1 s  swap 2 and 3

The moves, the score and the answer are those that the same options and seed make without `--peek`,
**unless the peek would give the answer away.** If some key wouldn't change places after it, you get
another round in which they all do, and a line on standard error says so. That's rare with the
default options, and common in a short, easy round with several keys. A seed still repeats its round,
if you keep `--peek`. If no such round is found the command exits with 1, so a very short round may
need about twice the length to have a peek.

## Your own files

A round or a game replaces or removes an ordinary file only if it's the program's own, which means
that its second line begins `<title>Follow the Hidden Key`, as all its pictures' do. If any other
file is in the way, such as a card.svg that you drew, the command names it, exits with 3 and leaves
the folder as it was. Files that the run wouldn't touch never stop it.

**A picture that you've edited may still be replaced,** since it probably still has that line. To
keep one, move it to another folder. The rule doesn't cover a link with a picture's name, or the
program's hidden drafts, such as .card.svg.draft.

## How sure it is

Most of the proofs are about the plan of a round: where each cup and key is, 40 times a second, during
the shuffle. **That the pictures and the printed words match that plan is only tested.** So are the
files' names, the messages and the exit codes. Nothing proves that a round is found, or how soon.
Dropping a `/` or a `/.` from the end of `--out` is only tested too.

**Proved of every round,** alone or in a game:
- It has the cups, keys and length that you asked for.
- None is made for more than 50 cups, or for a length or a pause over 600 seconds.
- No move loses a key, adds one or leaves two under one cup.
- A key travels with its cup, unless it's handed off. The cups end where the round's moves say. That
  a swap, a turn and a feint each do what their names say is only tested.
- No cup is in two moves at once, and a cup that isn't in one stands still.
- No other move happens during a handoff, and each ends within the first 60% of the shuffle.
- It has a peek if you give `--peek`, and otherwise none. The peek is at the first break between
  moves that's at or after half of the length, and no move is timed to overlap it. That it shows each
  key at its own cup is part of the drawing, and so only tested.

**Proved of a lone round:**
- A run makes just one, from your options. Both pictures, the summary and the answer sheet come from
  that same round. No answer sheet is made without `--answer`.
- The two pictures are all that's saved, and they go to `--out` if it's given. Both are written in
  full, as drafts, before the old ones are touched. The old X-ray is removed before the puzzle is
  replaced, and the new X-ray comes last.
- The puzzle never shows its seed. But the answer is in the file, for anyone who opens it as text.

**Proved of a game:**
- It has the number of rounds that you asked for. None is made for more than 12 rounds, 5 keys or 60
  seconds a round.
- Each round is made in the same way as a lone one, with your options, its own level and its own seed.
- The rounds' seeds are as described above. Among games with seeds from 0 to 999,999, no two rounds
  have the same one.
- The levels rise as described above. The first and last are the ones you gave, and none is lower
  than the one before. Two rounds of the same level may still score up to 0.5 apart.
- Its pictures, summary and answer sheets come from those same rounds. That none is left out or put
  in another's place, such as an X-ray saved as a puzzle, is only tested.
- A game's puzzles and X-rays are drawn without the seed. That the card is too is only tested.
- Its pictures are all that's saved, and they go to `--out` if it's given. All are written in full,
  as drafts, before the old game is touched. Then all of the old game is removed, before any new
  picture appears. Nothing is removed but drafts and files with a game's names.

**Proved of saving,** for a round or a game:
- Every picture's name that it replaces or removes is checked first, before any file is changed. An
  ordinary file passes only if it was found to be the program's own. Reading its second line is only
  tested, and a file that you put there during the save itself may be missed.
- A run sets one deadline, and never asks to wait for a busy folder past it. That it comes 8 seconds
  after the search begins is only tested.

**Checked on every run,** with a proof that no round can skip the checks:
- The keys start under different cups, and each handoff takes a key to an empty cup.
- Cups never overlap, and none moves half its size in a fortieth of a second. It's proved that they
  then can't overlap between those moments either, and that the cup nearest to where one just was is
  that same cup. Each cup counts as a circle here, and that its drawing fits inside is only tested.
- A handoff lasts at least 0.8 seconds. Its key doesn't jump or touch a third cup, and at some
  moment it's clear of every cup. For the rest of the shuffle a key is under exactly one cup.
- The cups and keys stay within an area that's proved to fit the table once it's scaled. That it's
  drawn at that scale, in the middle of the table, is only tested.
- After a key was last seen, at the start, in a handoff or in a peek, its cup changes places in at
  least one swap or turn. A feint doesn't count. The key may still come back to where it was seen.
- A round's score is the one that was measured on it, and on the scale above it's within 0.25 of your
  difficulty. Measuring the speed and the closeness is only tested.

**Only tested:** the drawing, including that a cup looks the same whether or not it hides a key.
- test/guest.py plays the saved pictures at 60 frames a second, follows the cups by their positions
  alone, and has to reach the printed answer. It checks that the cups are identical and never
  overlap, how long the keys are shown, that each changes places after it was last seen, and that
  the X-ray agrees with the puzzle. It also measures the score from the pictures, at every instant,
  and follows the printed moves. In a peek, it has to see every key at the cup that it followed, at
  the right time and for the right length.
- test/playback.py checks that Chromium plays the pictures as that guest saw them.
- test/screen.py takes screenshots in Chromium. The cups, keys and numbers have to be visible and on
  the table, and each key has to be the color that it's called. The puzzle's cups have to look alike
  and cover the keys, the X-ray's have to show them, and the captions have to fit.
- test/party.py hosts whole games in Chromium, from a folder that has been moved. Each puzzle has to
  wait for Start and for Reveal, ignore stray clicks and double clicks, and otherwise play as its
  lone round does. The buttons have to be large and clear, and cover nothing.
- test/card.py prints the card in Chromium, and checks that it's one page of A4 with all its boxes.
- test/folders.py spells `--out` in hundreds of ways, with dots, slashes and links. The pictures have
  to be in the folder that it names, unless a link bars the way.
- test/run.sh times the largest round and the largest game, and tests with a slow clock check that a
  search gives up within 10 seconds. Others check that a wait for a busy folder does.
- Tests fill a folder with your files, under every name. Each has to be kept, and a run has to be
  refused, with nothing changed, just when one is in its way.
- A test compares rounds with and without a peek, which may differ only if a key would stand still.
- Other tests check that an ordinary request can be met, that cups move only with their neighbors,
  and that a failing disk, a power cut or a second run never leaves a puzzle beside another round's
  X-ray, or pictures of two games. A full disk or a read-only picture has to leave the folder as it
  was.

`stet prove --thorough` and `stet test --thorough --scripts` run all of this. The four scripts that
need Chromium are skipped, and say so, if it isn't on the PATH or named by `CHROME`. No other browser
is tested.
