# Reviews

## 2027-01-09, at e3aa0be

I found no wrong answer, unfair round or mixed game. There are three small bugs, all in saving, and
none loses data.

### Bugs, worst first
1. **`--out` is refused if it's a link to a folder elsewhere,** such as a shortcut to a USB stick.
   - Input: `mkdir home usb; cd home; ln -s ../usb party; hidden-key --seed 1 --out party`.
   - Right: the pictures are saved in usb, since README.md says that `--out` is where they go. What
     NOTES.md refuses is a link with a picture's name, and not the folder that the host named.
   - Seen: exit 3, nothing saved, `"party": access is denied`, and advice to edit package.stet. It's
     the same for a game, for `party/game` and for the link's full path. Yet `--out ../usb` works,
     and so does the same link when the command is run from a folder beside home.
2. **A lone round waits without limit for a busy folder.**
   - Input: `mkdir party; flock party sleep 60 &`, which stands for a run that's stuck while saving,
     and then `hidden-key --seed 2 --out party`.
   - Right: exit 3 in time, since README.md says "A round is made or refused within 10 seconds". A
     game in the same place gives up after 8.
   - Seen: it ended only when the lock was let go, after 57 seconds. Meanwhile it printed a line
     about the lock, WASI and a `.saving~` file.
3. **`--out party/.` is refused.**
   - Input: `mkdir party; hidden-key --seed 1 --out party/.`, with or without `--rounds`.
   - Right: the pictures are saved in party, as they are for `party/`, `party/./` and `party/sub/..`.
   - Seen: exit 3, with a message that begins `"(an invalid path, such as one with a name that's
     empty` and doesn't name the folder.

### Known gaps, for the owner to decide
- **`--peek` can change or refuse a seed's round,** though its ticket says that the moves stay the
  same. This is the open question in NOTES.md. `-d 2 -s 1` gets another round, with a warning, and so
  did 4 seeds in 1,000 with the default options and 842 with `-c 12 -k 5 -l 10 -d 1`.
  `-c 50 -k 50 -l 10 -d 1` was met on all of 20 seeds without `--peek`, and on none with it.
- **Ctrl-C while a game is being saved can leave neither game whole.** README.md warns of "a kill".
  It happened in 53 of 400 interruptions that were aimed near the save. Games were never mixed.
- **A game overwrites any card.svg, and deletes any round-5.svg, without a word,** even if the host
  drew them herself and the folder never had a game. Without `--out`, that's the current folder.
- **The answer is in the puzzle's source,** as "The key is under cup 3". That matters if a host sends
  the file to guests.
- **Two cups can be guessed without watching,** and with a peek that goes past the 10 seconds that
  README.md warns of. With `--peek -c 2 -d 1`, the key ended where it was last seen on 80% of 1,000
  seeds at `-l 8`, and under the other cup on 72% at `-l 11`. With 5 cups and the default options it
  came back 1 time in 5, which is no better than chance.
- **The largest X-ray stutters.** For `-c 50 -k 50 -l 600 -d 10` it's 58 MB, and played at 4 frames a
  second in Chromium without a GPU. Its puzzle played at 60, as did six smaller rounds and X-rays.

### What I tried
- About 50,000 random requests, with and without `--peek`, following the printed moves to the answer
  and checking that each key moves after it's last seen. Every request that NOTES.md promises was
  met. Of 80 rounds with 50 cups and 600 seconds, the slowest took 3.2 seconds.
- 150 games, whose 1,031 answer sheets each matched the lone round's.
- Numbers at and past their limits, and odd spellings of options and folders.
- Links, pipes and folders in place of pictures, a limit on file size, a full standard output,
  several runs at once, and kills during a save.
- A game's round with a peek, in real time in Chromium, with stray clicks and the Back button. I also
  looked at screenshots of two peeks and the largest card.
- Not tried: other browsers, a power cut, or a read-only picture as an ordinary user. I ran as root,
  for whom a read-only picture is replaced.

## 2027-01-09, second review, at 4d91471

I looked where the review above didn't, and found no new bug. Its three are still there.

### Known gaps, for the owner to decide
- **Games with neighboring seeds share their rounds.** After `--rounds 5 --seed 1`, a host who asks
  for `--rounds 5 --seed 2` gets the old rounds 2 to 5 again as rounds 1 to 4, with the same answers.
  That follows from the ticket's "seed plus R − 1", but neither the command nor README.md warns her.
- **In an easy round with many cups, the key often changes places just once after it's last seen,**
  which is the least that rule 10 allows. That was so on half of 1,000 seeds for each of 9, 12 and 50
  cups at `-d 1`, on 70% for `--peek -c 9 -d 1`, and on under 1% with the default options. With
  `-c 12 -d 1 -s 604`, its cup is in one turn, and then stands still for the last 9.6 of 15 seconds.

### What I tried
- "Without `--peek`, everything is as today": 1,500 random rounds and games had the same pictures,
  text and exit codes as a build from before that ticket. All 22 given cases pass.
- The pictures themselves: test/guest.py's checks passed on 296 random rounds of 2 to 50 cups, about
  half with a peek. Four more were refused, each of 2 or 3 seconds.
- Games in real time in Chromium: long waits before Start and Reveal, taps on an emulated phone, and
  middle and right clicks. The keyboard can't work Start, and a shuffle runs on in a hidden tab. A
  game's largest puzzle and X-ray played at 60 frames a second, and loading the largest lone puzzle
  cost guests only a tenth of a second of their first look at the keys.
- File permissions, as root without the right to override them. A read-only picture or folder gave
  exit 3 and left the folder as it was, and a replaced picture kept its permissions.
- Hard, dangling and looping links in place of pictures and drafts, a game inside another's folder, a
  deleted working folder, and closed standard streams.
- The lengths at which rounds are refused, which fit README.md, and 120 long rounds and 144 games with
  a peek, of which the slowest took 4.2 seconds.
- Guessing without watching, for 2 to 5 cups and 10 to 20 seconds without a peek. No cup, nor the
  place where the key was last seen, was right much more often than chance.
- Not tried: other browsers, or a power cut.
