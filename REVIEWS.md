# Reviews

## 2027-01-09, at 9322824
Two bugs were found. Both were seen in the built program, on a pseudo-terminal of 80 by 22.

### Bug 1. When the terminal falls behind, the night runs on, and lines jam with no warning shown
**Input.** Run `--seed 6`, press Enter for a Gentle breeze, and press nothing else. When the clock
shows 23:45, stop reading the program's output for 10 seconds, as a stalled remote link or a busy
terminal does. Then read it all, and look at every frame.

**The right answer.** The night waits or slows, and each line reads `TIGHT!` before it jams.
SPEC.md says "A line always shows strain before it jams or parts", which is rule 3 in NOTES.md.
NOTES.md also says that the night "slows down if the terminal can't keep up". With a terminal that
keeps up, each of Osprey's lines reads `TIGHT!` in over 120 frames first.

**What it did.** One frame has 23:45, with Osprey's lines at `-0.2↓` and `0.1↓`. The next has 00:00,
with both jammed and reading `FRAYS!`. Neither had read `TIGHT!` in any frame. Also:
- With a stall of 60 seconds from 23:30, the screen goes from £0 straight to 01:09 and £862. Six
  lines read `BROKE`, and five of those never read `TIGHT!` or `FRAYS!`.
- With output read steadily at 2 KB a second, the night keeps nearly its full speed, at under one
  frame a second. Gin Fizz's east line jammed without ever reading `TIGHT!`.
- P doesn't stop the night in a stall. Pressed at about 23:05, 3 seconds into a stall of 13, it
  paused the game only once the output was read again, at 23:22.

### Bug 2. A night can be won by letting every line out once and walking away
**Input.** Run `--seed 1`, and press Enter for a Gentle breeze. Go once from west to east, pressing
↓ (or S) about six times a second, until these meters are out. The last key comes at 23:55. Use no
fender, and press nothing more.

| Line | Marigold | Pip | Osprey | Provider | Wren | Gin Fizz |
|-|-|-|-|-|-|-|
| West | 6.1 | 7.4 | 7.5 | 6.9 | 6.1 | 6.8 |
| East | 5.5 | 6.9 | 7.3 | 7.6 | 7.5 | 7.9 |

**The right answer.** A total of £100 or more. Rule 6 in NOTES.md says that "letting them all go to
any length" wins no night. The ticket behind that rule (6ca5aea) objects that "a player who finds
this has no reason to play the other three minutes". Its cases gave every line the same length, so
if the owner meant no more than that, it's rule 6 that should say so.

**What it did.** `A good night's work. The harbor master buys you breakfast.`, with a total of £64.
Nearly the same lengths won nights 0 (£91), 14 (£88) and 32 (£60). In a simulation with a faster
hand, one such list of lengths won 15 of Gentle nights 0 to 39, and 294 of nights 0 to 999. A search
found those lengths, and three rounder lists won at most one night in a thousand. The best list that
it found for a Fresh breeze won none of nights 0 to 39.

### For the owner to decide
- **An arrow that's typed after a far boat's number is dropped without a sign.** At the start, press
  6 and at once →. The hand stops at Gin Fizz's west line, so a ↓ typed next would work the wrong
  one. NOTES.md allows "12 m of running by the arrows", and this arrow asks for only 8.4 m.
- **A quick third press is dropped,** as NOTES.md says. Three ↓ together let out 60 cm, and not 90.
- **One Q can lose a night or its report.** It pauses in play, but quits at once if morning has just
  come, or if the window has just become too small. Nothing is saved.
- **Esc can fail to pause,** as NOTES.md says. With a capital O right behind it, the night goes on.
- **Going home with under £100 isn't a win.** That's still the open question in NOTES.md.

### What else was tried, with nothing found
- Bad and extreme seeds, no terminal, windows from 1 by 1 to 600 by 200, and a key held down at
  sizes up to 400 by 120, which didn't slow the night.
- Ctrl-Z and `fg`, SIGHUP, SIGINT, SIGTERM, a closed terminal, a paste, and bytes that aren't UTF-8.
- Keys that arrive together around a pause, going home and starting again, in both cases of letter.
- Night 6 to morning, which cost the ticket's £1,970, and going home from it, whose bills added up.
- 3,000 simulated nights of random running, hauling, mending and fenders. None panicked.
- 240,000 simulated passes to one length, on Gentle and Fresh nights 0 to 9,999, with fenders and by
  four routes. None won, and the cheapest cost £142.

## 2027-01-09, a second look, at 58f5878
The code is the same as above, so bugs 1 and 2 stand. One more was found, in the built program, on a
pseudo-terminal of 80 by 22.

### Bug 3. A night can be won by letting every line out to the same length and walking away
Bug 2 needed twelve chosen lengths, and left room to reword rule 6 as one length on every line. This
breaks that wording too.

**Input.** Run `--seed 0`, press Enter for a Gentle breeze, and wait 20 seconds. Then press a key
every 0.3 seconds, with another 0.3 at each post. Go east by the boats' numbers, 1 to 6, letting out
each west line. Come back, 6 to 1, letting out each east line. At each, press ↓ (or S) until 7.0 m
or more is out, and free any jam first, as the pass in the ticket (6ca5aea) does. Use no fender, and
never take in. The last key comes at about 01:10, a third of the way through the night.

**The right answer.** A total of £100 or more. Rule 6 in NOTES.md says that "letting them all go to
any length" wins no night, and that ticket's "Must hold" says so too. Its own cases, and the passes
that README.md lists, go along the quay one way only.

**What it did.** `A good night's work. The harbor master buys you breakfast.`, with a total of £60.
Each line had 7.0 to 7.2 m out, and two jams were freed. Also:
- The same pass won night 158, for £58, with no jam. With a wait of 25 seconds and a key every 0.25,
  night 0 cost £80 and night 158 cost £48. With 30 and 0.2, night 1 cost £80.
- Timing matters. Seven other runs on those nights lost, for £110 to £246. Five of them had no wait.
- In simulation, the 20-second pass won 25 of Gentle nights 0 to 999, and one Fresh night, 72. Some
  wait, pace and length, out and back, won 31 of Gentle nights 0 to 199.

### For the owner to decide
- **A held ↓ runs away if the hand is busy with another order.** Held for half a second at 30
  repeats a second, it lets out 1.5 m if the hand is standing. Just after F, a far boat's number, or
  Space on a jam, it lets out 3.3 m, all after the key is released, and no key cancels that.
  NOTES.md allows 12 orders, but also says that a held key doesn't run away.
- **Alt with N, R, G or Q throws away a night in one stroke.** In play, the terminal's Esc pauses,
  and the letter then acts on the pause. Holding Q until it repeats also quits.
- **Boats pay for rubbing when one is lifted clear of the other.** On night 258, Gale warning, with
  no keys, Wren's east end hangs 1.6 m higher than Gin Fizz at 01:15. The picture shows it above her
  deck, and both names are marked as rubbing.
- **The report can hide every boat.** At 80 by 22 or 24, going home from night 6 at 02:30 leaves
  only the sky and the top of the quay in the picture. The ticket says that it "shows the quay as I
  left it".

### What else was tried, with nothing found
- True color, 256 and 16 colors, `NO_COLOR`, and a `TERM` that's `dumb` or unset.
- SIGSTOP for 10 seconds, Ctrl-S, a held P, function keys, Shift with an arrow, and 1,500 new nights
  in one run, which ended with under 4 MB in use.
- In simulation, README.md's hand that keeps each reading from 0.6 to 1.0 won all of Gentle nights 0
  to 9,999. One that just obeys the strip's arrows, at the same pace, won 197 of the first 200.
- 100,800 simulated passes to one length that go one way, on Gentle nights 0 to 199, starting up to
  40 seconds late and taking up to half a second a key. None won, and the cheapest cost £148.
- Meetings of two boats on 900 simulated nights with no keys. None that closed at over 35 cm/s went
  without a knock.
