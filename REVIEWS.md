# Reviews

## 2027-01-09, at 9322824
Two bugs were found. Both were seen in the built program, on a pseudo-terminal of 80 by 22.

### Bug 1. When the terminal falls behind, the night runs on, and lines jam with no warning shown
**Input.** Run `--seed 6`, press Enter for a Gentle breeze, and press nothing else. When the clock
shows 23:45, stop reading the program's output for 10 seconds, as a stalled remote link or a busy
terminal does. Then read it all, and look at every frame.

**The right answer.** The night waits or slows, and each line reads `TIGHT!` before it jams.
SPEC.md says "A line always shows strain before it jams or parts", which is rule 3 in NOTES.md.
NOTES.md also says that the night "slows down if the terminal can't keep up". With a terminal that
keeps up, each of Osprey's lines reads `TIGHT!` in over 120 frames first.

**What it did.** One frame has 23:45, with Osprey's lines at `-0.2↓` and `0.1↓`. The next has 00:00,
with both jammed and reading `FRAYS!`. Neither had read `TIGHT!` in any frame. Also:
- With a stall of 60 seconds from 23:30, the screen goes from £0 straight to 01:09 and £862. Six
  lines read `BROKE`, and five of those never read `TIGHT!` or `FRAYS!`.
- With output read steadily at 2 KB a second, the night keeps nearly its full speed, at under one
  frame a second. Gin Fizz's east line jammed without ever reading `TIGHT!`.
- P doesn't stop the night in a stall. Pressed at about 23:05, 3 seconds into a stall of 13, it
  paused the game only once the output was read again, at 23:22.

### Bug 2. A night can be won by letting every line out once and walking away
**Input.** Run `--seed 1`, and press Enter for a Gentle breeze. Go once from west to east, pressing
↓ (or S) about six times a second, until these meters are out. The last key comes at 23:55. Use no
fender, and press nothing more.

| Line | Marigold | Pip | Osprey | Provider | Wren | Gin Fizz |
|-|-|-|-|-|-|-|
| West | 6.1 | 7.4 | 7.5 | 6.9 | 6.1 | 6.8 |
| East | 5.5 | 6.9 | 7.3 | 7.6 | 7.5 | 7.9 |

**The right answer.** A total of £100 or more. Rule 6 in NOTES.md says that "letting them all go to
any length" wins no night. The ticket behind that rule (6ca5aea) objects that "a player who finds
this has no reason to play the other three minutes". Its cases gave every line the same length, so
if the owner meant no more than that, it's rule 6 that should say so.

**What it did.** `A good night's work. The harbor master buys you breakfast.`, with a total of £64.
Nearly the same lengths won nights 0 (£91), 14 (£88) and 32 (£60). In a simulation with a faster
hand, one such list of lengths won 15 of Gentle nights 0 to 39, and 294 of nights 0 to 999. A search
found those lengths, and three rounder lists won at most one night in a thousand. The best list that
it found for a Fresh breeze won none of nights 0 to 39.

### For the owner to decide
- **An arrow that's typed after a far boat's number is dropped without a sign.** At the start, press
  6 and at once →. The hand stops at Gin Fizz's west line, so a ↓ typed next would work the wrong
  one. NOTES.md allows "12 m of running by the arrows", and this arrow asks for only 8.4 m.
- **A quick third press is dropped,** as NOTES.md says. Three ↓ together let out 60 cm, and not 90.
- **One Q can lose a night or its report.** It pauses in play, but quits at once if morning has just
  come, or if the window has just become too small. Nothing is saved.
- **Esc can fail to pause,** as NOTES.md says. With a capital O right behind it, the night goes on.
- **Going home with under £100 isn't a win.** That's still the open question in NOTES.md.

### What else was tried, with nothing found
- Bad and extreme seeds, no terminal, windows from 1 by 1 to 600 by 200, and a key held down at
  sizes up to 400 by 120, which didn't slow the night.
- Ctrl-Z and `fg`, SIGHUP, SIGINT, SIGTERM, a closed terminal, a paste, and bytes that aren't UTF-8.
- Keys that arrive together around a pause, going home and starting again, in both cases of letter.
- Night 6 to morning, which cost the ticket's £1,970, and going home from it, whose bills added up.
- 3,000 simulated nights of random running, hauling, mending and fenders. None panicked.
- 240,000 simulated passes to one length, on Gentle and Fresh nights 0 to 9,999, with fenders and by
  four routes. None won, and the cheapest cost £142.
