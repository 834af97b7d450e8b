# Notes

## Rules that must always hold
1. A rope pulls only when the distance between its ends uses up its length, and it never pushes.
2. Rope paid out plus rope on the coil stays the same, whatever happens to the line.
3. A line always shows strain before it jams or parts, wherever on the quay I'm standing and however
   slow my terminal is.
4. No boat passes through another.
5. Every owner gets a report, and pays only for knocks, rubbing, hanging and parted lines that
   happened to their own boat. Slack itself costs nothing.
6. Tending the lines can win nights of every forecast, with a total under £100, though not every
   gale has to be winnable. A night isn't won unless I let out, take in, free or knot some line
   while the clock shows 02:20 or later. Running, fenders and a key that changes no line don't
   count. Ignoring the lines wins none, wherever the fenders hang and whenever I go home.
7. Whenever an owner's bill goes up, the strip shows it on their boat at that moment, wherever I'm
   standing: her name is lit, or one of her lines reads `BROKE`.
8. A night goes just the same whether I type small letters or capitals.
9. The fenders that are carried, hung and burst always come to three, and no gap has two.
10. A fender changes no boat's motion, and no charge except for knocks in its own gap.
11. Going home adds nothing to any bill, and takes nothing off. The report's total is the damage
    that the paused screen showed.
12. In play, a held key never runs the hand away or ends my night.

## Other rules
### Lines
- A parted line can't be knotted while its boat is more than its 14 m away. Space then costs no
  time, and a knot that's under way is given up.
- Freeing a jam takes 1.5 seconds and a knot takes 3, and no key abandons either. If a line parts
  while it's being freed, the hand knots it.
- A haul may take in less than 30 cm. It draws the boat along, so hauling on against her other line
  strains both.
- Work on a line counts for rule 6 by when the line changes, and not by when its key was pressed.

### Boats and bills
- A boat hangs while rope carries more than half the weight of either end, as it may in a wake.
- An owner pays £4 for each whole second of hanging or rubbing, and for a knock by the square of its
  speed. The mud is free.
- Hulls that already touch rub for as long as they're pressed together, and a boat that's pressed on
  both sides pays for that time once.
- The report counts two hulls meeting as one knock, and both boats' shares in what was saved or
  paid. It leaves out a line with no knock to tell of.

### Fenders
- Whether F hangs a fender or takes one back is settled in the first tick of its turn, and no key
  abandons it. The fender moves in the last tick of that second, before the boats do. One that
  bursts while it's being taken back ends that job at once, and no other is hung.
- A fender takes the knock that bursts it in full. The least worn is judged to the tick.
- With no fender to hang, F takes no tick. The row of advice says so for 3 seconds, or until the
  hand has one again. That comes ahead of news, but after a job's progress and the line's trouble.
- A knock that a fender takes lights no name, throws no splinters, and isn't among a boat's knocks.
  It's news, as a burst is, but a paid knock, a jam or a parting in the same tick is told instead.

### The screen
- A night begins with no name lit. A rub's marks are timed in ticks, so a pause holds them. They
  never move her name, or cover anything else.
- A ferry is announced 7 seconds before its wake reaches the quay, and a turn of the wind 8 before.
  When both are due, both are shown.

### Keys
- Typing ahead has these rules beside the limits in README.md. F is dropped if the last order is an
  unfinished F. Two Spaces can wait alone, and any number that fit behind another order. The arrows'
  three posts are counted from the hand, or from the last boat's number that it has yet to reach,
  and arrows straight after a number that shorten its run are all kept.
- Alt with a key is the same as Esc with that key within 50 ms, since a terminal sends them alike.
  In play that only pauses, whatever the key, and on other screens it's Esc and then the key. Ctrl-C
  and Ctrl-Z do nothing so soon after an Esc. The Esc is lost if two keys follow in that time which
  begin as a function key or a terminal's reply does: with `[`, a capital O, or a capital P and a
  digit.
- G goes home only from a pause, in a window that's large enough. A job that's under way and any
  orders typed ahead are never done, and the picture behind the report has the hand where it
  stopped. A total under £100 gets `You went home before morning, so the night isn't won.`, however
  late I leave and whenever I last worked a line.
- Keys that are typed during a stall, even Ctrl-C, act when it ends. SIGTERM doesn't wait for that,
  but takes about 12 seconds to give up on the terminal.
