# Notes

## Rules that must always hold
1. A rope pulls only when the distance between its ends uses up its length, and it never pushes.
2. Rope paid out plus rope on the coil stays the same, whatever happens to the line.
3. A line always shows strain before it jams or parts, wherever on the quay I'm standing and however
   slow my terminal is.
4. No boat passes through another.
5. Every owner gets a report, and pays only for knocks, rubbing, hanging and parted lines that
   happened to their own boat. Slack itself costs nothing.
6. Tending the lines can win nights of every forecast, with a total under £100, though not every
   gale has to be winnable. A night isn't won unless I let out, take in, free or knot some line
   while the clock shows 02:20 or later. Running, fenders and a key that changes no line don't
   count. Ignoring the lines wins none, wherever the fenders hang and whenever I go home.
7. Whenever an owner's bill goes up, the strip shows it on their boat at that moment, wherever I'm
   standing: her name is lit, or one of her lines reads `BROKE`.
8. A night goes just the same whether I type small letters or capitals.
9. The fenders that are carried, hung and burst always come to three, and no gap has two.
10. A fender changes no boat's motion, and no charge except for knocks in its own gap.
11. Going home adds nothing to any bill, and takes nothing off. The report's total is the damage
    that the paused screen showed.
12. In play, a held key never runs the hand away or ends my night.

## Other rules
- A boat hangs while rope carries more than half the weight of either end, as it may in a wake.
- An owner pays £4 for each whole second of hanging or rubbing, £40 for a parted line, and £6 or more
  for a knock, by the square of its speed. Both boats pay for a knock, unless a fender takes it.
  Jams and the mud are free.
- Hulls meet by their place along the quay, even if one hangs higher than the other.
- Hulls knock only as they meet. Ones that already touch rub for as long as they're pressed
  together, and a boat that's pressed on both sides pays for that time once.
- A boat's name is marked in each tick that counts toward her time rubbing, and for the 20 ticks
  after it, so a pause holds the marks. They never move her name, or cover anything else.
- A night begins with no name lit. Its last tick brings the report in place of the strip, so the
  report is what shows a charge in that tick.
- Every line is 14 m long. A parted one can't be knotted while its boat is further off than that.
  Space then costs no time, and a knot that's under way is given up.
- Freeing a jam takes 1.5 seconds and a knot takes 3. No key abandons either, and each lets out
  just enough rope to take the load off. If a line parts while it's being freed, the hand knots it.
- A haul stops short of straining a line, so it may take in less than 30 cm. But it draws the boat
  along, and hauling on against her other line strains both.
- Keys can be typed ahead, up to 12 orders. While a job is being done with the same one waiting and
  nothing else, a third is dropped. Behind any other order, three ↓ or three ↑ can wait in a row,
  and more are dropped. Space has no such limit there, since a spare one only takes a tick.
- F is one of those orders, and is dropped if the last order is an unfinished F. Whether it hangs a
  fender or takes one back is settled in the first tick of its turn, and no key abandons it.
- The arrows' three posts are counted from the hand, or from the last boat's number that it has yet
  to reach. Straight after a number, arrows that shorten that run are all kept.
- A fender moves in the last tick of F's second, before the boats do. One that bursts while it's
  being taken back ends that job at once, and no other is hung.
- A knock wears a fender as much as 40 ticks of rubbing in its own gap. It's worn at 40 and bursts
  at 80, and it takes the knock that bursts it in full. The least worn is judged to the tick.
- With no fender to hang, F takes no tick. The row of advice says so for 3 seconds, or until the
  hand has one again. That comes ahead of news, but after a job's progress and the line's trouble.
- A knock that a fender takes lights no name, throws no splinters, and isn't among a boat's knocks.
  It's news, as a burst is, but a paid knock, a jam or a parting in the same tick is told instead.
- The report counts two hulls meeting as one knock, and both boats' shares in what was saved or
  paid. The westernmost gap wins a tie, and a line with no knock to tell of is left out.
- Alt with a key is the same as Esc with that key within 50 ms, since a terminal sends them alike.
  In play that only pauses, whatever the key. On other screens it's Esc and then the key. Ctrl-C and
  Ctrl-Z do nothing so soon after an Esc.
- Esc is lost if two keys follow within 50 ms that begin with `[` or a capital O, or are a capital P
  and a digit. A terminal's function keys and replies begin the same, so they can't be told apart.
- A ferry is announced 7 seconds before its wake reaches the quay, and a turn of the wind 8 before.
  When both are due, both are shown.
- Work on a line counts for rule 6 by when the line changes, and not by when its key was pressed.
- Going home under £100 has its own verdict, however late I leave and whenever I last worked a line:
  `You went home before morning, so the night isn't won.` From £100 up, it's the usual one.
- Going home plays no more of the night, so a job that's under way and any orders typed ahead are
  never done. The picture behind the report keeps the hand as it was, even in the middle of a job.
- In a short window, the report may leave no room for the boats in the picture.
- G does nothing in play, in the briefing, on the report, or while the window is too small.
- The night waits while the window is too small.
- Keys that are typed during a stall, even Ctrl-C, act when it ends. SIGTERM doesn't wait for that,
  but takes about 12 seconds to give up on the terminal.
- Nothing is saved between runs.
