# Notes

## Open questions
None.

## Rules that must always hold
1. A rope pulls only when the distance between its ends uses up its length, and it never pushes.
2. Rope paid out plus rope on the coil stays the same, whatever happens to the line.
3. A line always shows strain before it jams or parts, wherever on the quay I'm standing.
4. No boat passes through another.
5. Every owner gets a report, and pays only for knocks, rubbing, hanging and parted lines that
   happened to their own boat. Slack itself costs nothing.
6. Tending the lines can win nights of every forecast, with a total under £100, though not every
   gale has to be winnable. Ignoring the lines, or letting them all go to any length, wins none.
7. Whenever an owner's bill goes up, the strip shows it on their boat at that moment, wherever I'm
   standing: her name is lit, or one of her lines reads `BROKE`.
8. A night goes just the same whether I type small letters or capitals.

## Other rules
- A boat hangs while rope carries more than half the weight of either end, as it may in a wake.
- An owner pays £4 for each whole second of hanging or rubbing, £40 for a parted line, and £6 or more
  for a knock, by the square of its speed. Both boats pay for a knock. Jams and the mud are free.
- Hulls knock only as they meet. Ones that already touch rub for as long as they're pressed
  together, and a boat that's pressed on both sides pays for that time once.
- A boat's name is marked in each tick that counts toward her time rubbing, and for the 20 ticks
  after it, so a pause holds the marks. They never move her name, or cover anything else.
- A night begins with no name lit. Its last tick brings the report in place of the strip, so the
  report is what shows a charge in that tick.
- Every line is 14 m long. A parted one can't be knotted while its boat is further off than that.
  Space then costs no time, and a knot that's under way is given up.
- Freeing a jam takes 1.5 seconds and a knot takes 3. No key abandons either, and each lets out
  just enough rope to take the load off. If a line parts while it's being freed, the hand knots it.
- A haul stops short of straining a line, so it may take in less than 30 cm. But it draws the boat
  along, and hauling on against her other line strains both.
- Keys can be typed ahead, up to 12 orders and 12 m of running by the arrows. While a job is being
  done with the same one waiting, a third is dropped, so that a held key doesn't run away.
- Within 50 ms of Esc, a capital O, or a capital P and then a digit, is lost along with the Esc. A
  terminal's function keys and replies begin with the same bytes, so they can't be told apart.
- A ferry is announced 7 seconds before its wake reaches the quay, and a turn of the wind 8 before.
  When both are due, both are shown.
- The night waits while the window is too small, and slows down if the terminal can't keep up.
- Nothing is saved between runs.
