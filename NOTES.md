# Notes

## Open questions
- SPEC.md doesn't say what can be done about a line that has jammed or parted. Here the hand can
  free a jam or knot a parted line, and both take time away from the other boats.
- It doesn't say how long strain has to show. Here it's 4 seconds before a jam, and 20 more before
  a jammed line parts.

## Rules that must always hold
1. A rope pulls only when the distance between its ends uses up its length, and it never pushes.
2. Rope paid out plus rope on the coil stays the same, whatever happens to the line.
3. A line always shows strain before it jams or parts, wherever on the quay I'm standing.
4. No boat passes through another.
5. Every owner gets a report, and is billed only for what happened to their own boat.
6. The night can be won by tending the lines, and not by ignoring them or letting them all go.
