# Notes

## Open questions
- **What of a paper feed that's already ordered when a mark goes wrong?** It's ordered with the
  line's last hammer, and like that hammer it can't be called back. So the paper can start to move
  just after a late or early mark, as rule 6 asks. Rule 4 is taken to mean that no feed is ordered.

## Rules that must always hold
1. Every character that the band has is struck exactly once, in its own column, and nothing else
   is struck. A strike that a jolt spoils after it was ordered is counted as doubtful.
2. Every character that the band lacks is reported, and is never fired.
3. No more hammers are in flight at once than the power limit allows.
4. After a late or early mark, nothing fires and the paper isn't fed until the band's label has
   ended where it's expected, or the band has been identified afresh.
5. A band is never mistaken for another.
6. The paper moves as soon as a line's last hammer clears, and no sooner. Nothing fires while it
   moves.
7. A line finishes in few revolutions: within one and a few marks, unless the power limit, a slow
   host or a fault gets in the way.
8. Once a band is identified, one missed or doubled mark, with nothing else wrong, only stops the
   printing until the next whole label has ended.

## Other rules
- A band is first identified by two labels a revolution apart, so that its length is checked too.
  The identification starts again after a silence of more than twice the longest gap, and when a
  label or a burst of other marks is misread with no bad mark since the label before.
- After a single mark that's late or early, one whole label is enough, if it ends where it's
  expected. That's where the marks reported since the last whole label ended come to a whole number
  of revolutions, or to one fewer after a late mark, or one more after an early one. So if a label
  can't be read, the next will do.
- If the band's label ends anywhere else, it counts for nothing. The status stays `searching` until
  two more, a revolution apart, have identified the band afresh.
- A second bad mark before the label starts the identification again too. A false mark in the middle
  of a gap counts as two, since the true one after it is early. Another band's label also starts it
  again, and is the first of the two that identify that band.
- A line that's interrupted resumes with the columns that are left. If the band was changed, those
  are printed or reported by the new one.
- Nothing is printed, not even a blank line, while the band is unknown, has the wrong length or is
  unsteady.
- Each Unicode character takes one column. A tab or another control character isn't obeyed: it's
  reported as missing, like any character that the band lacks, and its column stays blank.
- Spaces, tabs, line ends and form feeds at the end of a line are ignored, and don't count toward
  its length. Any other blank, such as a no-break space, is a character like the rest.
- A band has from 21 to 65,536 slugs and an id from 0 to 255. No two bands may share an id.

### Settled
SPEC.md describes no particular printer, so these were decided here. The owner has accepted them.

- **What counts as simultaneous?** A hammer counts against the power limit from the moment it's
  fired until it strikes. That limits both the coils that draw current together and the impacts
  that land together.
- **When is a mark missed?** Once more time has passed since the last one than the machine allows
  between marks. A hammer that's already in flight then can't be called back, and it still lands.
  So one can be fired after the mark was due and before it's overdue, which is 28 µs on the demo's
  machine and more for a slow host. To stop sooner, the hardware would have to cancel orders.
- **When might the band have been changed?** Nothing senses the gate, so whenever the marks show
  more than a single missed or false one. A band is known only by its label and its length, so one
  that has both of another's, with different letters, can't be told from it, and prints wrong
  letters. So does one whose label is damaged so that it always spells another's id. Only a check
  on the band itself, or more marks in the label, could tell.
- **How smooth must the band's speed be?** Smooth enough that the aim would be good to a twentieth
  of a slug if the band went on at the speed of its latest gap, or of any run of up to eight of its
  latest gaps, after allowing for the sensor's jitter. Otherwise nothing fires, until 16 gaps in a
  row have been that even. The first 16 after a missed or false mark have no mean to be compared
  with, so they don't count as even or uneven.
- **What of a hammer that's already ordered when the band jolts?** It can't be called back, so no
  driver can keep rule 1 for it. It's counted in `doubtful_strikes` if the band was more than a
  tenth of a slug from the aim at the mark before its strike or the one after, or if a mark is
  missed before it's checked. It isn't struck again. Neither the count nor the line's report says
  which column it was.
- **What of time that's lost and won back within one gap?** The marks can't show it, so a letter
  that it spoils isn't counted as doubtful.
- **What do the timing marks look like?** There's one for each letter on the band, narrow or wide,
  and a run of them spells the band's number once in each revolution.
