# Notes

## Rules that must always hold
Each record of a job counts as a line, and so does each overprint.

1. Every character that the band has is struck exactly once, in its own column, and nothing else is
   struck. Every character that it lacks is reported. A strike that a jolt spoils after it was
   ordered is counted as doubtful.
2. No more hammers are in flight at once than the power limit allows, and none is fired until it has
   cleared from its own last strike.
3. After a late or early mark, no hammer or feed is ordered until the band's label has ended where
   it's expected, or the band has been identified afresh. Once a band is identified, one missed or
   doubled mark, with nothing else wrong, only stops the printing until the next whole label.
4. A band is never mistaken for another.
5. A movement is one order to the hardware, with its number of lines, and staying orders none.
   Unless a line stays, the paper moves as soon as its last hammer clears. It never moves before
   every hammer has cleared, and nothing fires while it moves.
6. A line finishes within one revolution and a few marks, unless the power limit, a slow host or a
   fault gets in the way. For an overprint, that counts from when the hammers that it needs have
   cleared.
7. However a line is interrupted, it's kept, and resumes with the columns that are left. It's struck
   wholly on the page and line where the movements put it. It gets one report, in order, which gives
   that place.
8. Every refusal says why, and changes nothing.
9. An eject leaves the paper at line 1 of a new page, by one feed. It strikes nothing, and has no
   report.
10. A line shows as stalled just when it has been broken off three times since it was started or a
    hammer was last fired, and hasn't been reported.
11. The simulator's timer never goes back.

## Other rules
These are the ones that neither SPEC.md nor README.md gives.

### Bands and marks
- A band has from 21 to 65,536 slugs and an id from 0 to 255. No two bands may share an id.
- There's one mark for each slug, narrow or wide, and the label comes once in each revolution.
- A band is known only by its label and its length. So one that has both of another's, with
  different letters, can't be told from it, and prints wrong letters. So does one whose label is
  damaged so that it always spells another's id. The owner has accepted these limits on rule 4.
- Nothing senses the gate, so the band is identified afresh whenever the marks show more than a
  single missed or false one. A false mark in the middle of a gap counts as two, since the true one
  after it is early.
- It's also identified afresh when a label or a burst of other marks is misread, with no bad mark
  since the label before. After a single bad mark, a label that can't be read is passed over, and
  the next will do. Another band's label is the first of the two that identify that band.
- A mark is missed once more time has passed since the last than the machine allows. Orders that
  were already given go ahead. So a hammer can be fired after a mark was due and before it's
  overdue, and the paper can start to move just after a late or early mark.
- The band is steady while the aim would be good to a twentieth of a slug at each of the speeds that
  are compared, after allowing for the sensor's jitter. The first 16 gaps after a missed or false
  mark have no mean to be compared with, so they don't count as even or uneven.

### Lines and hammers
- Nothing is printed, not even a blank line, while the band is unknown, has the wrong length or is
  unsteady.
- If the band is changed during a line, the columns that are left are printed or reported by the new
  one.
- Each Unicode character takes one column. A tab or another control character isn't obeyed: it's
  reported as missing, like any character that the band lacks.
- Spaces, tabs, line ends and form feeds at the end of a line are ignored, and don't count toward
  its length. Any other blank, such as a no-break space, is a character like the rest.
- A hammer counts against the power limit from the moment it's fired until it strikes.
- An overprint waits for the line before to land, and then each hammer only waits for itself.
- A blank line has no hammer to wait for, so its feed is ordered at the next mark at the soonest,
  even if the hammers of a line that stayed have cleared before that.
- A strike is also doubtful if a mark is missed before it's checked. A doubtful strike isn't made
  again, and neither the count nor the line's report says which column it was.

### Forms, jobs and ejects
- A form's stops may be given in any order, and one that's given twice counts once.
- A skip always moves, by a whole page if the paper is at the channel's only stop. A channel outside
  1 to 12 has no stop, so a skip to it is refused. Spacing runs on over the end of a page.
- After a line that stayed, the next is struck over it even if a form is set in between. So is a
  job's first record, if its control is a space or a skip to a stop on that line.
- A record's control is its first Unicode character, even if that's a tab or a line end. Small `a`,
  `b` and `c` aren't skips. The rest is trimmed and measured like a line.
- The feed before a job's first record is held with it, so nothing moves until the second record is
  accepted or the job ends.
- Ending a job with no records does nothing, but is still refused while the printer is busy.
- If there are several reasons to refuse, the first of these is given: a job is open, the printer is
  busy, the text is too long, the channel has no stop.
- An eject that follows a line whose movement ends at a line 1 sends out a whole blank page.

### Stalls
- A record that's held hasn't been started, so it's never broken off. Nor is an eject.
- An overdue mark breaks off a line, even one that was started after the mark was due.
- The feed before a job's first record isn't a hammer, so it doesn't start the count again.
- A blank line can stall too, as it waits for the paper or for a ready band.

### The simulator
- Its timer starts at 0. A mark that would come before the last one that was sensed, even a doubled
  one, has that one's time, and later marks aren't moved by that.
- A mark that's due on exactly half a microsecond may round either way.
- Flutter swings once in 1,000 slugs, counted from the start of the run, whatever the speed does.
- It panics at a feed after a missed or doubled mark even if no band has been identified. But the
  first mark that's sensed shows no fault, so a feed may follow it. A change of band counts as
  missed marks.
- A doubled mark can stand in for the mark that it repeats, as a label's first. It can't stand in
  for one that was missed, so the next true mark still counts as late.
