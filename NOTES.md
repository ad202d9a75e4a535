# Notes

## Rules that must always hold
Each record of a job counts as a line, and so does each overprint.

1. Every character that the band has is struck exactly once, in its own column, and nothing else
   is struck. A strike that a jolt spoils after it was ordered is counted as doubtful.
2. Every character that the band lacks is reported, and is never fired.
3. No more hammers are in flight at once than the power limit allows.
4. After a late or early mark, no hammer or feed is ordered until the band's label has ended where
   it's expected, or the band has been identified afresh.
5. A band is never mistaken for another.
6. Unless a line stays, the paper moves as soon as its last hammer clears. It never moves before
   every hammer has cleared, and nothing fires while it moves.
7. A line finishes in few revolutions: within one and a few marks, unless the power limit, a slow
   host or a fault gets in the way. For an overprint, that counts from when the hammers that it
   needs have cleared.
8. Once a band is identified, one missed or doubled mark, with nothing else wrong, only stops the
   printing until the next whole label has ended.
9. Every line is struck wholly on the page and line where the movements put it, and its report says
   so, however it's interrupted.
10. No hammer is fired until it has cleared from its own last strike.
11. A movement is one order to the hardware, with its number of lines. Staying orders none.
12. Each line gets one report, in order. Every refusal says why, and changes nothing.
13. An eject leaves the paper at line 1 of a new page, by one feed.
14. An eject strikes nothing, and has no report.
15. A line shows as stalled just when it has been broken off three times since it was started or a
    hammer was last fired, and hasn't been reported. It's broken off whenever a mark takes the
    status from `ready` to anything else. An order that's too late fires nothing.
16. A stall changes no strike, feed, report, status or count. The line is kept, and resumes with
    its remaining columns when it can.
17. The simulator's timer never goes back.

## Other rules
- A band is first identified by two labels a revolution apart, so that its length is checked too.
  The identification starts again after a silence of more than twice the longest gap, and when a
  label or a burst of other marks is misread with no bad mark since the label before.
- After a single mark that's late or early, one whole label is enough, if it ends where it's
  expected. That's where the marks reported since the last whole label ended come to a whole number
  of revolutions, or to one fewer after a late mark, or one more after an early one. So if a label
  can't be read, the next will do.
- If the band's label ends anywhere else, it counts for nothing. The status stays `searching` until
  two more, a revolution apart, have identified the band afresh.
- A second bad mark before the label starts the identification again too. A false mark in the middle
  of a gap counts as two, since the true one after it is early. Another band's label also starts it
  again, and is the first of the two that identify that band.
- A line that's interrupted resumes with the columns that are left. If the band was changed, those
  are printed or reported by the new one.
- Nothing is printed, not even a blank line, while the band is unknown, has the wrong length or is
  unsteady.
- Each Unicode character takes one column. A tab or another control character isn't obeyed: it's
  reported as missing, like any character that the band lacks, and its column stays blank.
- Spaces, tabs, line ends and form feeds at the end of a line are ignored, and don't count toward
  its length. Any other blank, such as a no-break space, is a character like the rest.
- A band has from 21 to 65,536 slugs and an id from 0 to 255. No two bands may share an id.

### Forms and jobs
- A form has 1 to 255 lines, and each of channels 1 to 12 has stops at any of them, or none. Stops
  may be given in any order, and one that's given twice counts once.
- Setting a form makes the paper's line page 1, line 1, and moves nothing. So after a line that
  stayed, the next is still struck over it.
- A skip always moves, by a whole page if the paper is at the channel's only stop. A channel outside
  1 to 12 has no stop, so a skip to it is refused. Spacing runs on over the end of a page.
- An overprint waits for the line before to land, and then each hammer only waits for itself.
- A blank line has no hammer to wait for, so its feed is ordered at the next mark at the soonest,
  even if the hammers of a line that stayed have cleared before that.
- A record's control is its first Unicode character, even if that's a tab or a line end. Small `a`,
  `b` and `c` aren't skips. The rest is trimmed and measured like a line.
- A job is open from its first accepted record until its end is accepted. A refused record doesn't
  open one, or release the record that's held.
- If there are several reasons to refuse, the first of these is given: a job is open, the printer is
  busy, the text is too long, the channel has no stop.

### Ejects
- An eject's feed is ordered at the first mark after the press at which no line is unreported and
  rule 4 allows it. It needs no band to be ready, so it works before the first is identified.
- That doesn't wait for the paper to rest or the hammers to clear. The feed is set to start when
  they have.
- The printer is busy from the press until the feed is ordered, so it can still be busy after a
  line's report. Another press in that time adds nothing, and a later one ejects another page.
- Only an open job refuses an eject. Once its end is accepted, so is an eject, which follows its
  last record.

### Stalls
- A record that's held hasn't been started, so it's never broken off. Nor is an eject.
- The feed before a job's first record isn't a hammer, so it doesn't start the count again.
- A mark that's overdue breaks off a line even if that was started after the mark was due.
- A blank line can stall too, as it waits for the paper or for a ready band.

### The simulator
- Its timer starts at 0. A mark that would come before the last one that was sensed, even a doubled one,
  has that one's time, and later marks aren't moved by that.
- A mark that's due on exactly half a microsecond may round either way.
- Flutter swings once in 1,000 slugs, counted from the start of the run, whatever the speed does.
- It panics at a feed from a doubled mark, or the mark after a missed one, until the next whole label, even
  if no band has been identified. The first mark that's sensed shows no fault, so a feed may follow
  it. A change of band counts as missed marks, and a doubled mark can stand in for the one that it
  repeats, but not for one that was missed.

### Settled
SPEC.md describes no particular printer, so these were decided here. The owner has accepted them.

- **What counts as simultaneous?** A hammer counts against the power limit from the moment it's
  fired until it strikes. That limits both the coils that draw current together and the impacts
  that land together.
- **When is a mark missed?** Once more time has passed since the last one than the machine allows
  between marks. A hammer that's already in flight then can't be called back, and it still lands.
  So one can be fired after the mark was due and before it's overdue, which is 28 µs on the demo's
  machine and more for a slow host. To stop sooner, the hardware would have to cancel orders.
- **What of a paper feed that's already ordered when a mark goes wrong?** It may go ahead. Like a
  hammer, it can't be called back, so the paper can start to move just after a late or early mark.
- **When might the band have been changed?** Nothing senses the gate, so whenever the marks show
  more than a single missed or false one. A band is known only by its label and its length, so one
  that has both of another's, with different letters, can't be told from it, and prints wrong
  letters. So does one whose label is damaged so that it always spells another's id. Only a check
  on the band itself, or more marks in the label, could tell.
- **How smooth must the band's speed be?** Smooth enough that the aim would be good to a twentieth
  of a slug if the band went on at the speed of its latest gap, or of any run of up to eight of its
  latest gaps, after allowing for the sensor's jitter. Otherwise nothing fires, until 16 gaps in a
  row have been that even. The first 16 after a missed or false mark have no mean to be compared
  with, so they don't count as even or uneven.
- **What of a hammer that's already ordered when the band jolts?** It can't be called back, so no
  driver can keep rule 1 for it. It's counted in `doubtful_strikes` if the band was more than a
  tenth of a slug from the aim at the mark before its strike or the one after, or if a mark is
  missed before it's checked. It isn't struck again. Neither the count nor the line's report says
  which column it was.
- **What of time that's lost and won back within one gap?** The marks can't show it, so a letter
  that it spoils isn't counted as doubtful.
- **What do the timing marks look like?** There's one for each letter on the band, narrow or wide,
  and a run of them spells the band's number once in each revolution.
- **When does the feed before a job's first record go?** It's held with its record, so nothing moves
  until the second record is accepted or the job ends.
- **What if a job starts after a line that stayed?** Its first record counts from the line before
  the paper's as always, so with a space, or a skip to a stop on that line, it's struck over it.
- **What if a job with no records is ended while the printer is busy?** It's refused as busy, like
  any other end. Nothing changes either way.
- **What if eject is pressed while a line is being printed?** The press is accepted, and waits until
  the line is reported and its own movement is ordered, so that rule 9 holds. It counts from there,
  so if that movement ends at a line 1, a whole blank page goes out.
- **What if it's pressed after a late or early mark?** By rule 4 the feed waits, but only while the
  status is `searching`. A band that's identified afresh ends that wait even if it can't be printed
  with, because it's unknown, has the wrong length or is unsteady.
