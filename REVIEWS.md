# Reviews

## 2027-01-07, at 923f453
**No bug found.**

### What I tried
- 60,000 random runs of lines, jobs, forms and ejects, against hardware and a model of my own. Half
  had missed, doubled and misread marks. They had 1 to 132 columns, bands of 21 to 384 slugs, forms
  of 1 to 255 lines, pitches of 1 to 255, power limits from 1, letters outside ASCII, and timers
  that start far above or below zero. Every letter, report, refusal and feed agreed. With power to
  spare and no fault, no line took more than a revolution and 3 marks.
- 2,000 jobs of 50 records on a 255-line form, nearly all 132 columns wide and about half of them
  overprints, with an eject after each job. That took 4 s.
- 420 jolts during a line. 103 spoiled a letter, and `doubtful_strikes` rose for each of those.
- Tabs, CR LF, a byte order mark and a combining accent, README.md's two examples, and the gaps that
  README.md and NOTES.md name.

### For the owner to decide
None of these breaks a written rule. Each uses the README's machine and band, and the default form,
unless it says otherwise.

1. **Dirt that stays on three marks can change every sum, with no warning.** Give the band the id
   255, and once it's ready, misread slugs 363, 364 and 366 in every revolution. Miss no mark. Of 30
   lines of `CLAIM 4471 PAID $1,250.00`, 25 came out wrong, the last as `AJ'GK 225Z N'GB -Z903Y8YY`.
   The status was then `ready`, with no doubtful strikes. You accepted the limit of "two labels
   alike", but it only takes one lasting fault, and not two coincidences.
2. **A restart partway down a page puts later pages out of line.** Print `A` and `B`, make a new
   `Driver`, eject, and print `C`. It's reported at 2:1, and is really on line 3 of the second page.
   Setting the same form again there does the same. A new driver can't be told where the paper is,
   so the operator has to line it up by hand.
3. **The eject button can't free a page from a printer that's stuck.** Install an unknown band, load
   `A` and eject. Or run the band at 580 µs a mark, and eject with no line loaded. The press is
   accepted, but 100 s later nothing had moved, and the printer was still busy. No call cancels a
   line or an eject.
4. **A mark that's missed in every revolution can stall a line for good.** With the demo's band 72
   ready, load `TOTAL: £1,250.00`, and miss slug 60's mark each time round. The line was unfinished
   after 100 revolutions, though every label came where it was expected. That happened for 99 of the
   330 slugs that I tried.
5. **An eject can waste forms.** A press while line 66 is being printed feeds a whole blank page,
   which is NOTES.md's first open question. Five presses about 1 ms apart, as from a button that
   bounces, eject five pages.

These limits are already accepted, and are as described:
- Another band with the same id and length, and a label that's forged where it's expected, each
  printed that claim as `DMBJN 5582 QBJE *2-361,11`, with no doubtful strikes.
- A band that loses 134 µs and wins it back within one gap clipped letters that weren't counted.
- A job that begins `"1NEW"`, after `OLD` stayed at line 1, is struck over it.
- A host that takes 200 µs to answer never finished the line, and `late_orders` kept rising.
