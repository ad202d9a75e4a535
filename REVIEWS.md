# Reviews

## 2027-01-07, at 923f453
**No bug found.**

### What I tried
- 60,000 random runs of lines, jobs, forms and ejects, against hardware and a model of my own. Half
  had missed, doubled and misread marks. They had 1 to 132 columns, bands of 21 to 384 slugs, forms
  of 1 to 255 lines, pitches of 1 to 255, power limits from 1, letters outside ASCII, and timers
  that start far above or below zero. Every letter, report, refusal and feed agreed. With power to
  spare and no fault, no line took more than a revolution and 3 marks.
- 2,000 jobs of 50 records on a 255-line form, nearly all 132 columns wide and about half of them
  overprints, with an eject after each job. That took 4 s.
- 420 jolts during a line. 103 spoiled a letter, and `doubtful_strikes` rose for each of those.
- Tabs, CR LF, a byte order mark and a combining accent, README.md's two examples, and the gaps that
  README.md and NOTES.md name.

### For the owner to decide
None of these breaks a written rule. Each uses the README's machine and band, and the default form,
unless it says otherwise.

1. **Dirt that stays on three marks can change every sum, with no warning.** Give the band the id
   255, and once it's ready, misread slugs 363, 364 and 366 in every revolution. Miss no mark. Of 30
   lines of `CLAIM 4471 PAID $1,250.00`, 25 came out wrong, the last as `AJ'GK 225Z N'GB -Z903Y8YY`.
   The status was then `ready`, with no doubtful strikes. You accepted the limit of "two labels
   alike", but it only takes one lasting fault, and not two coincidences.
2. **A restart partway down a page puts later pages out of line.** Print `A` and `B`, make a new
   `Driver`, eject, and print `C`. It's reported at 2:1, and is really on line 3 of the second page.
   Setting the same form again there does the same. A new driver can't be told where the paper is,
   so the operator has to line it up by hand.
3. **The eject button can't free a page from a printer that's stuck.** Install an unknown band, load
   `A` and eject. Or run the band at 580 µs a mark, and eject with no line loaded. The press is
   accepted, but 100 s later nothing had moved, and the printer was still busy. No call cancels a
   line or an eject.
4. **A mark that's missed in every revolution can stall a line for good.** With the demo's band 72
   ready, load `TOTAL: £1,250.00`, and miss slug 60's mark each time round. The line was unfinished
   after 100 revolutions, though every label came where it was expected. That happened for 99 of the
   330 slugs that I tried.
5. **An eject can waste forms.** A press while line 66 is being printed feeds a whole blank page,
   which is NOTES.md's first open question. Five presses about 1 ms apart, as from a button that
   bounces, eject five pages.

These limits are already accepted, and are as described:
- Another band with the same id and length, and a label that's forged where it's expected, each
  printed that claim as `DMBJN 5582 QBJE *2-361,11`, with no doubtful strikes.
- A band that loses 134 µs and wins it back within one gap clipped letters that weren't counted.
- A job that begins `"1NEW"`, after `OLD` stayed at line 1, is struck over it.
- A host that takes 200 µs to answer never finished the line, and `late_orders` kept rising.

## 2027-01-08, at 0a1853b
**Two bugs, both in the simulator. None found in the driver.** Each case uses the README's machine
and band unless it says otherwise.

### Bugs
1. **After a change of speed, the simulated band flutters by the wrong amount, and its timer can
   run backward.**
   - Input: a band that starts slowly and comes up to speed,
     `Motion { gap: 3ms, changes: [SpeedChange { mark: 10, gap: 532us }] }`. Load
     `CLAIM 4471: PAID`, and pass marks.
   - Right answer: `flutter` is "how far the speed swings to either side of its mean, as a fraction
     of it", 1% by default, and the mean is 532 µs from mark 10. So later gaps should be 524 to
     540 µs with jitter, and the line should print. Both happen if the same motion is written with
     the default `gap` and a change to 3 ms at mark 0: the line is done at 335 ms.
   - What it did: the gaps from mark 100 to 1,100 were 500 to 564 µs, outside the machine's limits.
     After 100 s the paper was empty, and the status was `searching`. With `gap: 100ms` they were
     -470 to 1,534 µs, and 320 of those 1,000 marks came before the one before, though README.md
     says that the timer must never go back.
2. **A long simulation with many changes of speed takes minutes where seconds would do.**
   - Input: an hour of printing `"CLAIM 4471 PAID ".repeat(8)`, on a band whose speed changes a
     little each second: `SpeedChange { mark: 1880 * i, gap: Span((532 + i % 2) * 1us) }` for each
     `i` in `0..3600`.
   - Right answer: about as long as that hour takes with no changes, which is 1.7 s.
   - What it did: it printed correctly, in 114 s. A quarter of an hour took 7.5 s and half an hour
     32 s, so at that rate an eight-hour night would take two hours. With a change at every mark, as
     from a recording of a real band, 100,000 marks took 50 s.

### What I tried
- The package as another project gets it: `stet add`, a `Mechanism` of my own, the errors' messages,
  control characters in a line, and `stet release`.
- A missed, doubled or misread mark at every slug, for all 256 ids on eight lengths from 21 to 64
  (220,000 runs), and pairs of those for seven ids (1.1 million). No letter was wrong, no band was
  taken for another, and each got back to `ready`.
- 39,000 runs of overprints on odd machines: gaps of 60 µs to 0.6 s, flights of up to 20 gaps and
  rebounds of up to 300. Half had jolts, which spoiled 77,601 letters, and `doubtful_strikes` never
  fell short. 186 runs stalled, all as `unsteady`, with slow hammers and gaps of 100 µs or less.
- A search for the slowest line at power limits 1, 2 and 8. The worst took 14, 6 and 0.6
  revolutions.
- README.md's speed table over all 500,000 lines, which came out exactly, and its memory figure.

### For the owner to decide
1. **One mark that's slightly out of place can stall a line, with every mark on time.** Take a band
   of 96 slugs, `!` to `~` and then `£¢`. Once it's ready, sense slug 1's mark 20 µs late in every
   revolution, and load `CLAIM 4471: PAID`. It was unfinished after 100 revolutions. The status was
   `ready` at 81% of the marks, and neither counter rose. That happened for 50 of the 95 slugs that
   I tried, and for none at 10 µs.
2. **A host only has to be a few microseconds too slow to stall for good.** On the demo's machine
   with no flutter, a latency of 30 µs printed 300 random lines, and 35 µs never finished the first.
   README.md gives the limit as 28 µs, and `late_orders` does rise.
3. **The simulator lets the paper move straight after a missed mark.** Inject `:missed`, take the
   next mark, and call `advance_paper`. It doesn't panic, though README.md says that it does "if any
   rule of the printer is broken". The driver is proved never to give that order.
