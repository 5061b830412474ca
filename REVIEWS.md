# Reviews

## 2027-01-07, at 5c51f67: no bug found

Tried from C, against the released library:
- 10,000 random shifts on four threads, half of them with figures at the ends of their ranges. They gave
  164,000 reports, 69,000 hand-backs and 79,000 alarms. Order, verdicts, breaches, margins and alarms all
  matched a separate judge that read an unwatched twin kiln every second. Valgrind was clean on 16 shifts.
- Wet and dry walls of 1 to 20 mm in a blast of 1,200 C, against a solution in steps of 0.2 ms. Spreads
  were within README.md's errors, and firing within 0.04 minutes.
- Over 7,000 firings with the peak limit equal to the setpoint. Rounding made none too hot.
- Reports built by hand, with a firing of -0 or the largest double, and one load sent round a million
  times in 2 MB.
- A full kiln of 1,000 positions: a day takes 9 seconds, or 15 watched.
- The ticket's case 6, README.md's example and its figures for gaps and decks, and the trainer with a
  week's stoppage, 100 gaps, bad arguments and a full disk.

### For the owner to decide
README.md or NOTES.md names each of these gaps, and each was seen. "The tough basin" and "held at" are as
in the ticket on sending a load through again, with one position.

1. **A load that was too hot comes out sound with no further firing.** Fire the tough basin for 2,100
   seconds, held at 1,240 C. It's overfired, 10 degrees past its peak, with 63.1 minutes. Hand it back and
   push it straight out: it's sound. The ticket starts breaches afresh, but SPEC.md judges a load "over
   its whole history". This is NOTES.md's question 2.
2. **An earlier report gets round a crack risk.** Give the tough basin a heating spread of 700, and fire
   it for 2,400 seconds at 1,200 C: underfired. Hand it back for 300 seconds at 2,000 C: crack risk, and
   that report is refused. The first report is still taken, and after 2,400 seconds more at 1,200 C the
   same id is sound. Only the trainer can keep track of which report is a load's latest.
3. **A report with a crack risk is refused, which the ticket doesn't list.** So none of the 30 carts that
   the sample works spoils as it starts up can be sent round. This is NOTES.md's question 1.
4. **A damaged report ends the trainer.** Handing back one whose `entered_at` is -1 aborts the process,
   though that field isn't used, while a bad firing or water is just refused. It matters if the trainer
   saves reports and reads them back.

These follow from limits of the model that the owner has settled already:

5. The tough basin, put in at 1,200 C and held there, is underfired after exactly its least 40 minutes,
   and overfired after exactly its most 150, by 1e-11. README.md mentions only the first.
6. The tough basin with a 1 mm wall, 20 kg and a heating spread of 60 is sound after 3,000 seconds held at
   1,200 C. Its spread reads 53.7, where the finer solution gives 63.2.
7. With a `dry_percent` of 0, all of the first 78 carts from the sample works are crack risks. Cart 103
   breaks `steam` with 0.00000002% of water.
