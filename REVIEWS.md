# Reviews

## 2027-01-07, at 5c51f67: no bug found

Tried from C, against the released library:
- 10,000 random shifts on four threads, half of them with figures at the ends of their ranges. They gave
  164,000 reports, 69,000 hand-backs and 79,000 alarms. Order, verdicts, breaches, margins and alarms all
  matched a separate judge that read an unwatched twin kiln every second. Valgrind was clean on 16 shifts.
- Wet and dry walls of 1 to 20 mm in a blast of 1,200 C, against a solution in steps of 0.2 ms. Spreads
  were within README.md's errors, and firing within 0.04 minutes.
- Over 7,000 firings with the peak limit equal to the setpoint. Rounding made none too hot.
- Reports built by hand, with a firing of -0 or the largest double, and one load sent round a million
  times in 2 MB.
- A full kiln of 1,000 positions: a day takes 9 seconds, or 15 watched.
- The ticket's case 6, README.md's example and its figures for gaps and decks, and the trainer with a
  week's stoppage, 100 gaps, bad arguments and a full disk.

### For the owner to decide
README.md or NOTES.md names each of these gaps, and each was seen. "The tough basin" and "held at" are as
in the ticket on sending a load through again, with one position.

1. **A load that was too hot comes out sound with no further firing.** Fire the tough basin for 2,100
   seconds, held at 1,240 C. It's overfired, 10 degrees past its peak, with 63.1 minutes. Hand it back and
   push it straight out: it's sound. The ticket starts breaches afresh, but SPEC.md judges a load "over
   its whole history". This is NOTES.md's question 2.
2. **An earlier report gets round a crack risk.** Give the tough basin a heating spread of 700, and fire
   it for 2,400 seconds at 1,200 C: underfired. Hand it back for 300 seconds at 2,000 C: crack risk, and
   that report is refused. The first report is still taken, and after 2,400 seconds more at 1,200 C the
   same id is sound. Only the trainer can keep track of which report is a load's latest.
3. **A report with a crack risk is refused, which the ticket doesn't list.** So none of the 30 carts that
   the sample works spoils as it starts up can be sent round. This is NOTES.md's question 1.
4. **A damaged report ends the trainer.** Handing back one whose `entered_at` is -1 aborts the process,
   though that field isn't used, while a bad firing or water is just refused. It matters if the trainer
   saves reports and reads them back.

These follow from limits of the model that the owner has settled already:

5. The tough basin, put in at 1,200 C and held there, is underfired after exactly its least 40 minutes,
   and overfired after exactly its most 150, by 1e-11. README.md mentions only the first.
6. The tough basin with a 1 mm wall, 20 kg and a heating spread of 60 is sound after 3,000 seconds held at
   1,200 C. Its spread reads 53.7, where the finer solution gives 63.2.
7. With a `dry_percent` of 0, all of the first 78 carts from the sample works are crack risks. Cart 103
   breaks `steam` with 0.00000002% of water.

## 2027-01-07, at 22136d3: one bug, with a very light lining

The review above covered judging, so this one tried the air, the C boundary and the trainer's drills. All
were from C, against the released library:
- 5,400 random kilns of three positions, with linings of 0.05 to 2,000 kJ per degree, against a separate
  solution in steps of 10 ms or less. Peak temperatures were within 0.5%. The worst spread was a quartz
  spread of 34 against 23, in an 8 mm wall with a lining of 4, and I didn't find out why.
- The sample works through gaps and a stoppage, where spreads were within 1.2 degrees of that solution,
  and an empty kiln against its exact steady state.
- 2,000 shifts, each repeated with one change: zones split up, every size doubled, other ids, other
  limits, an idle start, the handle moved, refused calls in between, or the caller's own floating-point
  mode. The firing curves were the same to the bit.
- A report that outlives its kiln, is overwritten by the call that takes it, or is freed on another
  thread. Also `tunnel_TRY` under 200 caps on memory, every refusal's message, and the header as C99 and
  C++. The address and undefined-behavior sanitizers were clean.
- Stoppages of 14 days. A day took 0.3 to 0.4 seconds, or 2 once the kiln had cooled to a hall of 0 C.

### Bug
1. **With a very light lining, the air jumps by hundreds of degrees every second, and a verdict can be
   wrong.** A lining of 0 is refused with "must be from 0.001", so 0.001 is what a crew would type to
   leave the lining out. The sample works doesn't show this, even with that lining. Below, the hall is at
   20 C, the walls lose nothing, and each zone has one position and a lining of 0.001.
   - **The reading.** Make one zone, with a setpoint of 1,200 C, 1,000 kW and the fan off. Push the sample
     basin, and run a second at a time. A steady burner under a slowly warming load should give air that
     rises smoothly: 795, 796, 797 and 797 C in seconds 19 to 22, at 1,000 kW. `reading_at` gives **1,200,
     461, 1,200 and 467**, and the burner drops to about 900 kW every other second. The air is still over
     20 degrees out in second 70. With a lining of 0.1, it gives 1,190, 495, 1,172 and 511.
   - **The verdict.** Make two zones, with the fan at 0.1. The first has its burners off, and the second
     has a setpoint of 2,000 C and 1,500 kW. Push the tough basin. Then push another, changed to a 2 mm
     wall, 4 kg, 2 m2, a heating spread of 20 and no least firing. Run for 100 seconds, and push two gaps.
     The second load's widest spread should be 17.0, so it's sound. It's reported as a **crack risk**, for
     `heating_shock` with a spread of 22.3. NOTES.md's rule 4 blames no cart for a limit that it kept, and
     README.md only has a spread read high for a wet load. With a lining of 1, it's sound.

   The right answers come from the separate solution. The library gives them too in slow motion, with
   the linings, masses, drying time and seconds all multiplied by 1,000.

### For the owner to decide
The first three are sizes of limits that the owner has settled, and that README.md understates or omits.

1. **A real wall has a wider spread than the model's two halves.** In a sudden change of air, the sample
   basin's spread reads 8 to 14% below that of a slab solved in 40 layers. From 20 C into 1,200 C it's 650,
   against 755. README.md's "under 1% low" for that blast is only the error of the step.
2. **The step can hide more than README.md's 6% for a 4 mm wall.** Push the tough basin at 1,200 C, with a
   4 mm wall, 80 kg, a cooling spread of 50 and no least firing. The kiln is one cold position, with a
   lining of 3, a loss of 8 and no burner or fan. After 100 seconds it's sound, with a spread of 43. Finer
   steps give 57, which is a crack risk.
3. **The step decides a verdict in the trainer's own drill.** After `stoppage 180`, cart 116 is sound with
   a cooling spread of 69.9, as the ticket on margins asks. Finer steps give 70.4, which is a crack risk.
4. **A drill can end while carts are still being spoiled, and doesn't say so.** `stoppage 600` reports up
   to cart 138, but `alarms 600` shows that carts 139 to 153 break `quartz_shock` too. `gap 8` also ends on
   a spoiled cart.
5. **The quartz alarm gives the crew almost no notice.** In `alarms 180`, 17 carts break that limit. Nine
   give no warning, as README.md allows, and the other eight give 3 to 6 seconds.
6. **`tunnel_TRY` saves the program, but not the kiln.** After `set_alarm` with a limit of 8 is stopped
   inside it, the next call on that kiln gives `tunnel_HEAP_LOST`. README.md offers it as the way to avoid
   an abort, and doesn't say that the shift is lost.
