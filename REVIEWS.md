# Reviews

## 2027-01-08, after putting grants off
"The motor" and "the block" are those in samples.tests, with the default doubts.

### What I tried
- About 6,800 random schedules of bursts and series, with one period or several, and with grants put off and canceled. Every offer was granted, no call panicked or took 2 s, and no grant or putting off caused a warning.
- 40,000 random runs of readings against a known true device, with noise, worse cooling, restarts, a changing room and hot glitches, and with the sensors read in different orders.
- Two series of 2,400 steps (2 s at worst), 200 series on record (0.1 s), and a series beside 5,000 bursts (5 s for `earliest_start`). Also capacities from 1e-6 to 1e6 J/K, and a month at rest with `Doubts.model` at 0.

### Bugs
Both err on the hot side. I found no grant that takes the model over a limit.

**1. After two sensors glitch hot together, true readings are reported as `:counted` but barely count.**
- Input: the motor, cold. Each second, report 0 W, then read the winding at 25 C and then the housing at 25 C. At 10 s only, both read 150 C, as from a fault in a shared converter or supply.
- Right answer: the true readings bring both parts back to about 25 C, since each sensor read hot just once, and its own sensor can take that back (NOTES.md). That takes one reading if only the winding glitches. If the model is instead sure of the heat, then a reading that's 120 degrees too cold is wild by rule 6, and should be `:set_aside` or `:backed_up`, so that the caller can raise an alarm.
- What it did: the readings were `:counted`, and the housing stayed at 148.9 C, with an `uncertainty` of 0.38. The winding fell to 29 C, and then *rose* to 110 C by 70 s, while it read 25 C every second. At 250 s, after 240 true readings of each, `next_overheat` still warned and `highest_power(10s)` was 0, where 530 W fits.
- With a reading each minute, nothing is offered for 7 minutes, and the model is still 6 degrees too hot after 20. It also happens under 30 W, with three sensors, with a glitch of 85 C, and more mildly with the housing read first.

**2. A series whose time has passed still holds power back.**
- Input: the motor. Grant 100 repeats of 1 W for 1 ms with a rest of 9 ms. Report 0.1 W until 1 s and 0 W until 3,600 s, and leave the grant on record. Grant the same pulses endlessly, and then 200 W for 20 s with a rest of 100 s, endlessly. Ask for `highest_power(5s, start: 10860s)`.
- Right answer: 567.7 W, which is what's offered once the old grant is finished. NOTES.md says that a grant whose time has passed "stays on record but counts for nothing".
- What it did: it offered 89.9 W, and refused 500 W with no `fits_at`. README.md's rule for mixed periods ("two series on record") can be read to allow this, so the two pages disagree.

### Known gaps, for the owner to decide
README.md or NOTES.md names each of these. The first four can overheat the real device with no warning.
- **A restart just after a burst.** Run 300 W for 20 s from cold, start a new tracker, and read the housing truly, at 25.8 C. It offers 523 W for 10 s, where 209 W fits. That takes the winding to 192 C, against a limit of 130.
- **A loose sensor.** Run 50 W for two hours, with the housing reading 26 C each minute. It offers 311 W for 10 s, where 201 W fits. That takes the winding to 152 C.
- **A sensor that's unplugged at the start.** A first reading of 0 C in a room at 25 C is `:counted`, and puts every part at 0.1 C. It offers 655 W for 10 s, where 530 W fits.
- **Another tracker's id.** With one grant on each of two motors, `put_off` with the first one's id moves the second one's grant and answers `:granted`. So that motor's job would run at a time that's no longer held for it.
- **A refused `put_off` leaves the job with no time held.** Grant 300 W for 20 s at 0 s and at 600 s, report 0 W until 30 s, and put the first off to 590 s. It's refused, with a `fits_at` of 809 s. The grant stays at a time that has passed, and nothing warns if the job runs anyway. That's the open question in NOTES.md.
- **Canceling can raise a false warning.** In the last test of tests/mixed_periods.tests, cancel `late` and don't put it off. `next_overheat` then warns for 4,068 s, though the block is predicted to peak at about 95 C, against a limit of 100. So a caller whose `put_off` is refused there gets the warning by canceling instead.
- **A warm restart with only a winding sensor.** At a steady 50 W, a true reading of 100 C puts the housing at 100 C, where it's at 65. With a reading each second, it warns and offers nothing for over two minutes.
- **A rest that fits is missed.** Grant 56 W forever from 150 s. For two repeats of 290 W for 20 s, `shortest_rest` is none, though each whole second from 80 to 111 s is granted.
- **Offers stop at a grant that's at its limit.** Once other grants have used up the two millionths of a degree, an offer can be 0 W, or late, where a small request is granted. In one random schedule, a series that opens with 56 minutes at 0 W was offered a start about that much too late.

I didn't manage to reach the limit of 200,000 tries on lining up two periods.
