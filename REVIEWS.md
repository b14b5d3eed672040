# Reviews

## 2027-01-08, after putting grants off
"The motor" and "the block" are those in samples.tests, with the default doubts.

### What I tried
- About 6,800 random schedules of bursts and series, with one period or several, and with grants put off and canceled. Every offer was granted, no call panicked or took 2 s, and no grant or putting off caused a warning.
- 40,000 random runs of readings against a known true device, with noise, worse cooling, restarts, a changing room and hot glitches, and with the sensors read in different orders.
- Two series of 2,400 steps (2 s at worst), 200 series on record (0.1 s), and a series beside 5,000 bursts (5 s for `earliest_start`). Also capacities from 1e-6 to 1e6 J/K, and a month at rest with `Doubts.model` at 0.

### Bugs
Both err on the hot side. I found no grant that takes the model over a limit.

**1. After two sensors glitch hot together, true readings are reported as `:counted` but barely count.**
- Input: the motor, cold. Each second, report 0 W, then read the winding at 25 C and then the housing at 25 C. At 10 s only, both read 150 C, as from a fault in a shared converter or supply.
- Right answer: the true readings bring both parts back to about 25 C, since each sensor read hot just once, and its own sensor can take that back (NOTES.md). That takes one reading if only the winding glitches. If the model is instead sure of the heat, then a reading that's 120 degrees too cold is wild by rule 6, and should be `:set_aside` or `:backed_up`, so that the caller can raise an alarm.
- What it did: the readings were `:counted`, and the housing stayed at 148.9 C, with an `uncertainty` of 0.38. The winding fell to 29 C, and then *rose* to 110 C by 70 s, while it read 25 C every second. At 250 s, after 240 true readings of each, `next_overheat` still warned and `highest_power(10s)` was 0, where 530 W fits.
- With a reading each minute, nothing is offered for 7 minutes, and the model is still 6 degrees too hot after 20. It also happens under 30 W, with three sensors, with a glitch of 85 C, and more mildly with the housing read first.

**2. A series whose time has passed still holds power back.**
- Input: the motor. Grant 100 repeats of 1 W for 1 ms with a rest of 9 ms. Report 0.1 W until 1 s and 0 W until 3,600 s, and leave the grant on record. Grant the same pulses endlessly, and then 200 W for 20 s with a rest of 100 s, endlessly. Ask for `highest_power(5s, start: 10860s)`.
- Right answer: 567.7 W, which is what's offered once the old grant is finished. NOTES.md says that a grant whose time has passed "stays on record but counts for nothing".
- What it did: it offered 89.9 W, and refused 500 W with no `fits_at`. README.md's rule for mixed periods ("two series on record") can be read to allow this, so the two pages disagree.

### Known gaps, for the owner to decide
README.md or NOTES.md names each of these. The first four can overheat the real device with no warning.
- **A restart just after a burst.** Run 300 W for 20 s from cold, start a new tracker, and read the housing truly, at 25.8 C. It offers 523 W for 10 s, where 209 W fits. That takes the winding to 192 C, against a limit of 130.
- **A loose sensor.** Run 50 W for two hours, with the housing reading 26 C each minute. It offers 311 W for 10 s, where 201 W fits. That takes the winding to 152 C.
- **A sensor that's unplugged at the start.** A first reading of 0 C in a room at 25 C is `:counted`, and puts every part at 0.1 C. It offers 655 W for 10 s, where 530 W fits.
- **Another tracker's id.** With one grant on each of two motors, `put_off` with the first one's id moves the second one's grant and answers `:granted`. So that motor's job would run at a time that's no longer held for it.
- **A refused `put_off` leaves the job with no time held.** Grant 300 W for 20 s at 0 s and at 600 s, report 0 W until 30 s, and put the first off to 590 s. It's refused, with a `fits_at` of 809 s. The grant stays at a time that has passed, and nothing warns if the job runs anyway. That's the open question in NOTES.md.
- **Canceling can raise a false warning.** In the last test of tests/mixed_periods.tests, cancel `late` and don't put it off. `next_overheat` then warns for 4,068 s, though the block is predicted to peak at about 95 C, against a limit of 100. So a caller whose `put_off` is refused there gets the warning by canceling instead.
- **A warm restart with only a winding sensor.** At a steady 50 W, a true reading of 100 C puts the housing at 100 C, where it's at 65. With a reading each second, it warns and offers nothing for over two minutes.
- **A rest that fits is missed.** Grant 56 W forever from 150 s. For two repeats of 290 W for 20 s, `shortest_rest` is none, though each whole second from 80 to 111 s is granted.
- **Offers stop at a grant that's at its limit.** Once other grants have used up the two millionths of a degree, an offer can be 0 W, or late, where a small request is granted. In one random schedule, a series that opens with 56 minutes at 0 W was offered a start about that much too late.

I didn't manage to reach the limit of 200,000 tries on lining up two periods.

## 2027-01-08, a second look
This looks where the review above didn't. "At 50 W" means settled there, with the motor's winding, stator and housing at 100, 75 and 65 C.

### What I tried
- About 15,000 random schedules on a motor, a processor, a transformer and a transistor, with idle power, a warm start, a clock that counts from 1970, and periods from 0.1 ms to two days. Every offer was granted. With the grants kept 0.0001 degrees from their limits, I found no higher power, higher count or earlier start that fitted.
- 9,000 random runs of readings against a true motor, with fans that stop and recover, unreported heat, rounded or repeated readings, dropouts, and sensors of mixed quality. Also guessed start temperatures, and two sensors on one part.
- Whether a predicted start survives finishing another grant, and whether 12 million power reports drift (by 2.5e-8 degrees).
- 2,000 bursts, 1,000 series in a row, 100 periods at once, and a series of 20,000 steps. No question took 2 s.
- README.md's first example, from another project by `stet add`. It runs.

### Bugs
The first two can overheat the real device with no warning. I found no grant that takes the model over a limit.

**1. Guessing the start temperatures high, as README.md advises, leaves hidden parts far too cold after true readings.**
- Input: the motor is at 50 W, and the program restarts. Give every part a `start_temperature` of 110 C, which is above all three. Read the housing truly, at 65 C, three times. Ask for `highest_power(10s)`.
- Right answer: at most 201 W, which is what fits. Every guess was high and every reading true, and README.md gives "guess high" as the careful choice. With no guess at all, one such reading gets 202 W.
- What it did: all three readings were `:counted`, and the winding was put at 65.1 C, with an `uncertainty` of 0.8. It offered 327 W, which takes the real winding to 155 C, against a limit of 130. With a reading each second, it still offers 253 W after 30 s.
- Guessing each part at its limit fails too. One true reading of the winding, at 100 C, puts the housing at 40 C. It offers 88 W for 5 minutes, where 66 W fits, and that takes the winding to 135 C and the housing to 76 C.

**2. With two sensors on one part, a reading over the limit is wiped out by the other's.**
- Input: the motor at 50 W, with the winding read at 100 C each minute for two hours. Then each second, report 50 W, and read the winding at 140 C and then at 100 C, as from sensors on two phases, of which one is overheating.
- Right answer: the winding is at 138.5 C or more, with a warning and no offer. NOTES.md says that a reading doesn't "cool a part to more than three sensor errors under what that part has read since the clock last moved".
- What it did: both readings were `:counted`, and the winding was at 100.1 C. After 60 such rounds, `next_overheat` was still none, and 201 W was offered for 10 s. In the other order, it warns and offers 0 W from the first round.
- NOTES.md also lets a part's own sensor take back what it read, and tests/sensors.tests does so without moving the clock. So the two rules disagree, and nothing tells a user to keep to one sensor for each part.

**3. After one offer is taken up, a cold motor is offered 0 W where its full 530 W is granted.**
- Input: the motor, cold. Grant `highest_power(10s, start: 140m)` for 10 s at 140 minutes. Then ask for `highest_power(10s)` now.
- Right answer: about 529.7 W, since `request` grants that much, and rule 4 says that I'm not offered noticeably less or later. NOTES.md excepts a grant that's closer to a limit than two millionths of a degree, but this one leaves 2.5.
- What it did: it offered 0 W, even for 1 s, though `longest_duration(500.0)` offered 3.8 s. `earliest_start(500.0, 10s)` was 8,676 s, though that burst is granted now.
- It happens with the grant at any whole minute from 139 to 149, and also if a grant was booked at its `earliest_start`. The review above lists this as a gap that costs only small requests.

**4. Finishing a series that has run takes away a predicted start.**
- Input: the motor, cold, and three series, each of one step of 20 s. Grant one repeat of 70 W with a rest of 100 s, from 0 s. Grant 20 W with a rest of 280 s, endlessly, from 110 s. Grant 130 W with a rest of 100 s, endlessly, from 200 s. `earliest_start(240.0, 10s, from: 2100s)` is 2,100 s. Report 70 W until 20 s, finish the first series, and request that burst at 2,100 s.
- Right answer: it's granted. NOTES.md says that a predicted start "holds while the device does what's forecast and nothing more is granted".
- What it did: it was refused, with no `fits_at`. It's granted if the series is left on record. This is the reverse of bug 2 above, where finishing a series gave room back.

**More on bug 1 above.** One sensor is enough, if its glitch lasts two readings. Read the cold motor's housing each second, at 25 C ten times, at 150 C twice, and at 25 C from then on. The true readings are `:counted`, but after 240 of them the housing is still at 96 C, with a warning and an offer of 0 W.

### Known gaps, for the owner to decide
README.md or NOTES.md names each of these, and the review above doesn't list them. All but the last can overheat the real device with no warning.
- **One dropout, before a warm part has been read.** Read the cold motor's stator truly each hour for two days. Run 51 W for an hour, and read it at 25 C, once. That's `:counted`, and puts the winding at 51 C, where it's at 102. After two hours at 50 W, a first housing reading of 30 C gets 378 W offered for 10 s, which takes the winding to 165 C.
- **A wrongly cold first reading at a restart.** At 50 W, read the housing at 25 C and then truly. It offers 328 W for 10 s, which takes the winding to 155 C.
- **Giving the room by `set_ambient` at a restart.** The motor has been settled under 50 W in a room at 5 C. Start a tracker with 25 C, set the ambient to 5 C, and read the housing truly, at 45 C. It offers 366 W for 10 s, where 302 W fits. That takes the winding to 143 C.
- **A sensor that reads low.** At 50 W, with the housing read 5 degrees low each minute, it offers 61.9 W for ever, where 56 W fits. Its offer for 10 s takes the winding to 135 C.
- **A first reading of a well-cooled part.** Take a processor whose die, lid and sink have resistances of 0.2, 0.1 and 0.02 K/W. At a restart from 200 W, a sink that reads one degree low puts the die 16 degrees too low.
- **The same processor, cold.** A first sink reading that's 5 degrees high puts the die at 105 C, over its limit of 100, with a warning and an offer of 0 W.
