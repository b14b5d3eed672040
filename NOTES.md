# Notes

## What must always hold
1. A burst or a series is granted only if the model keeps every part within its limit from then on, through every repeat, counting all other grants and the heat that spreads after they end. No later grant takes that away, and a grant alone never causes a warning.
2. Asking for a longer duration, or for more repeats, never yields more power.
3. Each grant stays on record until it's finished or canceled, and that happens exactly once. A series is one grant.
4. Finishing or canceling a grant never takes room away or causes a warning. Whatever would have been granted still is.
5. Putting a grant off changes only its start. It keeps its id and its place in the list, and no other grant changes. Rule 1 holds for its new start, where its old time doesn't count against it. From then on, every prediction, question and warning counts it as if it had been booked for its new start alone.
6. A call that's refused changes nothing.
7. What's offered is granted if it's asked for, and it isn't noticeably less, or later, than would fit, even after other offers have been taken up. The exceptions are a series' rest, where a longer one can be worse, room that's too small to tell from rounding, and a start that has to suit two periods which take too many tries to line up.
8. A series counts just as its steps would if each were a single burst, except where series with different periods run at the same time. There the package may refuse more, offer less or warn early, but never the reverse. Predicted temperatures are always exact.
9. A hot reading is never ignored, and a cold glitch can't talk the model out of what it's sure of.
   - No reading cools a part to more than three sensor errors under what that part has read since the clock last moved.
   - One wild reading is set aside, however long ago the last reading was, and so is every impossible one. A reading that's reported as set aside has changed no temperature, cooling rate or answer.
   - The model is *sure of* the cooling rate as closely as readings have ever pinned it down, and that no cooling takes a part below both the surroundings and the other parts. It isn't sure of heat that rests only on the guess at the start, on one surprisingly hot reading or on a first reading that's put down to steady running, until a part that can judge it is read or the heat has had time to fade.
   - A reading is *wild* if it's more than three standard deviations colder than that allows, counting the sensor's error and `Doubts.model`. For the tests' motor, settled at 50 W, that's about 4 degrees. It's also wild if counting it would leave its part more than eight of those deviations above it. So with the default doubts and sensor error, one that's reported as counted leaves its part under 9 degrees above it.
   - A wild reading is *impossible* if it's also more than three of those deviations colder than the surroundings and than every part. It neither backs up nor cancels another.
10. Whatever the sensors say, the cooling rate is never above the described one times `Doubts.max_cooling_improvement`.
11. After steady running, high guesses and true readings never lead to an offer of noticeably more than fits.

## Other rules

### Readings
- A reading that's more than three standard deviations above the model is taken to hold for the hidden parts too, and reopens the question of the cooling rate. One that's as much too cold, if it counts at all, counts for less the further off it is. So worse cooling is learned sooner than better cooling.
- A reading that's hotter than the model never lowers a part's temperature or raises the cooling rate.
- No reading leaves a part colder than all of these: the surroundings, the reading, and the coldest part before it.
- Only a part's own sensor can take back what it read, and only once the clock has moved. Until then, the hidden heat that it implies stands too. A usual reading of another part takes that heat back from its own part and those beyond it, and in proportion from those in between.
- A hot glitch that any sensor confirms holds the offers back for a few of the device's longest time constants. Meanwhile, true readings are wild until their part is within 9 degrees of them.
- When a second wild reading of a part backs up the first, the milder of the two counts. A usual reading of that part in between cancels the first, unless the part has cooled down to its surroundings and reads no further above them than the first did.
- If the surroundings are really much colder than they were said to be, true readings can be impossible for as long as that lasts.

### The cooling rate
- It's learned only from heat that the reported power, or a fall in the ambient temperature, accounts for. So a device that starts warm and just cools down teaches nothing. Nor does one whose last part is within three times `Doubts.model` of its surroundings.
- A reading raises it only as far as its part is colder than the reported power alone would make it. So much better cooling takes a few readings to learn.
- `Doubts.max_cooling_factor` limits it in both directions, and holds in place of `max_cooling_improvement` if it's tighter.
- With no readings, the model's confidence in it fades over about 50 of the device's longest time constants. That lets later readings move it further, but doesn't change which are wild.

### The start
- Until a warm part has been read, the cooling rate is only the data sheet's. So with the default doubts, a first reading is wild only if it's colder than the surroundings, or about 35 degrees under a guess. A guess that's higher than that takes several readings to come down, unless `Doubts.start_temperature` is raised.
- At a warm start, each part nearer the power than the one that's first read is put as much hotter as steady running would make it, less what has spread since.
  - That goes only for heat that would remain of a start at which the part that was read was no hotter than its limit, or than the reading. The cooling rate takes its share of the blame as for any hot reading, so a first reading after minutes of running can lower the offers.
  - The first reading is the first that counts, of any part. The rule adds nothing to the parts beyond it, or if it's colder than the model.
  - The next reading of the same part can take all of that heat back, once the clock has moved. A hidden part's reading can take back what was assumed, until that part or one nearer the power has been read. Neither takes back more than it finds missing.
- When a reading brings guessed start temperatures down, each other part stays at least as hot as steady running before the start would have left it, or as its own guess would if that's lower. That running is at the power that explains the reading, with the described cooling and `Device.ambient`.
  - This never warms a part. A part's own sensor can take back what was kept of its guess, and the rule ends once less than 0.01 degrees is left of every guess.

### Grants
- A burst or a series is judged from its own start onward, for all time, even if it's a burst of 0 W. So a device that's over its limit is refused now, but can book a time when it will have cooled. If the idle power alone would overheat a part in the long run, everything is refused.
- A grant that a correction makes unsafe stays on record. There's a warning, and nothing is granted that would come before the overheating.
- A grant holds back only the part of its time that's still ahead. Once that has passed, it stays on record but counts for nothing, since its heat is in the power reports.
- A grant may be finished at any time from its latest start up to the latest power report, even in the middle of a cycle. It may be canceled at any time.
- A grant that's put off runs whole from its new start, however much of it had passed, so a series begins again with its full count. It's judged as a request would be if it had been canceled first. If it's refused, `fits_at` is the earliest start, from the one that was asked for, that it could be put off to.
- In `grants()` and `granted_burst`, a series shows as a burst with its start, its whole length and its highest step's power. `granted_series` returns it as it was asked for.
- A series whose repeats would reach `forever` is judged as endless.

### Mixed periods
- Periods that differ by a microsecond are different, and so are 10 s and 20 s. To have those judged exactly, write the first as two cycles in 20 s.
- One period is followed exactly, and each other is taken to be at the hottest point of its cycle all the time. Each is tried as the followed one, and it's enough that one fits.
- That choice is made anew from each start or end of a grant to the next. A period whose power doesn't change in that time is judged exactly there.
- The times at which a grant would have started and ended still count for that once it's given back or put off, until they've passed. So more may be granted afterward than if it had never been booked.
- A series *runs* from its start to the end of its last step, so its last rest holds nothing back.
- If a start has to suit two periods at once, the search gives up on lining them up after 200,000 tries, or after 1,000 where it has a choice of which to follow. It may then offer a later start, or none.

### Margins and offers
- A grant has to leave 1.05 millionths of a degree under a limit, and only one millionth once it has ended and its heat has faded to half a billionth. So a grant at its limit doesn't rule out those that come long before it.
- So that rounding can't get it refused, an offer leaves about 1.5 millionths more, or 0.3% of the room if that's less. A start leaves less, where it would otherwise be later by 0.1 s or a thousandth of the wait.
- An offer always leaves a ten-trillionth of the highest rise that's allowed. So it can be 0 W where a request is granted only if less than that is left, as when a hundred faded grants have each added their trace to a grant at its limit.
- A predicted start reserves nothing. It holds while the device does what's forecast and nothing more is granted.
- No factor is offered that would take a step over 10¹² W, and a rest is offered only if the second repeat would start within the clock's range.

### Ranges
- Limits are checked at whole microseconds. Times run from 0 to about 18,000 years, and `forever` is twice that.
- A power is from 0 to 10¹² W, and a temperature from absolute zero to 10,000 °C. A sensor's error is a standard deviation, of at least 1e-9 degrees and by default 0.5. `max_cooling_improvement` is finite and at least 1.
- A capacity or a resistance is between 1e-30 and 1e30, and a device is refused if its sizes are too far apart for 64-bit floats.
- A series needs a step above 0 W, a count of at least 1 and a rest that isn't negative. Its start, and each step's power and duration, have to be ones that a burst could have.
- `put_off` fails with `:not_on_record` if the grant has been finished or canceled, and with `:out_of_range("new start")` if the start isn't later than its present one. A start that no burst could have fails as it does for `request`.
