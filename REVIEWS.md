# Reviews

## 2027-01-09, at 58c2720
**No bug found.**

### What I tried
All of it was from Go, against a release built as README.md says.
- A separate model that steps through every moment, and extends a parcel only as its period ends. Whole reports agreed on 300,000 random, crowded plans with closures, extensions, returns, reminders, many ties, and waits and detours of zero. Their steps were a microsecond, an hour or a day, in the years 1, 1970, 2027 and 20000.
- Extreme sizes, positions, times and durations, such as `Never` for every duration of the policy. Each gave a sound report, or was refused by name.
- 3,000 goroutines on one plan, which all got the same report and left the plan unchanged. The demo ran on 1,000 seeds, and prints what README.md shows.
- Large plans. 2,500 sites with every distance listed took 3 s, a year of a million parcels 2 s in either order, and a city with every parcel ready at one moment 5 s. Two sites of 12,000 doors took 14 s, and the year with 49 reminders 32 s.

### For the owner to decide
These follow the rules as they're written, or look deliberate, but could hurt a user. The worst is first. "The demo's weeks" are its seeds 0 to 29, which have 1,719 failed deliveries. A and B are the one-door sites of "One more day to collect", with its rounds and policy.

1. **A withdrawal long after the plan bars its doors for the plan's last two days.** Withdraw Rynek's doors for one day, a year later, and failed deliveries in the demo's weeks rise to 3,384. No listed stop would clear a parcel that comes on Friday or Saturday. There's no error, and the readings don't count those doors as closed. README.md does say to list later rounds, but only under temporary lockers. Should a plan be refused if a withdrawal bars a door only because the rounds run out?
2. **A habit that's half filled in gives a reassuring report.** Leave `CollectsAfter` out of `WhenRedirected` for everybody who has `AfterReminders`. That means "at once", so the plan is accepted. In the demo's weeks, displaced overflows fall from 1,993 to 23, and failed deliveries to 526. Should "at once" have to be said outright?
3. **An overloaded city takes minutes and gigabytes if customers will travel far.** README.md warns of this, but it gets worse than its example. These are the demo's sites, 300 m apart, at twice the demand, with everybody allowing the same distance. At ordinary demand, the first takes half a second.

   | Sites | Allowed | Overflows | Time | Memory |
   |-|-|-|-|-|
   | 400 | 5 km | 13 million | 69 s with neighbors listed nearest first, and 124 s for the same report with farthest first | 2 GB |
   | 2,500 | 2 km | 43 million | 141 s, on a busy machine | 8 GB |
   | 900 | 5 km | 32 million | 348 s, on a busy machine | not measured |
4. **Near a withdrawal, an extension depends on when the customer will come.** A's door is withdrawn from Wednesday at 12:00, and Monday's customer extends. With a wait of 50 hours the stay is extended, and its expiry is given as Thursday at 09:00, after the door has gone. With 52 hours it isn't, and the parcel is taken away on Wednesday at 09:00. An operator couldn't tell the two apart. This is the open question in NOTES.md.
5. **Two redirected parcels that hold one door in turn may be blamed for parcels that it couldn't both have held.** On Monday, with extra rounds, one is at B from 09:15 to 12:15, and another from 14:15 to 17:15. Deliveries come to B at 10:00 and 15:00, and both customers wait 40 hours. Both are displaced, though the second would have found B full anyway. Rule 8 allows this, and rule 11 reads as if it didn't, but is only kept for closed doors. In total the estimate was good: with one attempt, the demo's weeks have 1,125 displaced overflows, and 1,127 fewer overflows at chosen sites if nothing is redirected.
6. **A site that no round visits makes the failures look better.** Leave Rynek out of the demo's rounds, and failed deliveries fall to 211. Its parcels only show as pending.
7. **`OccupancyAt` answers for a time after the end.** If the plan ends on Monday at 12:00, a parcel that would be collected at 17:00 is still waiting a month later.
8. **"The lower number goes first" in NOTES.md isn't the parcel's number, for redirected parcels.** Three parcels come to A, and their customers allow 500 m. Parcel 2 is the oldest, and parcel 0 the newest. Parcels 1 and 0 reach B together, and parcel 1 gets the door, having been sent first. That seems fair, so perhaps only the words should change.

## 2027-01-09, at 951bd3c
**No bug found.** The code is the same as in the review above, so I looked elsewhere.

### What I tried
All of it was from Go, against a release built as README.md says.
- The library as it was before extensions, at 2217f30. Whole reports agreed on 50,300 plans in which nobody extends or no extension is offered.
- Changes that shouldn't matter, on 60,000 random plans: splitting, repeating and shuffling closures, reordering neighbors, turning and enlarging every box, other time zones, and adding an unrelated city. Ending a plan early left its earlier overflows, shortages, failures, reminders and readings as they were. The week when Warsaw's clocks go forward was right too.
- A planner in a module of its own, built with `-race`, `-asan`, static linking, and spaces in the library's path. It noticed a rebuilt library. 7,500 calls on short-lived threads, amid signals, profiling and garbage collection, gave one report and didn't grow the process. Running out of memory in the library gave an error, and the next call worked.
- The week of 2,500 sites with every door broken for a day, every door withdrawn, 600,000 rounds, or oversized parcels with endless attempts. Each took under 4 s.

### For the owner to decide
These follow the rules as they're written, and the worst is first. "The demo's weeks", A and B are as above.

1. **README.md's way to weigh an extension can point the wrong way.** It says to compare the deliveries that are `Removed`, but an extension also pushes removals past the plan's end. In the demo's weeks, let only the customers who never come buy a day. That can save nothing, yet `Removed` falls from 878 to 740. With two more weeks of rounds to empty the lockers, it rises from 1,242 to 1,312. Should README.md say to run on until the lockers are empty?
2. **A parcel that's tried again can count as the shortage that keeps itself out.** Allow two attempts. Two parcels come to A on Monday, whose customers allow 500 m and wait 60 hours, so one goes to B. B's only parcel of the week comes on Tuesday, and its customer waits 30 hours. It's displaced on Tuesday, but on Wednesday it's full, since it's itself imagined in the door. So the failure that sends it back is traced to a new shortage at B, though without the redirected parcel it's collected. Likewise, if A is broken all week, a lone parcel with that wait is closed and then full. In the demo's weeks, 2 of the 72 displaced parcels that are turned away again become full. With two more rounds a day, 5 and 10 hours later, 101 of 241 do. Should a parcel's own earlier attempt be left out?
3. **A closure is a withdrawal unless it says otherwise.** Close Rynek from 02:00 to 03:00 on Thursday. As a breakdown, that leaves the demo's weeks at 1,719 failed deliveries. Forget `IsBreakdown`, and there are 6,491, with no error. Should the kind have to be said outright, as a habit does?
4. **Side trips go on all night, and count as deliveries.** Take 400 of the demo's sites, 300 m apart, at ordinary demand, with everybody allowing 2 km. Break the western half for Wednesday. Then 1,581 parcels are placed over 8 hours after their chosen site turned them away, one of them 17 hours after, and 469 are placed between 22:00 and 06:00. Their rounds were back at 13:00. With all of 2,500 sites broken for that day and 5 km allowed, one travels for 81 hours, and the call takes 88 s, against 3 s without the fault. Should a delivery fail after some time on the road?
5. **A neighbor whose `Meters` is left out is 0 m away.** Leave them all out, and even customers who allow 0 m are redirected. The plan is accepted, and failed deliveries in the demo's weeks fall to 1,415.
6. **A planner that uses `go mod vendor` doesn't build.** Only the archive is copied from go/lib, so the compiler can't find lockers.h. README.md doesn't promise this, or warn of it.
