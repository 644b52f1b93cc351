# Lockers Full by Thursday
This library simulates a neighborhood's parcel lockers, for a planner that's written in Go. A parcel that's sent to a second-choice site is collected more slowly, so one full site can fill its neighbors too. The library shows where that happens, and lets you try a remedy such as a temporary locker.

You supply the compartments, distances, courier rounds, parcels and customers' habits. You get back each site's occupancy, the failed deliveries, and the original shortage behind each chain of redirections.

## Run the demo
You need Stet, Go 1.23 or later, and a C compiler for cgo. Build the library, and run a small planner that invents a week:

```sh
stet release lockers.stet --lib c -o go/lib
go run -C go ./cmd/thursday -seed 3
```

It prints how full each site is, and then traces the worst shortage:

```text
The shortage at Rynek on Thursday is behind 43 of 137 overflows. Its longest chain:
  Thu 09:00  parcel 507 finds no room at Rynek, and goes to Dworzec
  Fri 09:30  parcel 767 finds no room at Dworzec, where 507 has its door, and goes to Rynek
  Fri 09:45  parcel 767 finds no room at Rynek, and goes to Szkolna
  Fri 10:30  parcel 828 finds no room at Szkolna, where 767 has its door, and goes to Ogrodowa
  Fri 11:30  parcel 875 finds no room at Ogrodowa, where 828 has its door, and has nowhere to go
```

## Simulate your own plan
Once the library is built, make a folder for your planner, and save this in it as go.mod. Replace `PATH` with the path to this project.

```text
module planner

go 1.23

require lockers v0.0.0

replace lockers => PATH/go
```

Save this as main.go. Two parcels come to a site with one door, so the second is sent to its neighbor.

```go
package main

import (
	"fmt"
	"log"
	"time"

	"lockers"
)

func main() {
	monday := time.Date(2027, time.January, 11, 8, 0, 0, 0, time.UTC)
	door := lockers.Shape{Width: 380, Height: 190, Depth: 640}
	book := lockers.Parcel{Site: 0, Shape: lockers.Shape{Width: 200, Height: 50, Depth: 300}, ReadyAt: monday}

	report, err := lockers.Simulate(lockers.Plan{
		Sites: []lockers.Site{
			{Compartments: []lockers.Shape{door}, Neighbors: []lockers.Neighbor{{Site: 1, Meters: 400}}},
			{Compartments: []lockers.Shape{door}},
		},
		Customers: []lockers.Customer{{
			AllowedMeters:  500,
			AtChosenSite:   lockers.Habit{CollectsAfter: 8 * time.Hour},
			WhenRedirected: lockers.Habit{CollectsAfter: 30 * time.Hour},
		}},
		Parcels: []lockers.Parcel{book, book},
		Rounds: []lockers.Round{{
			LeavesAt: monday,
			Stops:    []lockers.Stop{{Site: 0, At: monday.Add(time.Hour)}},
			BackAt:   monday.Add(2 * time.Hour),
		}},
		Policy: lockers.Policy{CollectionPeriod: 48 * time.Hour, Detour: 15 * time.Minute, MaxAttempts: 2},
		EndsAt: monday.AddDate(0, 0, 7),
	})
	if err != nil {
		log.Fatal(err)
	}
	for _, stay := range report.Stays {
		fmt.Println("site", stay.Site, stay.PlacedAt.Format("Mon 15:04"), "to", stay.EndedAt.Format("Mon 15:04"))
	}
}
```

Then `go run .` prints:

```text
site 0 Mon 09:00 to Mon 17:00
site 1 Mon 09:15 to Tue 15:15
```

The report also has `Occupancy`, `FailedDeliveries` and each parcel's final status. Its `Overflows` list each time that a site turned a parcel away, and `Chain(n)` follows one back to its shortage. [go/plan.go](go/plan.go) and [go/report.go](go/report.go) describe every field.

Everything is known by its position in its slice. Nothing is random, and any number of goroutines may call at once. A plan with a mistake gives a `*PlanError` that names the field. If you vendor your dependencies, run `go mod vendor` after each build of the library.

## What happens in a simulation
- **A delivery** goes on the first round to its site that leaves once it's ready. At a stop, the courier removes returns and expired parcels, and then unloads, oldest first.
- **Customers** come when their habit says, or sooner if they answer a reminder. They have one habit for the site that they chose, and one for any other.
- **A delivery that finds no room** makes a side trip to the nearest untried site within its customer's distance that has room, and gets there after `Detour`. It goes on again if the room has gone. With no site left, the delivery fails, and a later round tries again, up to `MaxAttempts` in all.
- **An overflow is blamed** on a redirected parcel if that has a door which this one could have had, and it then joins that parcel's chain. That parcel only took one door, so it's blamed for one at a time. Any other overflow at the chosen site is that site's own shortage, and may be blamed on a door that's closed or barred.
- **A closure** stops some doors from taking parcels. A *breakdown* comes without warning. A *withdrawal* is known in advance, so before it a door is *barred* to a parcel unless a stop at that site is sure to clear it in time. A door that's neither closed nor barred is *open*.
- **An extension** gives a delivery more time, once, if it's still in its door as its period ends and its customer `Extends`.

[NOTES.md](NOTES.md) has the finer rules.

## Advice and warnings
[go/example_test.go](go/example_test.go) has whole examples of a temporary locker, and of offering and weighing an extension.

**To plan a temporary locker,** add its doors to a site, and give them two withdrawals. Start the first before any parcel comes, and end it when the locker arrives. Start the second when it leaves, and end that well after the plan does. While it's away, its doors count as closed, and may be blamed for overflows. It stops taking deliveries one collection period before the last stop that's in time to empty it. With stops at 09:00 and 48 hours to collect, one that leaves on Friday evening takes none after Wednesday at 09:00.

**A withdrawal after the plan's end needs later rounds,** whether it's for a temporary locker or for building works. List the site's stops until the withdrawal starts, or until `EndsAt` plus the policy's `Detour`, `CollectionPeriod` and `Extension` if that's sooner. Without a stop at or after that time, the plan is refused, so list those rounds or leave the closure out. A fault is a closure with `IsBreakdown: true`, and needs none.

**To weigh an extension,** set the policy's `Extension`, say which customers buy it, and run the plan with and without it. Run both on, with more rounds and a later `EndsAt`, until `Statuses` shows no delivery that's `Pending`, `OnTheRoad` or `InLocker`. Otherwise an extension seems to save parcels whose removal it has only put off. Then compare the deliveries that are `Removed`, and the `FailedDeliveries`.

A parcel isn't extended if it would then be in its door when that's withdrawn. That goes by when its customer really comes, which an operator couldn't know, so near a withdrawal a plan may save more parcels than they could.

**Side trips have no time limit.** A parcel goes from site to site for as long as an untried one has room, even at night and after its round is back, and counts as delivered whenever it's placed. So in a wide outage, the report may have too few failed deliveries.

**Blame is an estimate.** A site isn't replayed without its redirected parcels, so the number of displaced overflows may differ from the number that would have been avoided. A longer cause isn't followed: if a redirected parcel pushes a small one into the only large door, a large parcel that then finds no room counts as the site's own shortage.

**A nearly full city is slow if customers will travel far.** An ordinary week of 2,500 sites and 486,000 parcels takes about 3 seconds and 400 MB, or 4 seconds and 600 MB with 420,000 closures. But 400 sites at twice the demand, with distances of up to 5 km, give 7 million overflows in about 50 seconds and 1.2 GB.

## What is proved
The proofs cover the Stet library, and stop where Go begins. They assume that memory doesn't run out, and that Stet's own library works as it says. [lockers.stet](lockers.stet) has the exact claims on every plan, and on its report up to the plan's end:

- A plan is refused if it makes no sense, has a withdrawal that needs later rounds, or leaves unset a habit that could be needed, and not otherwise. No plan makes the library panic, unless an occupancy count passes 64 bits.
- A parcel gets the smallest free, open door that fits, and is only turned away if there's none. No compartment holds two parcels, and none holds one while it's withdrawn.
- A parcel is only sent or placed within its customer's distance, and a return is never redirected.
- A delivery expires one collection period after it's placed, plus an extension in just the cases that are described above. Until then only its customer takes it, at the first time that their habit or a reminder brings them. No stay rests on a habit that was left unset.
- An expired parcel or a return only leaves at a courier's stop. It's gone by the first stop at or after its expiry, or for a return, the first after it was brought.
- No parcel has two stays, and each one's final status is borne out by the plan and the report, so none is lost.
- Every overflow leads back to the shortage that it names, and its cause is consistent with the plan and the stays.
- Two different parcels are only blamed on the same redirected parcel, or the same closed or barred door, if the first would have left by then.
- There's exactly one failed delivery for each overflow that left a delivery with nowhere to go, and its attempts are counted correctly.

Those claims go by the report's times, so they don't settle the order within one moment. These are proved of single steps, in src/:

- A parcel is only turned away if no free, open door fitted just as it was offered.
- A side trip goes to the nearest untried site within the distance that has room, and a delivery only fails if there's none.
- Of those that may still be blamed, blame goes to the redirected parcel in the smallest open door that fits, or else to the smallest empty door that fits and is closed or barred. Earlier blame only spares one if it was last blamed for a different parcel.
- Adding stops after an accepted plan's end and its last stop changes neither which doors are barred, up to a detour after the end, nor whether a given stay is extended.

## What is only tested
Whole reports are compared with a plain model on thousands of small, crowded plans. These things rest on that and on other tests:

- The occupancy readings and the list of reminders are right.
- A parcel goes on the first round that can take it, is first offered at that round's first stop at its site, and has its tried sites remembered. A failed delivery names that round.
- Parcels are unloaded, events at one moment happen, and the report's lists come in the right order.
- A parcel or a door is blamed again as soon as the rules allow, and a parcel never is once it has kept out another that wouldn't have been collected. So how overflows divide between displaced, closed and full is only partly proved.
- The right overflows share a shortage, and the report lists no extra overflow or shortage.
- An accepted plan's whole report isn't changed by later rounds, or by an extension that nobody buys. Once no delivery is under way, running on changes no delivery's fate.
- A simulation ends, and a refusal names the right mistake.
- The Go code copies every field to the microsecond, refuses a time that's unset or out of range, and with glibc leaves no memory behind. The example above and the demo work with their dependencies vendored.

The library checks on every call that its occupancy counts don't overflow, and `Simulate` would return an error if they did. To check it all yourself, run `stet prove --thorough` and `stet test --thorough --scripts`.
