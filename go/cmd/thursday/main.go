// Thursday is a small planner, which simulates a week in an invented neighborhood.
package main

import (
	"flag"
	"fmt"
	"io"
	"os"
	"slices"
	"strings"
	"time"

	"lockers"
)

func main() {
	seed := flag.Uint64("seed", 1, "which week to invent")
	flag.Parse()
	if err := run(os.Stdout, *seed); err != nil {
		fmt.Fprintln(os.Stderr, err)
		os.Exit(1)
	}
}

func run(out io.Writer, seed uint64) error {
	plan := planWeek(neighborhood, seed, 3)
	report, err := lockers.Simulate(plan)
	if err != nil {
		return err
	}
	ifPrompt, err := lockers.Simulate(planWeek(neighborhood, seed, 1))
	if err != nil {
		return err
	}

	printOccupancy(out, plan, report)
	printWorstShortage(out, report)
	fmt.Fprintf(out, "\n%-36s %10s %12s\n", "At a second-choice site, people are", "3x slower", "just as fast")
	slow, prompt := summarize(plan, report), summarize(plan, ifPrompt)
	fmt.Fprintf(out, "%-36s %10.0f %12.0f\n", "Hours in a locker, if not redirected", slow.hoursAtChosen, prompt.hoursAtChosen)
	fmt.Fprintf(out, "%-36s %10.0f %12.0f\n", "Hours in a locker, if redirected", slow.hoursElsewhere, prompt.hoursElsewhere)
	fmt.Fprintf(out, "%-36s %10d %12d\n", "Kept out by a redirected parcel", slow.displaced, prompt.displaced)
	fmt.Fprintf(out, "%-36s %10d %12d\n", "Failed deliveries", slow.failed, prompt.failed)
	return printTemporaryLocker(out, plan, report)
}

// printTemporaryLocker compares two dates for a hired locker to leave. It stops taking deliveries
// a whole collection period before its last courier, so one more day can matter a lot.
func printTemporaryLocker(out io.Writer, plan lockers.Plan, without *lockers.Report) error {
	hired, arrives := slices.Repeat(column, 2), at(2, 8)
	ownDoors := len(plan.Sites[rynek].Compartments)
	fmt.Fprintf(out, "\nA temporary locker with %d doors comes to %s on %s.\n",
		len(hired), neighborhood[rynek].name, arrives.Format("Monday at 15:04"))
	fmt.Fprintf(out, "%-20s %17s %10s %18s\n", "", "Parcels it takes", "Overflows", "Failed deliveries")
	printRow := func(label string, report *lockers.Report) {
		taken := 0
		for _, stay := range report.Stays {
			if stay.Site == rynek && stay.Door >= ownDoors {
				taken++
			}
		}
		fmt.Fprintf(out, "%-20s %17d %10d %18d\n", label, taken, len(report.Overflows), len(report.FailedDeliveries))
	}

	printRow("Without it", without)
	for _, leaves := range []time.Time{at(4, 18), at(5, 18)} {
		report, err := lockers.Simulate(withTemporaryLocker(plan, rynek, hired, arrives, leaves))
		if err != nil {
			return err
		}
		printRow(leaves.Format("Leaves Mon 15:04"), report)
	}
	return nil
}

func printOccupancy(out io.Writer, plan lockers.Plan, report *lockers.Report) {
	fmt.Fprintf(out, "Doors in use at 12:30 (# waiting, + redirected here, x expired, r return)\n%-8s", "")
	for day := range forecast {
		fmt.Fprintf(out, "  %12s", at(day, 0).Weekday())
	}
	fmt.Fprintln(out)
	for site, place := range neighborhood {
		fmt.Fprintf(out, "%-8s", place.name)
		for day := range forecast {
			reading := report.OccupancyAt(site, at(day, 12.5))
			fmt.Fprintf(out, "  %s", bar(reading, len(plan.Sites[site].Compartments)))
		}
		fmt.Fprintln(out)
	}
}

// bar draws a reading in 12 characters. It rounds down, so only a full site has no dots.
func bar(reading lockers.Reading, doors int) string {
	drawn, total := "", 0
	for i, count := range []int{reading.Waiting, reading.Redirected, reading.Expired, reading.Returns} {
		total += count
		drawn += strings.Repeat("#+xr"[i:i+1], total*12/doors-len(drawn))
	}
	return drawn + strings.Repeat(".", 12-len(drawn))
}

// printWorstShortage follows the longest chain of the shortage that turned parcels away most often.
func printWorstShortage(out io.Writer, report *lockers.Report) {
	if len(report.Shortages) == 0 {
		fmt.Fprintln(out, "\nNo site ran short.")
		return
	}
	counts := make([]int, len(report.Shortages))
	for _, overflow := range report.Overflows {
		counts[overflow.Shortage]++
	}
	worst := slices.Index(counts, slices.Max(counts))
	shortage := report.Shortages[worst]
	fmt.Fprintf(out, "\nThe shortage at %s on %s is behind %d of %d overflows. Its longest chain:\n",
		neighborhood[shortage.Site].name, shortage.At.Weekday(), counts[worst], len(report.Overflows))

	var longest []lockers.Overflow
	for last, overflow := range report.Overflows {
		if overflow.Shortage == worst && len(report.Chain(last)) > len(longest) {
			longest = report.Chain(last)
		}
	}
	for _, overflow := range longest {
		fmt.Fprintf(out, "  %s  %s\n", overflow.At.Format("Mon 15:04"), describe(report, overflow))
	}
}

func describe(report *lockers.Report, overflow lockers.Overflow) string {
	site := neighborhood[overflow.Site].name
	text := fmt.Sprintf("parcel %d finds no room at %s", overflow.Parcel, site)
	if overflow.Cause == lockers.Displaced {
		text += fmt.Sprintf(", where %d has its door", report.Overflows[overflow.Previous].Parcel)
	}
	if overflow.SentTo == lockers.None {
		return text + ", and has nowhere to go"
	}
	return text + ", and goes to " + neighborhood[overflow.SentTo].name
}

type summary struct {
	hoursAtChosen, hoursElsewhere float64 // The means, over deliveries that have left their lockers.
	displaced, failed             int
}

func summarize(plan lockers.Plan, report *lockers.Report) summary {
	var atChosen, elsewhere []time.Duration
	for _, stay := range report.Stays {
		switch parcel := plan.Parcels[stay.Parcel]; {
		case parcel.IsReturn || stay.EndedAt.IsZero():
		case parcel.Site == stay.Site:
			atChosen = append(atChosen, stay.EndedAt.Sub(stay.PlacedAt))
		default:
			elsewhere = append(elsewhere, stay.EndedAt.Sub(stay.PlacedAt))
		}
	}
	displaced := 0
	for _, overflow := range report.Overflows {
		if overflow.Cause == lockers.Displaced {
			displaced++
		}
	}
	return summary{meanHours(atChosen), meanHours(elsewhere), displaced, len(report.FailedDeliveries)}
}

func meanHours(durations []time.Duration) (mean float64) {
	for _, duration := range durations {
		mean += duration.Hours() / float64(len(durations))
	}
	return mean
}
