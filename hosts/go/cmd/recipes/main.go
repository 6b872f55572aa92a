// Recipes prints the best vegetarian recipes on a made-up site, under the weights that you give it.
package main

import (
	"context"
	"errors"
	"flag"
	"fmt"
	"io"
	"math"
	"os"
	"slices"
	"time"

	"toprank"
)

type options struct {
	recipes, pages, size  int
	rating, speed, pantry uint
	group                 uint
	minimum               int64
	down                  string
}

func main() {
	var o options
	flag.IntVar(&o.recipes, "recipes", 1_000_000, "how many recipes the site has")
	flag.IntVar(&o.pages, "pages", 2, "how many pages to print")
	flag.IntVar(&o.size, "size", 5, "how many recipes a page has")
	flag.UintVar(&o.rating, "rating", 3, "the weight of a recipe's rating")
	flag.UintVar(&o.speed, "speed", 2, "the weight of its speed")
	flag.UintVar(&o.pantry, "pantry", 1, "the weight of its ingredients on hand")
	flag.UintVar(&o.group, "group", 0, "make group calls, each of up to this many recipes (default: single calls)")
	flag.Int64Var(&o.minimum, "minimum", 0, "leave out recipes whose total is below this")
	flag.StringVar(&o.down, "down", "", "a source that doesn't answer: rating, speed or pantry")
	flag.Parse()

	if err := run(os.Stdout, o); err != nil {
		fmt.Fprintln(os.Stderr, err)
		os.Exit(1)
	}
}

func run(out io.Writer, o options) error {
	if o.recipes < 0 || max(o.rating, o.speed, o.pantry, o.group) > math.MaxUint32 {
		return errors.New("-recipes can't be negative, and -group and each weight have to fit in 32 bits")
	}
	site := newSite(o.recipes)
	query := toprank.Query{
		Sources: site.sources(uint32(o.rating), uint32(o.speed), uint32(o.pantry)),
		Check:   site.isVegetarian, CheckCost: 2, Timeout: 5 * time.Second,
		Minimum: o.minimum,
	}
	if o.group > 0 {
		query = site.withGroups(query, uint32(o.group))
	}
	if o.down != "" {
		i := slices.IndexFunc(query.Sources, func(source toprank.Source) bool { return source.Name == o.down })
		if i < 0 {
			return fmt.Errorf("there's no source called %q", o.down)
		}
		takeDown(&query.Sources[i])
	}

	search, err := toprank.New(query)
	if err != nil {
		return err
	}
	defer search.Close()

	for number := range o.pages {
		page, err := search.Page(context.Background(), number*o.size, o.size)
		if err != nil {
			return err
		}
		fmt.Fprintf(out, "Page %d (scans %d, lookups %d, checks %d)\n",
			number+1, site.scans.Swap(0), site.lookups.Swap(0), site.checks.Swap(0))
		for i, place := range page.Places {
			fmt.Fprintf(out, "%3d. %s\n", number*o.size+i+1, describe(site.recipes[place.Recipe], place))
		}
		for _, err := range page.Unanswered {
			fmt.Fprintln(out, "  No answer when", err)
		}
		if page.Last {
			if o.minimum > 0 {
				fmt.Fprintf(out, "No more recipes reach a total of %d.\n", o.minimum)
			}
			break
		}
	}
	return nil
}

func describe(r recipe, place toprank.Place) string {
	line := fmt.Sprintf("%-24s %.1f stars %3d min %3d%% on hand  total %d",
		r.name, float64(r.stars)/10, r.minutes, r.onHand, place.MinTotal)
	if place.MaxTotal != place.MinTotal {
		line += fmt.Sprintf(" to %d", place.MaxTotal)
	}
	if !place.Certain {
		line += " (a guess)"
	}
	return line
}
