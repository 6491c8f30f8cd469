# Borehole heat store planner

Shares a district's monthly heat loads among groups of boreholes, keeps every hole within its
temperature limits, and predicts the ground's temperature over decades.

    stet build -o tmp/borehole
    tmp/borehole example/site.json example/holes.csv example/loads.csv

```text
Year from      Stored  Unmet       Drawn    Unmet  Mean wall  Min fluid  Max fluid
                  kWh    kWh         kWh      kWh         °C         °C         °C
2030-05     1,010,000      0     671,160  128,840       16.9        6.0       36.7
2031-05     1,010,000      0     730,326   69,674       18.2        6.0       38.6
...
All        30,300,000      0  23,723,885  276,115       20.2        6.0       45.3
```

Add `--report months` for CSV with each group's load in each month, `--report groups` for CSV with each
group's load and fluid, or `--report holes` for CSV with each hole's temperatures. *Wall* is the ground
at a hole's wall and *fluid* is what circulates in it, both averaged over the hole's length at the end
of a month. A group's fluid is the mean of its holes'.

The exit code is 0 for a plan, even with unmet demand, 1 for a mistake in a file, 2 for a wrong
option or a file that can't be read, and 3 if output was lost. If rounding may have left demand
unmet that the field could take, there's a warning on standard error.

## The three files
**The site** is JSON. All holes are drilled alike, and `top_m` is the depth at which they start to
exchange heat. After `years` of loads the field rests for `rest_years` (10 if it's left out), and the
limits hold then too. `radius_m` can be at most the distance that heat spreads through the soil in a
month, which is 1.728 m here.

**To protect a distant well, give a long rest.** Heat can take decades to reach it, and nothing is promised
once the rest is over. Raise `rest_years` until `--report holes` shows the well cooling again before the
study ends. A century of rest adds little to the time that a plan takes.

```json
{
  "soil": { "conductivity_w_mk": 2.5, "heat_capacity_mj_m3k": 2.2, "temperature_c": 9 },
  "bore": { "length_m": 120, "top_m": 2, "radius_m": 0.06, "resistance_mk_w": 0.1 },
  "limits": { "min_c": 6, "max_c": 70 },
  "years": 30
}
```

**The holes** are CSV with the columns `name,x_m,y_m,group`. A group's holes share its load equally.
Optional columns `min_c` and `max_c` give a hole limits of its own.

**The loads** are CSV with the columns `month,kwh`, as in `2030-05,170000`, for twelve or more months
in a row. A positive load stores heat, and a negative one draws it. The last twelve months repeat
until the years are up. An optional column `network_c` gives the network's temperature.

## The network's temperature
A district network can't use heat that's colder than its return water, or store heat in ground that's
hotter than its supply. So in a month with a `network_c`, from -273.15 to 1000, a group only draws with
its fluid at or above it, and only stores with its fluid at or below it. A blank means no condition
that month. The column repeats with the last twelve months, and the years of rest have none.

```text
month,kwh,network_c
2030-05,170000,55
...
2030-11,-110000,22
2030-12,-170000,20
```

    tmp/borehole example/site.json example/holes.csv example/network_loads.csv --report groups

```text
month,group,load_kwh,fluid_c,network_c
2030-05,core,52449,20.450,55.000
...
2030-11,core,-10219,22.000,22.000
2030-11,middle,0,21.597,22.000
2030-11,edge,0,17.831,22.000
2030-12,core,-15388,20.000,20.000
2030-12,middle,-3725,20.000,20.000
2030-12,edge,0,17.434,20.000
```

A group with a load of 0 *rests*, and isn't bound by `network_c`, though its holes' limits still hold.
Nothing is held back for a later month's network. If no group can work, the month is wholly unmet.

When demand is unmet, the working groups can take no more together, and starting any one resting group
wouldn't let the field take more, give or take the margin in NOTES.md and a kilowatt-hour for each
group. **Not every choice of working groups is tried,** so another choice might take more.

## Storing in one group first
A store that's charged from its core gets hot enough to use sooner. With `--store-first GROUP`, a month
that stores heat is shared like this:
- If that group can safely take the whole request alone, it does.
- Otherwise, if the field can't meet the request, the month is shared just as it is without the option.
- Otherwise, the other groups share whatever it doesn't take, in proportion to the largest loads that
  they'd have without the option. It gets the most for which that split is safe, give or take what
  rounding their shares can change. Safe covers every limit, later months and the network's temperature.

Months that draw heat are shared as usual. The name has to be exactly as in the holes file, or it's a
wrong option.

    tmp/borehole example/site.json example/holes.csv example/network_loads.csv --report groups \
      --store-first core

```text
month,group,load_kwh,fluid_c,network_c
2030-05,core,170000,45.424,55.000
2030-05,middle,0,9.710,55.000
2030-05,edge,0,9.012,55.000
2030-06,core,230342,65.000,65.000
2030-06,middle,4511,12.808,65.000
2030-06,edge,5147,10.082,65.000
...
2030-11,core,-49887,22.000,22.000
```

The first winter then draws 269,678 kWh, against 127,912 without the option.

**Meeting demand comes before filling the named group.** The option never leaves more of a month's
request unmet than the same ground would without it. But it leaves the heat in other places, and a plan
doesn't look at later requests, so **it may store less over the years.** Beside a well with a tight limit,
one field stored 44% less.

## How it works
Each hole is a finite line source in uniform ground, with no groundwater flow, under a surface that
stays at the soil's temperature. Tables hold how each group warms each hole after each delay, for
tiles of 16 neighboring holes (src/tables.stet). SIMD matrix products combine them with past loads,
and take the long delays for many months at once (src/past.stet).

Each month, linear programming finds the most that the groups could take together, starting from last
year's answer, and that's scaled down to the request. So groups with more room take more.

With a network temperature, it starts with every group that has room, rests those that get under a
kilowatt-hour, and then starts resting groups one at a time while that gains (src/network.stet).

A group that's stored in first needs no linear program of its own. Its load is cut from the whole request
by as much as each broken limit calls for, until the split is safe (src/precedence.stet).

Heat can reach a neighbor years after it was stored, so loads also have to be safe in every month to
come. That seldom limits them, so a plan is first made without looking ahead, and a rough model with
a bound on its error then shows which tiles might have objected (src/outlook.stet). Those get a second
look with a finer model, and if any are left, the plan is made again with a full forecast of them.

On four cores with AVX-512, for 50 years of loads and 10 of rest:

| Store | Years or months | Holes, to a file | Memory |
|-|-|-|-|
| 5,000 holes in 40 groups | 0.16 s | 0.23 s | 84 MB, or 98 MB for holes |
| 1,000 holes in 100 groups | 0.12 s | 0.13 s | 55 MB |

test/stores.py makes and times those two. The times below are from a slower machine with four cores, and
test/speed.py checks them against the same fields' plain runs.

| Field | Plain run | With | Time |
|-|-|-|-|
| 1,000 holes in 100 groups with a well, for 50 years | 2.8 s | `--store-first` | 2.8 s |
| 900 holes, each its own group, for 30 years | 1.3 s | `--store-first` | 1.3 s |
| The same | 1.3 s | a cool network | 4 to 7 s |
| 400 holes, each its own group, for 30 years | 0.2 s | a cool network | 1.4 s |
| 19,600 holes in 20 groups, for 100 years | 1.7 s | 100 years of rest | 2.0 s |

Holes whose limits are tight enough for later months to matter make a plan several times slower. With one
to ten such wells, 1,000 holes in 100 groups take up to 5 s for 50 years, with or without a network or
`--store-first`. **A well among hundreds of groups is far slower:** one takes those 400 holes to 7 s, or
11 s with the network, and the 900 to over 100 s.

## What's proved, and what isn't
The proofs are about a plan that's printed, and these gaps apply to them all:
- They use the temperatures that the program works out. That those are the right ones for the loads is
  only tested.
- They don't say that any demand is met. That the field takes all it safely can is only tested.
- They start once the files are read and the last twelve months are repeated, and stop before the
  report's text is written. They don't say that every run ends with a plan, or how soon.

**Proved,** for every month of the plan:
- The groups' loads and the unmet demand add up to the request exactly.
- No group stores heat in a month that draws it, or the reverse, and together they never exceed the
  request.
- A group's fluid, in the report by group, is the mean of its holes' fluids.
- The report by hole is given each hole's temperatures to the nearest thousandth of a degree, give or
  take a billionth.
- Every hole's fluid lies between the month's lowest and highest fluid. That those two are real holes'
  temperatures is only tested.

**Checked on every run,** with a proof that no hole, group or month can miss the check. If a check
failed, the program would stop and print no plan. That they never fail is only tested.
- At the end of each month of the study, every hole's wall and fluid are within that hole's own limits.
- At the end of a month with a network temperature, each group that drew heat has its fluid at or above
  it, and each that stored heat at or below it. The margin inside it is only tested.

**Proved of single steps,** though putting them together is only tested. A group's *capacity* is the
largest load that the planner found for it that month, and finding it is only tested too.
- Demand is only left unmet once every group has been given its whole capacity.
- With `--store-first`, favoring the named group leaves exactly as much unmet as sharing by the same
  capacities would. That those are the capacities without the option is only tested, and so are the
  others' proportions and how much the named group gets.
- Every hole gets temperatures of its own, with its own position, limits and group, and the tables cover
  every delay in the study. That every hole's heat is counted in those tables is only tested.
- Four of the SIMD products match a plain sum to the last bit: `multiply`, `combine`, `SameMonth.weigh`
  and a band table's `product`. The numbers that they're given, and the other SIMD code, are only tested.

**Only tested:**
- Temperatures match plain summation, by a different formula, to a millionth of a degree, or in
  proportion if the limits are over 100 degrees apart. So does a group's fluid. By that summation too, no
  hole leaves its limits, and no group works past the network's temperature. The holes' temperatures and
  those two rules are also tried on up to nine holes with any soil and bore that's accepted.
- Plans are those of a plain planner that keeps every hole's whole forecast and solves each month
  afresh (src/plain_planner.tests). With a network, it tries every choice of up to seven groups, and the
  plan has to be one that the rules allow. The rough model's error stays within its bound, which is
  measured at sample distances.
- Later loads and network temperatures don't change earlier loads or temperatures, to the last bit. The
  code that plans a month isn't given them. They can change which tiles get a full forecast, so that's
  tried on fields where later loads do, and plans are compared with those that watching every tile gives.
- When demand is unmet, no split among the groups could have taken more. That's judged by a ceiling
  that shares no code with the solvers (src/ceiling.tests), on up to 70 holes in 20 groups. With a
  network, it judges the working groups, alone and with each other group started, on up to 50 holes.
- With `--store-first`, plans are the plain planner's, give or take what rounding can change in the named
  group's load. On up to 50 holes, each month is also planned from the same ground without the option, to
  compare what's unmet and the others' proportions. Plain summation shows that a request that the group
  can take goes to it alone. Later months still change nothing earlier, and a kilowatt-hour more or the
  holes' order barely changes the example's plan.
- Ordinary plans never halve their capacities, and one that does still fits. No files are known that
  need halving, so that's tried on a hole that's too wide to be accepted. No test halves them for a
  network's sake.
- The files are read, and the reports are written, correctly. That includes the mean wall, the years'
  totals and extremes, and the digits of every temperature that the report by hole can print.

NOTES.md has the decisions that the spec left open.
