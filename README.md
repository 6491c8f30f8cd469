# Borehole heat store planner

A *borehole heat store* is a field of deep holes with fluid circulating in them. A district heating
utility pumps spare heat into the ground through them in summer, and draws it out again in winter. The
heat spreads slowly, so each hole goes on warming its neighbors for decades.

This command is for the engineer who designs or runs such a store. You give it the soil, the holes and
the heat that you want to store or draw each month. It shares each month's request among your groups of
holes so that no hole gets too hot or too cold. It then reports how much of the request the field can
meet, and how warm the ground becomes over the years.

## Making a plan
From the top of this project, build the program and plan the example, which has 61 holes in three groups:

    stet build -o tmp/borehole
    tmp/borehole example/site.json example/holes.csv example/loads.csv

```text
Year from      Stored  Unmet       Drawn    Unmet  Mean wall  Min fluid  Max fluid
                  kWh    kWh         kWh      kWh         °C         °C         °C
2030-05     1,010,000      0     671,160  128,840       16.9        6.0       36.7
2031-05     1,010,000      0     730,326   69,674       18.2        6.0       38.6
...
All        30,300,000      0  23,723,885  276,115       20.2        6.0       45.3
```

The dots stand for lines that are left out here. In its first year, this field stores all the heat that
it's given, but 128,840 kWh of the winter's demand is *unmet*, because drawing it would cool a hole below
its limit of 6 °C. The shortfall shrinks as the ground warms.

*Wall* is the ground at a hole's wall and *fluid* is what circulates in it. Both are averaged over the
hole's length at the end of a month, and the limits apply to both. A group's fluid is the mean of its
holes'.

For more detail, as CSV, add one of these options:
- `--report months` gives each group's load in each month.
- `--report groups` gives each group's load and fluid temperature.
- `--report holes` gives each hole's temperatures.

The exit code is 0 for a plan, even with unmet demand, 1 for a mistake in a file, 2 for a wrong
option or a file that can't be read, and 3 if output was lost. If rounding may have left demand
unmet that the field could take, there's a warning on standard error, and the code is still 0.

## The three files
**The site** is JSON. All holes are drilled alike, and `top_m` is the depth at which they start to
exchange heat. After `years` of loads the field rests for `rest_years` (10 if it's left out), and the
limits hold then too. `radius_m` can be at most the distance that heat spreads through the soil in a
month, since the model doesn't describe a wider hole. That's 1.728 m in the example's rock, and about
0.4 m in peat.

```json
{
  "soil": { "conductivity_w_mk": 2.5, "heat_capacity_mj_m3k": 2.2, "temperature_c": 9 },
  "bore": { "length_m": 120, "top_m": 2, "radius_m": 0.06, "resistance_mk_w": 0.1 },
  "limits": { "min_c": 6, "max_c": 70 },
  "years": 30
}
```

**The holes** are CSV with the columns `name,x_m,y_m,group`. A group's holes share its load equally.
The optional columns `min_c` and `max_c` give a hole limits of its own. To protect a water well, list it
as a hole with tight limits.

**To protect a distant well, give a long rest.** Heat can take decades to reach it, and nothing is
promised once the rest is over. Raise `rest_years` until `--report holes` shows the well cooling again
before the study ends. A century of rest adds little to the time that a plan takes.

**The loads** are CSV with the columns `month,kwh`, as in `2030-05,170000`, for twelve or more months
in a row. A positive load stores heat, and a negative one draws it. The last twelve months repeat
until the years are up. An optional column `network_c` gives the network's temperature.

## The network's temperature
A district network can't use heat that's colder than its return water, or store heat in ground that's
hotter than its supply. So in a month with a `network_c`, from -273.15 to 1000, a group only draws with
its fluid at or above it, and only stores with its fluid at or below it. A blank means no condition
that month. The column repeats with the last twelve months, and the years of rest have none.

```text
month,kwh,network_c
2030-05,170000,55
...
2030-11,-110000,22
2030-12,-170000,20
```

    tmp/borehole example/site.json example/holes.csv example/network_loads.csv --report groups

```text
month,group,load_kwh,fluid_c,network_c
2030-05,core,52449,20.450,55.000
...
2030-11,core,-10219,22.000,22.000
2030-11,middle,0,21.597,22.000
2030-11,edge,0,17.831,22.000
2030-12,core,-15388,20.000,20.000
2030-12,middle,-3725,20.000,20.000
2030-12,edge,0,17.434,20.000
```

A group with a load of 0 *rests*, and isn't bound by `network_c`, though its holes' limits still hold.
Nothing is held back for a later month's network. If no group can work, the month is wholly unmet.

When demand is unmet, the working groups can take no more together, and starting any one resting group
wouldn't let the field take more, give or take the margin in NOTES.md and a kilowatt-hour for each
group. **Not every choice of working groups is tried,** so another choice might take more.

## Storing in one group first
A store that's charged from its core gets hot enough to use sooner. With `--store-first GROUP`, a month
that stores heat is shared like this:
1. If that group can safely take the whole request alone, it does.
2. Otherwise, if the field can't meet the request, the month is shared just as it is without the option.
3. Otherwise, the other groups share whatever it doesn't take, in proportion to the largest loads that
   they'd have without the option. It gets the most for which that split is safe, give or take what
   rounding their shares can change. Safe covers every limit, later months and the network's temperature.

Months that draw heat are shared as usual. The name has to be exactly as in the holes file, or it's a
wrong option.

    tmp/borehole example/site.json example/holes.csv example/network_loads.csv --report groups \
      --store-first core

```text
month,group,load_kwh,fluid_c,network_c
2030-05,core,170000,45.424,55.000
2030-05,middle,0,9.710,55.000
2030-05,edge,0,9.012,55.000
2030-06,core,230342,65.000,65.000
2030-06,middle,4511,12.808,65.000
2030-06,edge,5147,10.082,65.000
...
2030-11,core,-49887,22.000,22.000
```

The first winter then draws 269,678 kWh, against 127,912 without the option.

**Meeting demand comes before filling the named group.** The option never leaves more of a month's
request unmet than the same ground would without it. But it leaves the heat in other places, and a plan
doesn't look at later requests, so **it may store less over the years.** Beside a well with a tight limit,
one field stored 44% less.

## How long a plan takes
These times are from one machine with four cores and AVX-512, and vary by half from run to run.
test/stores.py makes the first two fields and test/speed.py the others. Each also rests for 10 years.

| Field | Years of loads | Time | Time with a change |
|-|-|-|-|
| 5,000 holes in 40 groups | 50 | 0.2 s | 0.3 s with `--report holes` |
| 1,000 holes in 100 groups | 50 | 0.1 s | 0.1 s with `--report holes` |
| 1,000 holes in 100 groups, with a well | 50 | 2 s | 2 s with `--store-first` |
| 400 holes, each its own group | 30 | 0.2 s | 1 s with a cool network |
| 900 holes, each its own group | 30 | 1 s | 1 s with `--store-first`, and 5 s with a cool network |
| 19,600 holes in 20 groups | 100 | 1.4 s | 1.8 s with 100 years of rest |

A well, or any hole whose limits are so tight that heat could break them months after it was stored,
makes a plan several times slower. With one to ten of them, 1,000 holes in 100 groups take up to 5 s for
50 years. **A well among hundreds of groups is far slower.** One takes those 400 holes to 5 s, or 7 s
with the network, and the 900 to about a minute.

## What's proved, and what's only tested
The compiler proves some rules for every possible input. Others are only tested, on examples and on
randomly drawn fields. The proofs have three gaps:
- They use the temperatures that the program works out. That those are the right ones for the loads is
  only tested.
- They don't say that any demand is met. That the field takes all it safely can is only tested.
- They start once the files are read and the last twelve months are repeated, and stop before the
  report's text is written. They don't say that every run ends with a plan, or how soon.

**These are proved for every month of a plan:**
- The groups' loads and the unmet demand add up to the request exactly.
- No group stores heat in a month that draws it, or the reverse, and together they never exceed the
  request.
- A group's fluid, in the report by group, is the mean of its holes' fluids.
- The report by hole is given each hole's temperatures to the nearest thousandth of a degree, give or
  take a billionth.
- Every hole's fluid lies between the month's lowest and highest fluid. That those two are real holes'
  temperatures is only tested.

**These are checked on every run,** and it's proved that no hole, group or month can miss the check. If a
check failed, the program would stop and print no plan. That they never fail is only tested.
- At the end of each month of the study, every hole's wall and fluid are within that hole's own limits.
- At the end of a month with a network temperature, each group that drew heat has its fluid at or above
  it, and each that stored heat at or below it. The margin inside it is only tested.

**These are proved of single steps,** and putting the steps together is only tested:
- Demand is only left unmet once every group has been given the largest load that the program found for
  it. Finding those loads is only tested.
- With `--store-first`, each request to store heat is tried on the named group alone, and if the program
  finds that safe, that group gets all of it. Whether it judges that rightly is only tested.
- With `--store-first`, a request that's shared leaves just as much unmet as the usual split that the
  program works out for that month, and the named group gets no less. That a run without the option
  would give that usual split is only tested. So are the other groups' proportions, and that the named
  group gets the most that it can.
- Every hole gets temperatures of its own, with its own position, limits and group, and the program's
  tables of warming cover every delay in the study. That they count every hole's heat is only tested.
- Four of the fast routines that multiply those tables match a plain sum to the last bit. The numbers
  that they're given, and the other fast routines, are only tested.

**These are only tested:**
- Temperatures, a group's fluid among them, match a slow sum of every hole's effect on every other, which
  uses a different formula. The tolerance is a millionth of a degree, and grows in proportion if the
  limits are over 100 degrees apart. By that sum too, no hole leaves its limits, and no group works past
  the network's temperature. Fields of up to nine holes are tried with any soil and bore that's accepted.
- Plans are those of a slow planner that takes no shortcuts. With a network, it tries every choice of up
  to seven groups, and the plan has to be one that the rules allow.
- Later loads and network temperatures don't change earlier loads or temperatures, to the last bit.
- The quick estimate that decides which holes need a closer look never changes a plan. Its error stays
  within its bound, which is measured at sample distances.
- When demand is unmet, no split among the groups could have taken more. Separate code judges that, on up
  to 70 holes in 20 groups. With a network, it judges the working groups, alone and with each other group
  started, on up to 50 holes.
- `--store-first` follows its three steps. On up to 50 holes, each month is compared with the same ground
  without the option, and with the slow sum. A kilowatt-hour more, or another order of the holes, barely
  changes the example's plan.
- Rounding never makes an ordinary plan cut its loads back, and a plan that does is still safe, and warns of
  any unmet demand. No files are known to cause that, so it's tried on a hole that's too wide to be
  accepted, and never with a network.
- The files are read, and the reports are written, correctly. That includes the mean wall, the years'
  totals and extremes, and the digits of every temperature that the report by hole can print.

NOTES.md has the rules that must always hold, and the decisions that the spec left open.

## Finding your way in the code
Each hole is a finite line source in uniform ground, with no groundwater flow, under a surface that
stays at the soil's temperature. Holes are handled in *tiles* of 16 neighbors, for SIMD.

| To see how | Read, in src/ |
|-|-|
| each month is planned in turn | planner.stet |
| a request is shared by the most that the groups could take, so those with more room take more | safe_split.stet |
| that most is found by linear programming, and by which of two solvers | capacity.stet, problem.stet |
| the groups that work with a network are chosen, and held to its temperature | network.stet, network_rule.stet |
| `--store-first` takes its three steps | store_first.stet |
| loads are tried and taken | ground.stet |
| it's decided which tiles need a full forecast of later months | watch.stet |
| each group warms each hole after each delay, and past loads add up | tables.stet, past.stet |

The tests of whole plans are in src/rules/, with a file for each rule, and the owner's cases are in
src/cases/. The slow models that they're held to are plain.tests, plain_planner.tests and ceiling.tests.
To check a change, run `stet prove --thorough` and then `stet test --thorough --scripts`. The scripts in
test/ need the optimized build that `--thorough` makes, or they run out of time.
