# Reviews

## 2027-01-09, at 22281f2
No wrong temperature, broken limit, lost heat or panic was found. There are three bugs, all of speed.

### Bugs
This makes their inputs, from the project's top after `stet build`. These inputs were timed once each,
alone on four cores. Some of the other fields were timed four at once.

```sh
# 900 holes 3 m apart, each its own group.
awk 'BEGIN { print "name,x_m,y_m,group"
  for (i = 0; i < 900; i++) print "h" i "," 3 * (i % 30) "," 3 * int(i / 30) ",g" i }' > tmp/a.csv
# 1,000 holes 2.5 m apart in 100 groups, with one that's limited to 30 degrees.
awk 'BEGIN { print "name,x_m,y_m,group,max_c"
  for (i = 0; i < 1000; i++)
    print "h" i "," 2.5 * (i % 40) "," 2.5 * int(i / 40) ",g" i % 100 "," (i == 507 ? 30 : 90) }' > tmp/b.csv
loads() {  # The largest request, and then the twelve network temperatures, if any.
  awk -v peak=$1 -v network="$2" 'BEGIN { print "month,kwh,network_c"; split(network, c)
    split("60 90 100 80 40 -15 -40 -60 -70 -60 -40 -10", percent)
    for (m = 1; m <= 12; m++) printf "2030-%02d,%d,%s\n", m, peak / 100 * percent[m], c[m] }'
}
loads 6300000 "35 40 45 40 35 25 22 20 18 18 16 15" > tmp/a_network.csv
loads 6300000 > tmp/a_plain.csv
loads 12000000 > tmp/b_plain.csv
sed 's/"years": 30/"years": 50/' example/site.json > tmp/site50.json
```

**1. A cool network makes a field of many groups take eight minutes.**
- Input: `tmp/main example/site.json tmp/a.csv tmp/a_network.csv`
- Right: a plan in seconds. The same requests take 0.7 s with no network, and about 3 s with the
  example's network temperatures. No hole has tight limits, which is README.md's only warning for
  hundreds of groups.
- Seen: 480 s, with nothing printed until the end. A 20 by 20 field of this kind takes 22 s, against 0.1 s.

**2. `--store-first` takes 41 s at the size for which its ticket allows a few seconds.**
- Input: `tmp/main tmp/site50.json tmp/b.csv tmp/b_plain.csv --store-first g0`
- Right: for 1,000 holes in 100 groups over 50 years, the ticket asks for about as long as with network
  temperatures, "or a few seconds at most". This field takes 4.2 s with the example's network
  temperatures, and 4.6 s with none. README.md gives 0.2 to 5 s for the option with one tight well.
- Seen: 41 s. Other fields of that size with one well took 25 to 50 s, with and without a network, and
  with holes 2 to 3 m apart. Most had interleaved groups, but one had plain runs of ten holes.

**3. `--store-first` makes a field of many groups over 100 times slower, with ordinary limits.**
- Input: `tmp/main example/site.json tmp/a.csv tmp/a_plain.csv --store-first g465`
- Right: a plan in seconds. It takes 0.7 s without the option, and README.md gives no warning.
- Seen: 88 s. With the holes 4 m apart it's about 50 s, for a corner hole or a middle one.

### For the owner to decide
README.md or NOTES.md names each of these gaps, so none is counted as a bug.
- **Limits end with the study.** Add `well,100,0,well,9.2` to the example's holes. The well is within
  its limit of 9.2 °C when the study ends in year 40, but plain summation has it at 9.30 °C in year 58,
  and still rising. Should there be a warning when a hole is heading past its limit?
- **Limits only hold at months' ends.** With the example's site and loads, a hole limited to 10 °C,
  3 m from one other, is at 10.14 °C in the middle of the second month. The reports show 10.000 at most.
- **`--store-first` can cost heat over the years,** since a plan doesn't look ahead. In bug 2's field,
  it stores 498 GWh against 537, and draws 478 against 511. README.md's promise that the group gives way
  holds only within a month. Should it say so?
- **With a network, `--store-first` can also cost heat within a month,** since only single starts are
  tried. From the same ground, 42 holes of 10 m, 1 m apart and each its own group, stored 380 kWh
  against 556. Without regard to the option, 2 of about 70,000 sites had a month in which a quite
  different choice of groups was clearly better, by 100 and 287 kWh. (That was tried for up to six groups.)
- **On NOTES.md's open question:** giving way costs the example's core very little. Asked for 800,000
  kWh in the first month, it gets 279,380 rather than 279,383, and nothing is unmet.

### What was tried
- 70,000 generated sites of up to about 70 holes, against a separate plain summation and linear program
  (not committed). They had grids, rings, wells, networks and first groups. It checked the printed
  temperatures, the limits, the network's temperature, unmet demand, and how much the first group got.
  So did 30,000 at the ends of the accepted ranges of soil, bore, position and load.
- About 12,000 exact grids of up to 256 holes or piles, for panics and warnings. There were none, but
  four with a group for each hole were stopped after 30 s, all with a network and a first group.
- 5,800 sites with their later loads and networks changed, which changed nothing earlier. Their years'
  totals matched their months. One core and four printed the same bytes for the example with a well.
- About 500 fields of 1,000 holes in 100 groups, for time, and the example for 2,000 years.
- Byte order marks, CRLF, repeated columns and keys, odd numbers, odd names, other encodings, and files
  that were empty, doubled or piped. Each was read rightly or refused clearly, and lost output gave
  exit code 3. A loads file that's cut inside its last number is read as that smaller number.

## 2027-01-09, a second look, at f3e9dda
The code is the same as above, so those three bugs stand. This review looked at larger fields, longer
studies and small changes to the input. It found one more bug of speed, and one surprise for the owner.
Again, no wrong temperature, broken limit, lost heat or panic was found.

### Bug
**A study of 200 years takes a large field over 30 times as long as one of 110, with ordinary limits.**
- Input: 19,600 holes 4 m apart in 20 groups, with the example's soil and limits, and its loads for each
  hole. There's no network, well or option.

  ```sh
  awk 'BEGIN { print "name,x_m,y_m,group"
    for (i = 0; i < 19600; i++) print "h" i "," 4 * (i % 140) "," 4 * int(i / 140) ",g" int(i / 980) }' > tmp/c.csv
  awk -F, 'NR == 1 { print; next } { print $1 "," 320 * $2 }' example/loads.csv > tmp/c_loads.csv
  sed 's/"years": 30/"years": 100, "rest_years": 100/' example/site.json > tmp/c.json
  tmp/main tmp/c.json tmp/c.csv tmp/c_loads.csv
  ```
- Right: a few seconds. README.md gives 1.4 s and 180 MB for this size and 100 years, and warns only of
  tight limits. The extra rest hardly limits the plan: the heat stored changes by 3 parts in 10 million.
- Seen, alone on four cores:

  | `years` | `rest_years` | Time | Memory |
  |-|-|-|-|
  | 100 | 10 | 0.6 s | 150 MB |
  | 100 | 100 | 23 s | 960 MB |
  | 200 | 10 | 37 s | 960 MB |
  | 300 | 10 | 70 s | 1,500 MB |

  The 5,000 holes of test/stores.py go from 0.12 s to 17 s if they rest for 200 years in place of 10, and
  take 102 s for 500 years of loads. The spec speaks of decades, so this may matter less than those above.

### For the owner to decide
**With `--store-first`, the other groups' split turns on a fraction of a kilowatt-hour.** On the example
(`example/loads.csv --store-first core --report months`), change only the first month's request:

| Request in 2030-05 | `middle` in 2030-07 | `middle` in 2030-08 |
|-|-|-|
| 170,000 | 9,814 | 20,449 |
| 170,001 | 3,767 | 14,267 |
| 170,002 | 21,956 | 1,127 |

Without the option, those months don't change at all. Listing the example's holes in reverse order does
the same: `middle` stores 652 kWh in 2055-08 in place of 35,555, and its fluid is at 28.3 °C in place of
35.9. Without the option, that moves no load by more than 2 kWh, and no group's fluid by more than 0.001.

It isn't counted as a bug, since every plan is safe, and a separate linear program gives the table's
splits from NOTES.md's rule. The others' "largest loads beside" a full group depend on the room that's
left when its load is cut to whole kilowatt-hours. But an engineer who compares two runs would see
differences of several degrees that mean nothing, and NOTES.md only warns of this after decades at the
limits. Is that what the ticket meant by sharing the remainder "in the usual way"?

### What was tried
- 26,000 generated sites for panics, warnings and time, with up to about 6,000 holes or 1,000 years of
  loads. They had two fields in one file, map coordinates, lines, frames, clusters, very uneven groups,
  limits by hole or group, and loads that only draw, only store or change at random. None panicked or
  warned. Five were stopped after 60 s. Each had over 1,900 holes at most 2 m apart, and tighter limits
  on some of them. The only one with no first group takes 118 s alone.
- 7,500 more, of up to about 3,000 holes, 100 groups or 300 years, against a new plain summation and
  linear program (not committed). Groups' fluids, limits and network temperatures agreed in every month,
  and so did unmet demand and the first group's claim to a whole request, in about 40 months of each.
- 100,000 with a first group and up to about seven groups, against every choice of working groups. Where
  the request was met, no choice met it with clearly more (2%) in the first group.
- 3,800 of up to about 2,500 holes with their later loads changed, which changed nothing earlier.
- 4,000 grids with ordinary limits and no option, for time. Timed alone, 1,000 holes 2 m apart in 100
  rings took 9 s, drawing all year with a network. One other site, of 147 holes in 69 groups, took 16 s
  with `resistance_mk_w` at 0, and 0.2 s with it at 0.1.
- The example under valgrind, which has no AVX-512, printed the same bytes. The years 0000 and 9999, loads
  that end mid-year, group names such as `-1` and `none`, a linked file, a file replaced during a run, and
  a report given back as input were all handled rightly. A holes file that's cut at the end of a line is
  read as a smaller field, and if `--store-first` is given twice, the last one counts.
