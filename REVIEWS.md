# Reviews

## 2027-01-09, at 22281f2
No wrong temperature, broken limit, lost heat or panic was found. There are three bugs, all of speed.

### Bugs
This makes their inputs, from the project's top after `stet build`. These inputs were timed once each,
alone on four cores. Some of the other fields were timed four at once.

```sh
# 900 holes 3 m apart, each its own group.
awk 'BEGIN { print "name,x_m,y_m,group"
  for (i = 0; i < 900; i++) print "h" i "," 3 * (i % 30) "," 3 * int(i / 30) ",g" i }' > tmp/a.csv
# 1,000 holes 2.5 m apart in 100 groups, with one that's limited to 30 degrees.
awk 'BEGIN { print "name,x_m,y_m,group,max_c"
  for (i = 0; i < 1000; i++)
    print "h" i "," 2.5 * (i % 40) "," 2.5 * int(i / 40) ",g" i % 100 "," (i == 507 ? 30 : 90) }' > tmp/b.csv
loads() {  # The largest request, and then the twelve network temperatures, if any.
  awk -v peak=$1 -v network="$2" 'BEGIN { print "month,kwh,network_c"; split(network, c)
    split("60 90 100 80 40 -15 -40 -60 -70 -60 -40 -10", percent)
    for (m = 1; m <= 12; m++) printf "2030-%02d,%d,%s\n", m, peak / 100 * percent[m], c[m] }'
}
loads 6300000 "35 40 45 40 35 25 22 20 18 18 16 15" > tmp/a_network.csv
loads 6300000 > tmp/a_plain.csv
loads 12000000 > tmp/b_plain.csv
sed 's/"years": 30/"years": 50/' example/site.json > tmp/site50.json
```

**1. A cool network makes a field of many groups take eight minutes.**
- Input: `tmp/main example/site.json tmp/a.csv tmp/a_network.csv`
- Right: a plan in seconds. The same requests take 0.7 s with no network, and about 3 s with the
  example's network temperatures. No hole has tight limits, which is README.md's only warning for
  hundreds of groups.
- Seen: 480 s, with nothing printed until the end. A 20 by 20 field of this kind takes 22 s, against 0.1 s.

**2. `--store-first` takes 41 s at the size for which its ticket allows a few seconds.**
- Input: `tmp/main tmp/site50.json tmp/b.csv tmp/b_plain.csv --store-first g0`
- Right: for 1,000 holes in 100 groups over 50 years, the ticket asks for about as long as with network
  temperatures, "or a few seconds at most". This field takes 4.2 s with the example's network
  temperatures, and 4.6 s with none. README.md gives 0.2 to 5 s for the option with one tight well.
- Seen: 41 s. Other fields of that size with one well took 25 to 50 s, with and without a network, and
  with holes 2 to 3 m apart. Most had interleaved groups, but one had plain runs of ten holes.

**3. `--store-first` makes a field of many groups over 100 times slower, with ordinary limits.**
- Input: `tmp/main example/site.json tmp/a.csv tmp/a_plain.csv --store-first g465`
- Right: a plan in seconds. It takes 0.7 s without the option, and README.md gives no warning.
- Seen: 88 s. With the holes 4 m apart it's about 50 s, for a corner hole or a middle one.

### For the owner to decide
README.md or NOTES.md names each of these gaps, so none is counted as a bug.
- **Limits end with the study.** Add `well,100,0,well,9.2` to the example's holes. The well is within
  its limit of 9.2 °C when the study ends in year 40, but plain summation has it at 9.30 °C in year 58,
  and still rising. Should there be a warning when a hole is heading past its limit?
- **Limits only hold at months' ends.** With the example's site and loads, a hole limited to 10 °C,
  3 m from one other, is at 10.14 °C in the middle of the second month. The reports show 10.000 at most.
- **`--store-first` can cost heat over the years,** since a plan doesn't look ahead. In bug 2's field,
  it stores 498 GWh against 537, and draws 478 against 511. README.md's promise that the group gives way
  holds only within a month. Should it say so?
- **With a network, `--store-first` can also cost heat within a month,** since only single starts are
  tried. From the same ground, 42 holes of 10 m, 1 m apart and each its own group, stored 380 kWh
  against 556. Without regard to the option, 2 of about 70,000 sites had a month in which a quite
  different choice of groups was clearly better, by 100 and 287 kWh. (That was tried for up to six groups.)
- **On NOTES.md's open question:** giving way costs the example's core very little. Asked for 800,000
  kWh in the first month, it gets 279,380 rather than 279,383, and nothing is unmet.

### What was tried
- 70,000 generated sites of up to about 70 holes, against a separate plain summation and linear program
  (not committed). They had grids, rings, wells, networks and first groups. It checked the printed
  temperatures, the limits, the network's temperature, unmet demand, and how much the first group got.
  So did 30,000 at the ends of the accepted ranges of soil, bore, position and load.
- About 12,000 exact grids of up to 256 holes or piles, for panics and warnings. There were none, but
  four with a group for each hole were stopped after 30 s, all with a network and a first group.
- 5,800 sites with their later loads and networks changed, which changed nothing earlier. Their years'
  totals matched their months. One core and four printed the same bytes for the example with a well.
- About 500 fields of 1,000 holes in 100 groups, for time, and the example for 2,000 years.
- Byte order marks, CRLF, repeated columns and keys, odd numbers, odd names, other encodings, and files
  that were empty, doubled or piped. Each was read rightly or refused clearly, and lost output gave
  exit code 3. A loads file that's cut inside its last number is read as that smaller number.
