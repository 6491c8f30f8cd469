# Notes

## Open questions
- **Is `middle` meant to store 39,801 kWh in the example's 2030-07, with `--store-first core`?** The ticket
  that steadied the split expects about 33,628. Its rule gives that only if the edge's own `max_c` of 55
  is left out of example/holes.csv. With that limit, the largest loads that month are 243,920 for `middle`
  and 265,079 for `edge`, so `middle` gets 39,801 of the 83,055 that `core` leaves. The program follows
  the rule, as the ticket's five cases do, and test/steady.py has both figures.

## Rules that always hold
1. No heat goes missing. Each month, the groups' loads and the unmet demand add up to my request,
   exactly, in whole kilowatt-hours.
2. No borehole ever leaves its temperature limits, at the end of a load's month or of any later one in
   the study, whether its group works or rests.
3. What I ask for later never changes an earlier load or temperature, and nor does a later month's
   network temperature.
4. The temperatures, a group's fluid among them, are those that I'd get by adding up every hole's effect
   on every other, month by month, within the tolerance.
5. I'm only told that demand is unmet when the field can't safely take it. In a month with a network
   temperature, that's when the working groups couldn't take more, alone or with one more group
   started. Both are give or take the margin below and a kilowatt-hour for each group.
6. No group works against my request, by storing heat in a month when I draw it or the reverse.
7. No group ever draws heat colder, or stores it hotter, than that month's network temperature allows.
8. With `--store-first`, a request to store heat that the named group can safely take alone goes to that
   group alone.
9. `--store-first` never leaves more of a month's request unmet than the same ground would without it.
10. Whatever the named group doesn't take, the others share in the proportions that they'd have without
    the option, give or take rounding.

## Other rules
- A hole that's wider than heat spreads in a month is refused, which allows a radius of 1.7 m in rock and
  about 0.4 m in peat. A line source doesn't describe a wider one.
- Limits apply to both the wall and the fluid, averaged over the hole's length, at months' ends. Peaks
  within a month aren't modeled, so the limits that an engineer gives have to leave room for them.
- Limits hold until the years of rest are over, and nothing is promised after that. So a longer study can
  hold back heat that a shorter one accepts.
- A plan doesn't look at later requests. Each month delivers all that it safely can, which may not be the
  most over the years, and stored heat has to be safe even if no winter ever draws it out.
- The tolerance is a millionth of a degree, for a field whose temperatures swing by up to about 100
  degrees. The error grows with the swing.
- Plans repeat between versions as nearly as rounding allows. A load can round the other way, and where
  holes sit at their limits for decades, one kilowatt-hour can grow into thousands in later months. Where
  several splits are equally good, versions may choose different ones.
- Every month lasts 730.5 hours, a twelfth of a year. Its name is only a label.
- A report's years are counted from the first month of the loads, and include the years of rest.
- Plans stay a margin inside each limit and each network temperature: 0.00001 degrees, and 0.0000001 more
  for each month that's left in the study. If rounding ever defeats that margin, the month's capacities
  are halved until they fit. If that leaves demand unmet, a warning on standard error names the first
  such month, and the exit code is still 0.
- A group whose largest load comes to less than a whole kilowatt-hour rests, so the network's temperature
  doesn't bind it.
- A hole's limits have to be at least 0.005 degrees below and above the soil's temperature.
- Holes may touch, but can't overlap or share a name. Names are compared exactly, so `Core` and `core`
  are two groups.
- Groups are reported in the order in which the holes file first names them.
- In the report by month, loads and unmet demand have the request's sign.
- A temperature that's within rounding of 0 may be printed as either `0.000` or `-0.000`.
- An unknown setting or column is refused, and so are loads that run past the site's `years`.
- A load has at most 15 digits, `years` and `rest_years` are at most 1,000 each, and a study has to end
  by the year 9999. Physical values have wide ranges (src/site.stet), and a refusal names the range.
- Several choices of working groups may keep rule 5, and then any of them may be made. Besides single
  starts, the planner tries resting the groups that feel another's load more than their own, so that a
  cool edge that closely rings a warm core doesn't hold it back.
- With `--store-first`, the named group's load is the most for which the split is safe, give or take
  what rounding the others' shares can change. It's never less than it would get without the option.
- A group that would rest without `--store-first` still rests with it, unless it's the named one.
