# Notes

## Open questions
- **Should `--store-first` fill its group even if demand then goes unmet?** Its ticket gives the group all
  that it can safely take. But a group at its limit leaves its neighbors almost no room, since their heat
  warms it too, and that breaks rule 5, which the ticket doesn't name. For now rule 5 wins, in just those
  months, and the group gives way as the last rule below says.

## Rules that always hold
1. No heat goes missing. Each month, the groups' loads and the unmet demand add up to my request,
   exactly, in whole kilowatt-hours.
2. No borehole ever leaves its temperature limits, at the end of a load's month or of any later one in
   the study, whether its group works or rests.
3. What I ask for later never changes an earlier load or temperature, and nor does a later month's
   network temperature.
4. The temperatures, a group's fluid among them, are those that I'd get by adding up every hole's effect
   on every other, month by month, within the tolerance.
5. I'm only told that demand is unmet when the field can't safely take it. In a month with a network
   temperature, that's when the working groups couldn't take more, alone or with one more group
   started. Both are give or take the margin below and a kilowatt-hour for each group.
6. No group works against my request, by storing heat in a month when I draw it or the reverse.
7. No group ever draws heat colder, or stores it hotter, than that month's network temperature allows.
8. With `--store-first`, a request to store heat that the named group can safely take alone goes to that
   group alone.

## Other rules
- A hole that's wider than heat spreads in a month is refused, which allows a radius of 1.7 m in rock and
  about 0.4 m in peat. A line source doesn't describe a wider one.
- Limits apply to both the wall and the fluid, averaged over the hole's length, at months' ends. Peaks
  within a month aren't modeled, so the limits that an engineer gives have to leave room for them.
- Limits hold until the years of rest are over, and nothing is promised after that. So a longer study can
  hold back heat that a shorter one accepts.
- A plan doesn't look at later requests. Each month delivers all that it safely can, which may not be the
  most over the years, and stored heat has to be safe even if no winter ever draws it out.
- The tolerance is a millionth of a degree, for a field whose temperatures swing by up to about 100
  degrees. The error grows with the swing.
- Plans repeat between versions as nearly as rounding allows. A load can round the other way, and where
  holes sit at their limits for decades, one kilowatt-hour can grow into thousands in later months. Where
  several splits are equally good, versions may choose different ones.
- Every month lasts 730.5 hours, a twelfth of a year. Its name is only a label.
- A report's years are counted from the first month of the loads, and include the years of rest.
- Plans stay a margin inside each limit and each network temperature: 0.00001 degrees, and 0.0000001 more
  for each month that's left in the study. If rounding ever defeats that margin, the month's capacities
  are halved until they fit. If that leaves demand unmet, a warning on standard error names the first
  such month, and the exit code is still 0.
- A group whose largest load comes to less than a whole kilowatt-hour rests, so the network's temperature
  doesn't bind it.
- A hole's limits have to be at least 0.005 degrees below and above the soil's temperature.
- Holes may touch, but can't overlap or share a name. Names are compared exactly, so `Core` and `core`
  are two groups.
- Groups are reported in the order in which the holes file first names them.
- In the report by month, loads and unmet demand have the request's sign.
- A temperature that's within rounding of 0 may be printed as either `0.000` or `-0.000`.
- An unknown setting or column is refused, and so are loads that run past the site's `years`.
- A load has at most 15 digits, `years` and `rest_years` are at most 1,000 each, and a study has to end
  by the year 9999. Physical values have wide ranges (src/site.stet), and a refusal names the range.
- Several choices of working groups may keep rule 5, and then any of them may be made. Besides single
  starts, the planner tries resting the groups that feel another's load more than their own, so that a
  cool edge that closely rings a warm core doesn't hold it back.
- With `--store-first`, a month that stores heat gives the named group all that it can safely take, in
  whole kilowatt-hours and inside the margin. The others share the rest in proportion to their largest
  loads beside that one. If it can take nothing, it rests. Months that draw heat don't favor it.
- If that would break rule 5, the named group gives way. It gets the most that still lets the field meet
  the request, or take as much as it would without the option if that's less. That may be nothing. The
  field's total is judged give or take a kilowatt-hour for each group, as in rule 5.
