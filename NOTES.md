# Notes

## Rules that always hold
1. No heat goes missing. Each month, the groups' loads and the unmet demand add up to my request,
   exactly, in whole kilowatt-hours.
2. No borehole ever leaves its temperature limits, at the end of a load's month or of any later one in
   the study, whether its group works or rests.
3. What I ask for later never changes an earlier load or temperature, and nor does a later month's
   network temperature.
4. The temperatures, a group's fluid among them, are those that I'd get by adding up every hole's effect
   on every other, month by month, within the tolerance.
5. I'm only told that demand is unmet when the field can't safely take it. In a month with a network
   temperature, that's when the working groups couldn't take more, alone or with one more group
   started. Both are give or take the margin below and a kilowatt-hour for each group.
6. No group works against my request, by storing heat in a month when I draw it or the reverse.
7. No group ever draws heat colder, or stores it hotter, than that month's network temperature allows.
8. With `--store-first`, a request to store heat that the named group can safely take alone goes to it
   alone. Compared with the same ground without the option, no more of a month's request is unmet, the
   named group gets no less, and the others share the rest in the same proportions, give or take
   rounding, so one that would rest still rests.

## Other rules
- Each month delivers all that it safely can, supposing that the field rests from then on. So stored heat
  has to be safe even if no winter draws it out, and a longer study can hold back heat that a shorter one
  accepts.
- Peaks within a month aren't modeled, so the limits that an engineer gives have to leave room for them.
- Plans stay a margin inside each limit and each network temperature: 0.00001 degrees, and 0.0000001 more
  for each month that's left in the study. If rounding ever defeats that margin, the groups' largest loads
  for the month are halved until they fit. If that leaves demand unmet, the warning names the first such
  month.
- With a network temperature, a group whose largest load is under a kilowatt-hour rests, and any choice of
  working groups that keeps rule 5 may be made. The planner also tries resting the groups that feel
  another's load more than their own, so that a cool edge that closely rings a warm core doesn't hold it
  back.
- Plans repeat between versions as nearly as rounding allows. A load can round the other way, and where
  holes sit at their limits, one kilowatt-hour can grow into thousands in later months. Where several
  splits are equally good, versions may choose different ones.
- Every month lasts 730.5 hours, a twelfth of a year, and its name is only a label. A report's years are
  counted from the first month of the loads, and include the years of rest.
- Groups are reported in the order in which the holes file first names them.
- In the report by month, loads and unmet demand have the request's sign.
- A temperature that's within rounding of 0 may be printed as either `0.000` or `-0.000`.
- Holes may touch, but can't overlap or share a name. Names are compared exactly, so `Core` and `core`
  are two groups.
- A hole's limits have to be at least 0.005 degrees below and above the soil's temperature.
- An unknown setting or column is refused, and so are loads that run past the site's `years`.
- A load has at most 15 digits, `years` and `rest_years` are at most 1,000 each, and a study has to end
  by the year 9999. Physical values have wide ranges (src/site.stet), and a refusal names the range.
