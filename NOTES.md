# Notes

## Open questions
The spec is a brief, so these were decided here. Each is worth a look from the owner.

- **May a hole be refused for being wider than heat spreads in a month?** Here it is, which allows a
  radius of 1.7 m in rock and about 0.4 m in peat. A line source doesn't describe a wider hole, and the
  tables can't keep rules 2 and 4 for one. Accepting them would take another model.
- **Which temperature do the limits apply to?** Here, both the borehole's wall and the fluid in it,
  averaged over its length, at the end of each month. A month's load is steady, so peaks of a few
  hours aren't modeled, and the limits that an engineer gives have to leave room for them. A
  neighbor's heat can also peak between two months' ends: a hole with 1 degree of room, 3 m from one
  that's loaded for a month, goes 0.14 degrees over. Checking within months would hold back more heat.
- **For how long do the limits hold?** Heat can reach a neighbor years after it was stored. Here they
  hold for the site's `years`, and then for `rest_years` with no load. A longer study can therefore
  hold back heat that a shorter one accepts, and nothing is promised after the study. With the default
  10 years of rest, a well 100 m from the example's field that's limited to 9.2 °C reaches 9.22 °C in
  year 53. A longer default would protect it, and take more time.
- **May a plan look at later requests?** Here it may not, since later loads would then change earlier
  temperatures. So each month delivers all that it safely can, which may not be the most over the
  years, and stored heat has to be safe even if no winter ever draws it out.
- **How close is "within tolerance"?** Here, a millionth of a degree, for a field whose
  temperatures swing by up to about 100 degrees. The error grows with the swing.
- **Does a plan have to repeat to the kilowatt-hour from one version to the next?** Here it's as near
  as rounding allows. The tuned planner's temperatures are within about 1e-11 degrees of the first
  version's, and nearly every plan is the same to the byte. But a load can round the other way, and
  where holes sit at their limits for decades, one kilowatt-hour can grow into thousands in later
  months. Where several splits are equally good, versions may choose different ones. Either plan
  keeps every rule below.

## Rules that always hold
1. No heat goes missing. Each month, the groups' loads and the unmet demand add up to my request,
   exactly, in whole kilowatt-hours.
2. No borehole ever leaves its temperature limits, at the end of a load's month or of any later one in
   the study.
3. What I ask for later never changes an earlier load or temperature.
4. The temperatures are those that I'd get by adding up every hole's effect on every other, month by
   month, within the tolerance.
5. I'm only told that demand is unmet when the field can't safely take it, give or take the margin
   below and a kilowatt-hour for each group.
6. No group works against my request, by storing heat in a month when I draw it or the reverse.

## Other rules
- Every month lasts 730.5 hours, a twelfth of a year. Its name is only a label.
- A report's years are counted from the first month of the loads, and include the years of rest.
- Plans stay a margin inside each limit: 0.00001 degrees, and 0.0000001 more for each month that's left
  in the study. If rounding ever defeats that margin, the month's capacities are halved until they fit.
  If that leaves demand unmet, a warning on standard error names the first such month, and the exit code
  is still 0.
- A hole's limits have to be at least 0.005 degrees below and above the soil's temperature.
- Holes may touch, but can't overlap or share a name. Names are compared exactly, so `Core` and `core`
  are two groups.
- Groups are reported in the order in which the holes file first names them.
- In the report by month, loads and unmet demand have the request's sign.
- A temperature that's within rounding of 0 may be printed as either `0.000` or `-0.000`.
- An unknown setting or column is refused, and so are loads that run past the site's `years`.
- A load has at most 15 digits, `years` and `rest_years` are at most 1,000 each, and a study has to end
  by the year 9999. Physical values have wide ranges (src/site.stet), and a refusal names the range.
