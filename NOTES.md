# Notes

## Open questions
The spec is a brief, so these were decided here. Each is worth a look from the owner.

- **Which temperature do the limits apply to?** Here, both the borehole's wall and the fluid in it,
  averaged over its length, at the end of each month. A month's load is steady, so peaks of a few
  hours aren't modeled, and the limits that an engineer gives have to leave room for them.
- **For how long do the limits hold?** Heat can reach a neighbor years after it was stored. Here they
  hold for the site's `years`, and then for `rest_years` with no load. A longer study can therefore
  hold back heat that a shorter one accepts.
- **May a plan look at later requests?** Here it may not, since later loads would then change earlier
  temperatures. So each month delivers all that it safely can, which may not be the most over the
  years, and stored heat has to be safe even if no winter ever draws it out.
- **How close is "within tolerance"?** Here, a millionth of a degree for each 100 degrees between
  a site's limits.

## Rules that always hold
1. No heat goes missing. Each month, the groups' loads and the unmet demand add up to my request,
   exactly, in whole kilowatt-hours.
2. No borehole ever leaves its temperature limits, in the month of a load or in any later one.
3. What I ask for later never changes an earlier load or temperature.
4. The temperatures are those that I'd get by adding up every hole's effect on every other, month by
   month, within the tolerance.
5. I'm only told that demand is unmet when the field can't safely take it, give or take a
   kilowatt-hour for each group.
6. No group works against my request, by storing heat in a month when I draw it or the reverse.
