# Notes

## Open questions
There are none.

## Rules that must always hold
1. I'm paid whole yen, never less than zero and never more than the trip's ordinary fare, even when
   my trip crosses itself.
2. I'm paid nothing for a trip that my passes cover all the way, even when it crosses itself.
3. A pass counts only for its holder, on its valid dates and along its own route, even if another
   line joins the same stations.
4. Every stretch that no pass covers is priced, by its operator and distance. If no pass covers any
   of my trip, I get the whole ordinary fare.
5. When a pass or a fare changes, we hear of exactly the claims whose amounts changed, once each, with
   their old and new amounts.
6. A change that's refused changes nothing.
7. A change that's accepted stores or removes the one pass, table or claim that it names, and no other.
8. Nothing is ever stored or priced under an empty name or id.
9. No ride passes a station twice, and no trip is refused just because two of its rides share a
   station.
10. Any route that I'm offered can be filed as it is, for exactly the statement shown.
11. No qualifying route that's left out ranks ahead of one that I'm offered, and I get as many as I
    asked for if that many qualify.
12. An audit lists exactly the claims that have a cheaper qualifying route.
13. Neither a search nor an audit changes anything.
14. Rounding never lowers what I'm paid, and adds at most ¥9 to a ride.
15. A ride that my passes cover all the way, or not at all, is never rounded. It's paid nothing, or
    its ordinary fare to the yen.
16. Rounding stops at each ride's ordinary fare, so ¥201 of a ¥208 ride is paid ¥208. That's so even
    where another ride leaves room under the trip's fare.
17. A search is never cut short to save time.

## Other rules
- A ride that passes cover in part is rounded up to a multiple of ¥10, once for the whole ride. That's
  its amount everywhere, and the fares on its statement stay as the table has them.
- Each uncovered stretch is priced by itself, so a second pass may raise a claim, within that limit.
- A claim whose amount stays the same isn't reported, even if its stretches change.
- A trip whose operator has no fare for its date or its distance is refused. A fully covered trip
  still needs a fare, since its pass may later be removed.
- Lines meet only at stations with exactly the same name. Names and ids are compared byte for byte.
- A leg on a line that isn't a loop may give its direction, and is refused if that's the wrong one.
- A trip that's refused for returning names the first station that a ride reaches for the second
  time. So A to C and back, by way of B, is refused for returning to B.
- A fare table needs at least one band, and its bands have to be in order of distance. A fare may be
  zero, or lower than that of a shorter distance.
- A pass may end anywhere, even where it began, and an employee's passes may overlap.
- A fare table is refused if its operator runs no line.
- A fare change is refused if it would leave a filed claim without a fare.
- Filing, replacing or removing a claim changes no other claim, and reports no changes.
- An employee needs no registering, and one whom the register doesn't know has no passes. The ids of
  passes and claims only have to be unique for one employee.
- Distances are whole meters. A stop's position, a band's limit and a fare each fit in 32 bits, and
  a date's year is from 0 to 9999.
- If memory runs out while a refusal is put into words, Go still gets the refusal and its reason, with
  a stock message, and the register stays open.
- An open register keeps the memory of removed claims and passes to use again. Closing it frees all
  of its memory, and so does a change that returns `ErrStopped`.
- The two halves of a loop that has only two stations are different track.
- The network is fixed for the life of a register.
- A search takes well under a second in a city with up to five lines at an average interchange, and
  where up to five lines run side by side for 50 stations. For 100 stations it takes under a second.
  These kinds are slower:
  - Lines side by side, where a longer ride costs less than the one that's wanted: 7 s for five lines
    of 50 stations, and 2 minutes for 100.
  - Lines side by side, where a pass covers part of a ride that's too long to have a fare: 3 s for
    five lines of 50 stations, and 30 s for 100.
  - Lines of several operators side by side for well over 100 stations: 6 s for 400.
  - A denser city whose fares fall with distance: up to 23 s with ten lines at an interchange.
- Bands that no ride reaches hardly slow a search or an audit, unless one is cheaper than an earlier
  band. Old passes hardly slow them either, or a fare revision.
- A station that's only on avoided lines is still known, so a search for it gives an empty list.
- A line to avoid that doesn't exist is refused as `UnknownLine`, as a leg on it would be. The limits
  on legs and on routes share the reason `LimitOutOfRange`, and the message says which it was.
- An audit's limit on legs and its lines to avoid only apply to the routes that it offers. A claim
  that has more legs, or that uses such a line, is audited like any other.
