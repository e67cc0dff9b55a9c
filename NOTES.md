# Notes

## Rules that must always hold
1. I'm paid whole yen, never less than zero, and never more than the ordinary fare of any ride or of
   my trip, even when it crosses itself.
2. I'm paid nothing for a ride that my passes cover all the way, and its ordinary fare to the yen for
   one that they don't cover at all. The same goes for a whole trip, even when it crosses itself.
3. Every stretch that no pass covers is priced, by its operator and distance. Rounding never lowers
   what I'm paid, and adds at most ¥9 to a ride. It stops at that ride's ordinary fare, even where
   another ride leaves room under the trip's fare.
4. A pass counts only for its holder, on its valid dates and along its own route, even if another
   line joins the same stations.
5. When a pass or a fare changes, we hear of exactly the claims whose amounts changed, once each, with
   their old and new amounts.
6. A change that's accepted stores or removes the one pass, table or claim that it names, and no other.
   A change that's refused changes nothing, and neither does a search or an audit.
7. Nothing is ever stored or priced under an empty name or id.
8. No ride passes a station twice, and no trip is refused just because two of its rides share a
   station.
9. Any route that I'm offered can be filed as it is, for exactly the statement shown.
10. No qualifying route that's left out ranks ahead of one that I'm offered, and I get as many as I
    asked for if that many qualify. A search is never cut short to save time.
11. An audit lists exactly the claims that have a cheaper qualifying route.

## Other rules
- Lines meet only at stations with exactly the same name. Names and ids are compared byte for byte.
- The two halves of a loop that has only two stations are different track.
- A leg on a line that isn't a loop may give its direction, and is refused if that's the wrong one.
- A trip that's refused for returning names the first station that a ride reaches for the second
  time. So A to C and back, by way of B, is refused for returning to B.
- A fare table needs an operator that runs a line, and at least one band. Its bands have to be in
  order of distance. A fare may be zero, or lower than that of a shorter distance.
- A pass may end anywhere, even where it began, and an employee's passes may overlap.
- An employee needs no registering, and one whom the register doesn't know has no passes. The ids of
  passes and claims only have to be unique for one employee.
- Distances are whole meters. A stop's position, a band's limit and a fare each fit in 32 bits, and
  a date's year is from 0 to 9999.
- A station that's only on avoided lines is still known, so a search for it gives an empty list.
- A line to avoid that doesn't exist is refused as `UnknownLine`, as a leg on it would be. The limits
  on legs and on routes share the reason `LimitOutOfRange`, and the message says which it was.
- If memory runs out while a refusal is put into words, Go still gets the refusal and its reason, with
  a stock message, and the register stays open.
- An open register keeps the memory of removed claims and passes to use again. Closing it frees all
  of its memory.
