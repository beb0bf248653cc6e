# Notes

## Open questions about the spec
None.

## Rules that must always hold
1. The engine never sends a driver through a banned turn, past a mandatory one, through a barrier,
   or the wrong way down a one-way street.
2. Every legal route between two pickups is in the graph, with the same length in meters.
3. Every link leads back to the real streets that it covers, in order, and is as long as they are.
   It begins and ends where its points say.
4. A turn that restrictions disagree about stays closed, and they're reported together.
5. A junction is copied only where the way that a car came changes where it may go.
6. Every pickup that's cut off from the main network is listed as stranded, and no other is. A car
   can drive between any two that aren't.
7. An export with a mistake in it, or a run that's cut short, never replaces a good graph.
8. On a two-way street, every route to or from a pickup with a side has the car at that pickup's curb.
9. No route turns around where the export doesn't allow it, not even by way of a pickup.
10. No route uses any part of a closed street.
11. Every pickup on a closed street, or cut off from the main network by one, is listed as stranded.
12. `--out` never replaces an export, whether or not it's the one being converted.

## Other rules

### Turning around
- Turning around means leaving a junction back along the street that the car came by. A car never
  turns around in the middle of a street.
- Under `"u_turns": "junctions"`, the default, a car may turn around at any junction but a bend,
  where one two-way street just continues as another. A junction with a closed street is never a
  bend.
- Under either setting, it may at a dead end, where that's the only way out of the junction. Only
  streets, their one-way signs and their closures decide that, never restrictions.
- Under either, it also may at a turnaround or a barrier, even at a bend, and where a mandatory
  restriction makes cars do so.
- A mandatory U-turn is open to every car that arrives by that street, provided that a car on the
  restriction's first street can follow it through that U-turn.
- None of these overrides a restriction or a one-way street. A mandatory turn that leads away from a
  turnaround is no contradiction.

### Pickups
- On a two-way street, a car arrives at and leaves a pickup that has a `side` only in the direction
  that puts it on the driving side: forward if `side` equals `drive_on`, and otherwise backward. That
  holds at the street's very ends too.
- Any other pickup is served in every direction that its street allows. On a one-way street, `side`
  changes nothing in the output.
- Pickups at one spot, meaning the same street and meters, share their points exactly when the same
  directions serve them. They're 0 m apart if any direction serves both. Otherwise it takes a real
  drive.
- A pickup on a closed street, even at its very end, has the two points that it would have if the
  street were open, shared in the same way. No link touches them, so it has no route even to a pickup
  at the same spot, and it's stranded with `no_way_in_or_out`.
- A car that sets off has no past, so a restriction binds it only if it goes on to drive that
  restriction's first street, or is on it already.
- A pickup is stranded if a car can't get to its curb from the main network, or back from there.
  Stranded pickups stay in the graph, with whatever routes they have.
- The main network needn't pass any pickup. In a tie on road, a network passes a pickup only in a
  direction that serves it, and if the pickups tie too, either may be chosen. If a car can never come
  back to where it was, there's no main network, and every pickup is stranded.

### Restrictions
- As in OpenStreetMap, a car that drives the first street of a mandatory turn has to follow all the
  rest.
- A contradiction is a mandatory turn that's closed by a ban, another mandatory turn, a barrier or a
  one-way street. There's one report for each street and direction that cars arrive by.
- No other turn opens in place of a disputed one, so a car that arrives that way can't go on.
- A dispute with a ban over several streets closes the turn only to cars that the ban applies to.
- A mandatory turn into a closed street still binds, so a car that arrives that way can't go on, or
  turn around. The closure is no contradiction, and doesn't hide one that the turn has anyway.
- A restriction that begins on a closed street, or the wrong way down a one-way street, has no effect.
  Any other counts, even on road that's left out of the graph.
- Standard error has the warnings about single restrictions first, then the contradictions, and then
  the count of stranded pickups. It has them only once the graph is written.
- A restriction can't name a two-way street that starts and ends at the same junction, since that
  doesn't say which way around is meant. The street has to be split.
- Only the disputes that a car can drive up to are reported. If two turns of one mandatory
  restriction are banned, the second is reported once the first is mended.

### The graph
- The graph and the map back to real streets share one file, so that they can't come from different
  runs.
- Road that no car can get to is left out of the graph. A car can come from a pickup, from a circuit,
  or from a junction that no open street leads into. A junction whose streets are all closed has no
  point.
- A junction is collapsed if it has one way in and one way out, unless cars turn around there.
- A bend that several copies of a junction lead into stays a point.

### Mistakes and saving
- These are mistakes in the export: an unknown field, a blank name, an id, a barrier, a turnaround or
  a closed street that's listed twice, a name that refers to nothing, a restriction whose streets
  don't meet, a pickup beyond its street's end, and meters outside 0 to 4,294,967,295. Closing a
  street excuses none of them.
- So is any `side` in an export without `drive_on`, even on a one-way street. It's reported once.
- A mistake in the JSON's shape is reported alone, and all the others together. An unknown value for
  `side`, `drive_on` or `u_turns`, including null, is a mistake in the shape. So are meters that
  aren't a whole number, or that don't fit in 64 bits.
- Every blank name and all meters that are out of range get a line, with the record's position, from
  0, and its id if it has one. They're reported as nothing else. Of a record's other mistakes only the
  first is reported, and being listed twice comes first.
- A street with a mistake still exists and names its junctions, but nothing is checked against its
  ends or length. That goes for every street with a repeated id, even the first. The rest of a
  restriction that names it, or that has a blank name, is still checked.
- `--out` keeps a file that it can't read, that holds only white space, or that begins with a
  byte-order mark, and exits with 2. It looks at the file once, after the export has passed its checks.
- `--out` writes to a device, a pipe or a standard stream whatever that holds, unless it's where the
  export came from, or a file with exactly the same bytes.
- A run that's killed as it saves may leave a hidden file beside `--out`. The next save removes it.
