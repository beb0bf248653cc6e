# Notes

## Open questions about the spec
- Should an `--out` file that can't be read always exit with 2? It exits with 3 if it happens to be
  the export's size, since it's then read earlier, to compare the two. It's kept either way.

## Rules that must always hold
1. No route goes through a banned turn or a barrier, past a mandatory turn, the wrong way down a
   one-way street or along any part of a closed one. Nor does it turn around where the export doesn't
   allow it, not even by way of a pickup.
2. Every legal route between two pickups is in the graph, with the same length in meters.
3. Every link leads back to the real streets that it covers, in order, and is as long as they are.
   It begins and ends where its points say.
4. A turn that restrictions disagree about stays closed, and they're reported together.
5. A junction is copied only where the way that a car came changes where it may go.
6. Every pickup that's on a closed street, or cut off from the main network, is listed as stranded,
   and no other is. A car can drive between any two that aren't.
7. On a two-way street, every route to or from a pickup with a side has the car at that pickup's curb.
8. An export with a mistake in it, or a run that's cut short, never replaces a good graph.
9. `--out` never replaces an export, whether or not it's the one being converted.

## Other rules

### Turning around
- A bend is a junction where one two-way street just continues as another. It has no third street,
  even a closed one.
- A dead end is a junction whose only way out is back along the street that the car came by. Streets,
  their one-way signs and their closures decide that, and never restrictions. Another lap of a loop
  street counts as a way out.
- A mandatory U-turn is open to every car that arrives by that street, provided that a car on the
  restriction's first street can follow it through that U-turn.

### Pickups
- A pickup's `side` binds even at its street's very ends. A pickup with none is served in every
  direction that its street allows.
- Pickups at one spot, meaning the same street and meters, share their points exactly when the same
  directions serve them. They're 0 m apart if any direction serves both. Otherwise it takes a real
  drive.
- A pickup on a closed street, even at its very end, has the two points that it would have if the
  street were open, shared in the same way. Its reason for being stranded is `no_way_in_or_out`.
- A car that sets off from a pickup on a restriction's first street is bound by that restriction.
- A pickup is cut off if a car can't get to its curb from the main network, or back from there. It
  stays in the graph, with whatever routes it has.
- The main network needn't pass any pickup. In a tie on road, a network passes a pickup only in a
  direction that serves it, and if the pickups tie too, either may be chosen. If a car can never come
  back to where it was, there's no main network, and every pickup is stranded.

### Restrictions
- A contradiction is a mandatory turn that's closed by a ban, another mandatory turn, a barrier or a
  one-way street. A closed street or a turnaround is never a side in one, and a closure doesn't hide
  one that the turn has anyway. There's one report for each street and direction that cars arrive by.
- No other turn opens in place of a mandatory one that's disputed or leads into a closed street, so a
  car that arrives that way can't go on, or turn around.
- A dispute with a ban over several streets closes the turn only to cars that the ban applies to.
- Only the disputes that a car can drive up to are reported. If two turns of one mandatory
  restriction are banned, the second is reported once the first is mended.
- A restriction that begins on a closed street has no effect. One on open road counts, even if that
  road is left out of the graph.
- Standard error has the warnings first, then the contradictions, and then the count of stranded
  pickups. It has them only once the graph is written.

### The graph
- Road that no car can get to is left out of the graph. A car can come from a pickup, from a circuit,
  or from a junction that no open street leads into. A junction whose streets are all closed has no
  point.
- A bend that several copies of a junction lead into stays a point.

### Mistakes
- These are mistakes in the export, on closed streets as on open ones:
  - an unknown field, a blank name, or meters outside 0 to 4,294,967,295
  - an id, a barrier, a turnaround or a closed street that's listed twice
  - a name that refers to nothing, or a pickup beyond its street's end
  - a restriction whose streets don't meet, or that names a two-way street which starts and ends at
    the same junction, since that doesn't say which way around is meant
  - any `side` without `drive_on`, even on a one-way street, which is reported once
- A mistake in the JSON's shape is reported alone, and all the others together. An unknown value for
  `side`, `drive_on` or `u_turns`, including null, is a mistake in the shape. So are meters that
  aren't a whole number, or that don't fit in 64 bits.
- Every blank name and all meters that are out of range get a line, with the record's position, from
  0, and its id if it has one. They're reported as nothing else. Of a record's other mistakes only the
  first is reported, and being listed twice comes first.
- A street with a mistake still exists and names its junctions, but nothing is checked against its
  ends or length. That goes for every street with a repeated id, even the first. The rest of a
  restriction that names it, or that has a blank name, is still checked.

### Saving
- `--out` is looked at only after the export has passed its checks. Its folder has to exist.
- `--out` keeps a file that it can't read, that holds only white space, or that begins with a
  byte-order mark, and exits with 2, apart from the open question above.
- `--out` writes to a device, a pipe or a standard stream whatever that holds, unless it's where the
  export came from, or a file with exactly the same bytes.
- A run that's killed as it saves may leave a hidden file beside `--out`. The next save removes it.
