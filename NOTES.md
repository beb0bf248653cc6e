# Notes

## Open questions about the spec
- **What do the export and the engine's files look like?** The spec gives no formats, so both are
  JSON of our own. The graph and the map back to real streets share one file, so that they can't
  come from different runs.
- **May a car turn around?** We assume so at any junction where no restriction forbids it, but not
  in the middle of a street, nor at a bend, where one two-way street just continues as another.
  Otherwise no two-way stretch could be collapsed without losing a legal route.
- **Which way does a car face at a pickup?** Either way that its street allows, both arriving and
  leaving. A car that sets off has no past, so a restriction binds it only if it goes on to drive
  that restriction's first street, or is on it already.
- **When is a pickup stranded?** We say that it is when a car can't get to it from the main
  network, or back from it. The main network is the part of the map that cars can drive around in
  which passes the most pickups, or in a tie has the most road, counting each street once. If that
  ties too, either may be chosen. If a car can never come back to where it was, there's no main
  network, and every pickup is stranded.
- **What does a mandatory turn over several streets require?** As in OpenStreetMap, a car that
  drives the first street has to follow all the rest.
- **Who may take a mandatory U-turn at a bend?** We let every car that arrives by that street,
  provided that a car on the restriction's first street can follow it through that U-turn. If only
  the cars under the restriction could, a route that began just before the bend could be illegal.
- **Should a dispute that lies behind another be reported?** We report only those that a car can
  drive up to. If two turns of one mandatory restriction are banned, the second is reported once the
  first is mended.
- **Should a bend be collapsed if several copies of a junction lead into it?** We keep it as a
  point. Collapsing it would save a point and a link, but list the streets after it once per copy.

## Rules that must always hold
1. The engine never sends a driver through a banned turn, past a mandatory one, through a barrier,
   or the wrong way down a one-way street.
2. Every legal route between two pickups is in the graph, with the same length in meters.
3. Every link leads back to the real streets that it covers, in order, and is as long as they are.
   It begins and ends where its points say.
4. A turn that restrictions disagree about stays closed, and they're reported together.
5. A junction is copied only where the way that a car came changes where it may go.
6. Every stranded pickup is listed, and a car can drive between any two that aren't.
7. An export with a mistake in it, or a run that's cut short, never replaces a good graph.

## Other rules
- A contradiction is a mandatory turn that's closed by a ban, another mandatory turn, a barrier or a
  one-way street. There's one report for each street and direction that cars arrive by.
- No other turn opens in place of a disputed one, so a car that arrives that way can't go on.
- A dispute with a ban over several streets closes the turn only to cars that the ban applies to.
- A restriction that begins the wrong way down a one-way street has no effect and isn't reported.
  Any other counts, even on road that's left out of the graph.
- A restriction can't name a two-way street that starts and ends at the same junction, since that
  doesn't say which way around is meant. The street has to be split.
- These are mistakes in the export too: an unknown field, a blank name, an id or a barrier that's
  listed twice, a name that refers to nothing, a restriction whose streets don't meet, a pickup
  beyond its street's end, and meters outside 0 to 4,294,967,295. A mistake in the JSON's shape is
  reported alone, and all the others together.
- Road that no car can get to is left out of the graph. A car can come from a pickup, from a circuit,
  or from a junction that no street leads into.
- A junction is collapsed if it has one way in and one way out, unless cars turn around there.
- Stranded pickups stay in the graph, with whatever routes they have.
- Pickups at the same place share their points.
- `--out` can't name the export, even one that's piped in, or a file with exactly the same bytes.
- A run that's killed as it saves may leave a hidden file beside `--out`. The next save removes it.
