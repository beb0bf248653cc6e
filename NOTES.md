# Notes

## Open questions about the spec
- **What do the export and the engine's files look like?** The spec gives no formats, so both are
  JSON of our own. The graph and the map back to real streets share one file, so that they can't
  come from different runs.
- **May a car turn around?** We assume so at any junction where no restriction forbids it, but not
  in the middle of a street, nor at a bend, where one two-way street just continues as another.
  Otherwise no two-way stretch could be collapsed without losing a legal route.
- **When is a pickup stranded?** We say that it is when a car can't get to it from the main
  network, or back from it. The main network is the part of the map that cars can drive around in
  which passes the most pickups.
- **What does a mandatory turn over several streets require?** As in OpenStreetMap, a car that
  drives the first street has to follow all the rest.

## Rules that must always hold
1. The engine never sends a driver through a banned turn, past a mandatory one, through a barrier,
   or the wrong way down a one-way street.
2. Every legal route between two pickups is in the graph, with the same length in meters.
3. Every link leads back to the real streets that it covers, in order, and is as long as they are.
4. A turn that restrictions disagree about stays closed, and they're reported together.
5. A junction is copied only where the way that a car came changes where it may go.
6. Every stranded pickup is listed, and a car can get from any other pickup to any other.
7. An export with a mistake in it, or a run that's cut short, never replaces a good graph.
