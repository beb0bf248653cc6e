# plain-roads

Converts a street map with banned turns, mandatory turns, barriers and bans that span several
streets into a graph of points and one-way links, for a route engine that knows nothing else. It
copies a junction only where the approach matters, collapses uneventful stretches and attaches the
pickup points, each at its own curb.

    stet build -o tmp/plain-roads
    tmp/plain-roads examples/divided_road.json --out tmp/graph.json

With no export named it reads standard input, and without `--out` it prints the graph. In the
example, the U-turn through the gap is banned, so the drive from the hotel to the station is 285 m,
turning around at a gate, and not 125 m. The depot is stranded behind that gate.

These figures are for a grid city of 2 million streets, 250,000 restrictions and 200,000 pickups.
The graph is larger under `"listed"`, where a junction needs a copy for each two-way street into it.

| `u_turns` | Time | Memory | Points | Links | File |
|-|-|-|-|-|-|
| `"junctions"` | 8 s | 1.4 GB | 1.7 million | 3.4 million | 0.65 GB |
| `"listed"` | 13 s | 2.1 GB | 4.2 million | 7.6 million | 1.3 GB |
| `"listed"`, with sides for most pickups, and turnarounds at 5% of the junctions | 12 s | 2.0 GB | 3.9 million | 7.1 million | 1.2 GB |

A restriction that goes around one loop again and again costs memory by the square of its length,
about 1 GB for 8,000 laps. Under `"listed"`, a junction's links grow by the square of its streets, to
4 million for a junction of 2,000.

| Exit code | Meaning |
|-|-|
| 0 | The graph was written. Standard error has any contradictions, and a count of stranded pickups |
| 1 | The export has mistakes, which standard error lists. Nothing was written |
| 2 | The command line is wrong, or the export can't be read |
| 3 | The graph couldn't be written |
| 141 | The graph was being printed to a pipe, whose reader stopped early |

## The export

One JSON object with these fields, of which only `streets` is required. Ids and junction names are
strings, and meters are whole numbers. See [the example](examples/divided_road.json).

| List | Each item |
|-|-|
| `streets` | `id`, `from`, `to`, `meters`, and optionally `one_way`. A street runs from one junction to the next, and streets meet where they name the same junction |
| `barriers` | The name of a junction that no car can pass through. A car can turn around there |
| `turnarounds` | The name of a junction where a car may turn around, unless a restriction or a one-way street forbids it |
| `closed_streets` | The id of a street that no car may drive any part of. Restrictions and pickups may go on naming it. Its pickups are stranded, and **a mandatory turn into it still binds**, so cars go around by another approach |
| `restrictions` | `id`, `kind`, two or more `streets` in driving order, and `at`, the junction between the first two. A `"ban"` forbids driving all of them in a row. `"mandatory"` makes a car that drives the first follow the rest. For a U-turn, name the same street twice |
| `pickups` | `id`, `street`, `meters` from that street's `from`, and optionally `side`: `"left"` or `"right"`, looking from `from` toward `to` |

| Setting | Values |
|-|-|
| `drive_on` | `"left"` or `"right"`, and needed if any pickup has a `side`. On a two-way street, a car arrives at and leaves such a pickup only with it on the driving side. A one-way street serves both curbs |
| `u_turns` | `"junctions"`, the default, lets a car turn around at any junction but a bend. `"listed"` lets it only at a dead end. Under both, it also may at a turnaround or a barrier, and where a mandatory restriction makes cars do so. Closing a street can make a dead end, under both, and never makes a bend |

## The graph

One JSON object with these lists, a record to a line.

| List | Each item |
|-|-|
| `points` | `id`, from 0 up, and where it really is: a `junction`, or a `street` and `meters` |
| `links` | `id`, `from`, `to` and `meters`, which are all that the engine needs. `streets` is the map back: each `street` that the link covers, in order, with its `direction`, `from_meters` and `to_meters` |
| `pickups` | `id` and two points. **Route from one pickup's `depart` to another's `arrive`** |
| `stranded` | `pickup` and `reason`: `no_way_in`, `no_way_out` or `no_way_in_or_out` |
| `contradictions` | The junction (`at`), the street that cars come `from`, the disputed streets that stay `closed`, all the `restrictions` involved, and whether a `barrier` or a `one_way` street is too |

Links of 0 meters join a pickup's points to its street. Two points may have several links between
them, and a link may lead back to its own point.

## What's proved and what's tested

The proofs start from the export once its names have been looked up, with its closed streets marked,
each pickup's side as the way that a car has to face, and its restrictions, barriers and forbidden
U-turns as one list of rules. They end at the graph that's handed to the JSON writer.
[src/routes.stet](src/routes.stet) has their terms, and the files named `*_proof.stet` their steps.

Proved, for every map and for routes of any length, through copying, merging, attaching pickups and
collapsing:
- Every route in the graph is legal. It never goes the wrong way down a one-way street, drives all
  of a ban, or leaves a mandatory turn or a barrier by another way. So a disputed turn stays closed.
- No link covers any part of a closed street, and no route that covers any road begins or ends at a
  pickup on one.
- Every route to or from a pickup has the car facing the way that its curb needs.
- Every legal route between two pickups is in the graph, from one's `depart` to the other's `arrive`.
- A route's links list just the road that it drives, in order, and add up to its length in meters.
  The claim doesn't count the laps of a loop street of 0 meters, which is only tested.
- Every link begins and ends where its points say, and a pickup's points are at its place.
- The command changes no file unless its check of the export has passed.

Also proved, of the step that makes the rules: each U-turn that the export doesn't allow is banned,
unless a mandatory restriction names it. So no route takes such a U-turn, even by way of a pickup.
The step adds no other rule, except at barriers. It bans no U-turn at a dead end that a closed street
leaves, or under `"junctions"` at any junction with a closed street. Whether a U-turn that a
mandatory restriction names should open is only tested.

The claims about the graph are about runs that finish. These are checked on every run instead, and
a failure would stop the command before it wrote anything: that each pickup lies on its street, that
no dropped copy of a junction is still needed, and that every index is in range.

Only tested:
- **Reading the export, making the other rules from it and writing the JSON.** That includes which
  streets are marked as closed, which way a car faces for a `side`, and which pickups share their
  points. On random maps of up to 20 streets, with restrictions of up to 12, the written graph is
  compared with a slow model that reads only the export. Each map is tried with and without sides,
  turnarounds and `u_turns`, and with and without closed streets. That covers routes of any length,
  with their streets and meters and where each point is. On maps of up to 7 streets, the routes of
  up to 5 are also listed and compared one by one.
- **Contradictions.** On the same maps, every field of every report is the model's.
- **Stranded pickups.** The list and its reasons are the model's, for one of the best networks if
  several tie. On the small maps, the other pickups can all reach each other. A pickup on a closed
  street is always listed, and has no link, even of 0 meters.
- **The graph's size.** No two copies of a junction are alike, and just the road that no car can get
  to is left out. A junction with one link in and one out is left only on a ring or to turn around.
- **A large map.** On a city of 89,000 streets, the built program's shortest distances from three
  pickups to all the others match a separate search of the export, and again with sides under
  `"listed"`, and with one street in fifty closed.
- **Saving.** After a simulated kill, power cut or disk failure, `--out` holds the old graph or the
  new one. It never replaces the export, whether that's named, redirected or piped in.
