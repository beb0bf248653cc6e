# plain-roads

plain-roads is a command that prepares a street map for a route engine which understands only points
and one-way links. It reads an *export*, which is a JSON file of streets, turn restrictions, barriers
and pickup points. It writes a *graph*, in which every route is legal, and every legal route between
two pickups keeps its length.

To do that, it copies a junction wherever the way that a car came changes where it may go, and joins
stretches that offer no choice into single links. It also reports restrictions that contradict each
other, and pickups that are *stranded*, because cars can't get to them or away from them.

The conversion is proved to keep every route legal, and to lose none between pickups. Reading the
export, writing the JSON and the reports are only tested.
[The last section](#whats-proved-and-whats-tested) says just what that covers.

## Converting an export

[The example](examples/divided_road.json) is a divided road with a gap in it, where a U-turn is
banned. A hotel is on one side, a station is on the other, and a depot is behind a gate on a side
street. Build the command and convert the example, from this folder:

    stet build -o tmp/plain-roads
    tmp/plain-roads examples/divided_road.json --out tmp/graph.json

The second command saves the graph, and prints this line about the depot on standard error:

    plain-roads: 1 pickup of 3 left stranded

The graph, in tmp/graph.json, ends with these lines:

      "pickups": [
        {"id":"hotel","depart":5,"arrive":6},
        {"id":"station","depart":7,"arrive":8},
        {"id":"depot","depart":9,"arrive":10}
      ],
      "stranded": [
        {"pickup":"depot","reason":"no_way_in_or_out"}
      ],
      "contradictions": []
    }

To drive from the hotel to the station, a route engine finds the shortest path through the graph's
`links` from the hotel's `depart`, which is point 5, to the station's `arrive`, which is point 8. It
needs to know nothing about restrictions. The path has these links:

| `id` | `from` | `to` | `meters` | What the car does |
|-|-|-|-|-|
| 2 | 5 | 11 | 0 | It leaves the hotel. |
| 1 | 11 | 2 | 50 | It drives along `north-1` to the gap. |
| 16 | 2 | 3 | 95 | It crosses the `gap`, and follows `elm` to the gate. |
| 17 | 3 | 0 | 80 | It turns around, and comes back along `elm`. |
| 12 | 0 | 12 | 60 | It drives along `south-2`. |
| 3 | 12 | 8 | 0 | It arrives at the station. |

They add up to 285 m. The banned U-turn would have taken 125 m, but the graph has no path for it.

With no export named, the command reads standard input, and without `--out` it prints the graph.

## The export

An export is one JSON object with these fields, of which only `streets` is required. Ids and junction
names are strings, and meters are whole numbers.

| List | Each item |
|-|-|
| `streets` | `id`, `from`, `to`, `meters`, and optionally `one_way`. A street runs from one junction to the next, and streets meet where they name the same junction |
| `barriers` | The name of a junction that no car can pass through. A car can turn around there |
| `turnarounds` | The name of a junction where a car may turn around, unless a restriction or a one-way street forbids it |
| `closed_streets` | The id of a street that no car may drive any part of. Restrictions and pickups may go on naming it. Its pickups are stranded, and **a mandatory turn into it still binds**, so cars go around by another approach |
| `restrictions` | `id`, `kind`, two or more `streets` in driving order, and `at`, the junction between the first two. A `"ban"` forbids driving all of them in a row. `"mandatory"` makes a car that drives the first follow the rest. For a U-turn, name the same street twice |
| `pickups` | `id`, `street`, `meters` from that street's `from`, and optionally `side`: `"left"` or `"right"`, looking from `from` toward `to` |

| Setting | Values |
|-|-|
| `drive_on` | `"left"` or `"right"`, and needed if any pickup has a `side`. On a two-way street, a car arrives at and leaves such a pickup only with it on the driving side. A one-way street serves both curbs |
| `u_turns` | `"junctions"`, the default, lets a car turn around at any junction but a bend. `"listed"` lets it only at a dead end. Under both, it also may at a turnaround or a barrier, and where a mandatory restriction makes cars do so. Closing a street can make a dead end, under both, and never makes a bend |

Two kinds of restriction each get a warning of one line, in the export's order. A warning changes
neither the graph nor the exit code.
- The first kind begins the wrong way down a one-way street, closed or not. It has no effect, and is
  probably written backward. One that goes the wrong way only later gets no such line.
- The second is mandatory, begins the right way on an open street, and names a closed one later. It
  still binds, so it can trap cars. The line names its first closed street. To lift the turn, take
  the restriction out of the export.

## The graph

The graph is one JSON object with these lists, and each record has a line to itself.

| List | Each item |
|-|-|
| `points` | `id`, from 0 up, and where it really is: a `junction`, or a `street` and `meters` |
| `links` | `id`, `from`, `to` and `meters`, which are all that the engine needs. `streets` is the map back: each `street` that the link covers, in order, with its `direction`, `from_meters` and `to_meters` |
| `pickups` | `id` and two points. **Route from one pickup's `depart` to another's `arrive`** |
| `stranded` | `pickup` and `reason`: `no_way_in`, `no_way_out` or `no_way_in_or_out` |
| `contradictions` | The junction (`at`), the street that cars come `from`, the disputed streets that stay `closed`, all the `restrictions` involved, and whether a `barrier` or a `one_way` street is too |

Links of 0 meters join a pickup's points to its street. Two points may have several links between
them, and a link may lead back to its own point.

A network is a part of the map that cars can drive around in, and a pickup is stranded if it's cut
off from the main one. That's the one with the most road, counting each street once, and in a tie the
one that passes the most pickups. So **if most of the road is cut off, it's the rest that's listed.**

## Saving and exit codes

`--out` replaces a file only if it's empty or begins as a graph does, with `{` and then `"points"`.
So it never replaces an export, unless another program puts one there during the run.
**The shell's `>` and `>>` aren't guarded**, and can spoil one.

| Exit code | Meaning |
|-|-|
| 0 | The graph was written. Standard error has any warnings and contradictions, and a count of stranded pickups |
| 1 | The export has mistakes, which standard error lists. Nothing was written |
| 2 | The command line is wrong, the export can't be read, or `--out` names a file that it may not replace |
| 3 | The graph couldn't be written |
| 141 | The graph was being printed to a pipe, whose reader stopped early |

## Limits

These figures are for a grid city of 2 million streets, 250,000 restrictions and 200,000 pickups.
The graph is larger under `"listed"`, where a junction needs a copy for each two-way street into it.

| `u_turns` | Time | Memory | Points | Links | File |
|-|-|-|-|-|-|
| `"junctions"` | 8 s | 1.4 GB | 1.7 million | 3.4 million | 0.65 GB |
| `"listed"` | 13 s | 2.1 GB | 4.2 million | 7.6 million | 1.3 GB |
| `"listed"`, with sides for most pickups, and turnarounds at 5% of the junctions | 12 s | 2.0 GB | 3.9 million | 7.1 million | 1.2 GB |

- A restriction that goes around one loop again and again costs memory by the square of its length,
  about 1 GB for 8,000 laps.
- Many long bans that overlap cost memory by the cube. A ban from each of a road's 1,000 streets to
  its end takes 2.7 GB.
- Under `"listed"`, a junction's links grow by the square of its streets, to 4 million for a junction
  of 2,000.
- An export that isn't UTF-8, or has half of a surrogate pair, is refused without saying where.

## What's proved and what's tested

The proofs cover the work between reading the export and writing the JSON. **Reading and writing are
only tested**, including that each restriction and barrier becomes the right rule. So each promise
below holds for the map and the rules as they were read.

These promises are proved for every map, and for routes of any length:
- Every route in the graph is legal. It never goes the wrong way down a one-way street, drives all
  of a ban, leaves a mandatory turn or passes a barrier. So a disputed turn stays closed.
- No route turns around in the middle of a street, or at a junction where the export doesn't allow
  it. The exception is a U-turn that a mandatory restriction names: when that opens is only tested.
- Neither `u_turns` setting bans a U-turn that it should allow. So a car may turn around at a dead end
  that a closed street leaves, unless a restriction forbids it, and a closure never makes a bend.
- No link covers any part of a closed street, and no route that covers any road begins or ends at a
  pickup on one.
- Every route to or from a pickup has the car facing the way that its curb needs. Working out that
  way from `side` and `drive_on` is only tested.
- Every legal route between two pickups is in the graph, from one's `depart` to the other's `arrive`.
- A route's links list just the road that it drives, in order, and add up to its length in meters.
  That they list each lap of a loop street of 0 meters is only tested.
- Every link begins and ends where its points say, and a pickup's points are at its place.
- The command changes no file unless its checks of the export and of `--out` have passed. That they
  find every mistake, and every file that has to be kept, is only tested.

**These promises are about one route at a time.** A route that passes a pickup stays bound by every
rule, but one that starts there has no past. So a route to a pickup and the next one from it may
together drive a ban, leave a mandatory turn, or turn around in the street.

It isn't proved that every run finishes. Each run checks that its pickups lie on their streets, that
it dropped no copy of a junction that's still needed, and that every index is in range, and stops if
a check fails.

The claims' terms are in [src/routes.stet](src/routes.stet), and the proofs' steps are in the files
named `*_proof.stet`.

The rest is only tested:
- **Reading the export, making its rules and writing the JSON.** That includes which streets are
  closed, and which pickups share their points. On random maps of up to 20 streets, with
  restrictions of up to 12, the written graph is compared with a slow model that reads only the
  export. Each map is tried with and without sides, turnarounds and `u_turns`, and with and without
  closed streets. That covers routes of any length, with their streets and meters and where each
  point is. On maps of up to 7 streets, the routes of up to 5 are also listed and compared one by one.
- **Contradictions and warnings.** On the same maps, every field of every report is the model's, and so
  are the warnings and their order.
- **Stranded pickups.** The list and its reasons are the model's, for one of the best networks if
  several tie. On the small maps, the pickups that aren't listed can all reach each other. A pickup
  on a closed street is always listed, and has no link, even of 0 meters.
- **The graph's size.** No two copies of a junction are alike, and just the road that no car can get
  to is left out. A junction with one link in and one out is left only on a ring or to turn around.
- **A large map.** On a city of 89,000 streets, the built program's shortest distances from three
  pickups to all the others match a separate search of the export, and again with sides under
  `"listed"`, and with one street in fifty closed.
- **Mistakes.** Blank names, bad meters, repeated streets and unknown names are planted in the random
  maps. Each is reported once, and nothing else is.
- **Saving.** After a simulated kill, power cut or disk failure, `--out` holds the old graph or the
  new one. Random exports, and files with random beginnings, are replaced or kept as the rule says.
