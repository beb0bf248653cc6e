# plain-roads

Converts a street map with banned turns, mandatory turns, barriers and bans that span several
streets into a graph of points and one-way links, for a route engine that knows nothing else. It
copies a junction only where the approach matters, collapses uneventful stretches and attaches the
pickup points.

    stet build -o tmp/plain-roads
    tmp/plain-roads examples/divided_road.json --out tmp/graph.json

With no export named it reads standard input, and without `--out` it prints the graph. In the
example, the U-turn through the gap is banned, so the drive from the hotel to the station is 285 m,
turning around at a gate, and not 125 m. The depot is stranded behind that gate. A city of 2 million
streets takes about 7 s and 1.4 GB.

| Exit code | Meaning |
|-|-|
| 0 | The graph was written. Standard error has any contradictions, and a count of stranded pickups |
| 1 | The export has mistakes, which standard error lists. Nothing was written |
| 2 | The command line is wrong, or the export can't be read |
| 3 | The graph couldn't be written |

## The export

One JSON object with these lists, of which only `streets` is required. Ids and junction names are
strings, and meters are whole numbers. See [the example](examples/divided_road.json).

| List | Each item |
|-|-|
| `streets` | `id`, `from`, `to`, `meters`, and optionally `one_way`. A street runs from one junction to the next, and streets meet where they name the same junction |
| `barriers` | The name of a junction that no car can pass through. A car can turn around there |
| `restrictions` | `id`, `kind`, two or more `streets` in driving order, and `at`, the junction between the first two. A `"ban"` forbids driving all of them in a row. `"mandatory"` makes a car that drives the first follow the rest. For a U-turn, name the same street twice |
| `pickups` | `id`, `street`, and `meters` from that street's `from` |

## The graph

One JSON object with these lists, a record to a line.

| List | Each item |
|-|-|
| `points` | `id`, from 0 up, and where it really is: a `junction`, or a `street` and `meters` |
| `links` | `id`, `from`, `to` and `meters`, which are all that the engine needs. `streets` is the map back: each `street` that the link covers, in order, with its `direction`, `from_meters` and `to_meters` |
| `pickups` | `id` and two points. **Route from one pickup's `depart` to another's `arrive`** |
| `stranded` | `pickup` and `reason`: `no_way_in`, `no_way_out` or `no_way_in_or_out` |
| `contradictions` | The junction (`at`), the street that cars come `from`, the disputed streets that stay `closed`, all the `restrictions` involved, and whether a `barrier` or a `one_way` street is too |

Links of 0 meters join a pickup's points to its street. Two points may have several links between
them, and a link may lead back to its own point.

## What's proved and what's tested

Proved:
- The decision about each turn. However long a car's route has been, a turn is refused exactly if
  it breaks one of the rules. So a banned turn stays closed even if it's also mandatory.
- Joining two links keeps their streets in order, and adds up their meters.
- The command changes no file unless its check of the export has passed.

The rest is only tested, including making the rules from the export and the graph from those
decisions:
- On thousands of small random maps, every route of up to five streets in the graph is legal by a
  slow model, and the routes between pickups are exactly the model's, with the same streets and
  meters. The same maps test that no two copies of a junction are alike, that every disputed turn is
  reported, and that pickups that aren't stranded can all reach each other.
- On a city of 89,000 streets, the shortest distances from three pickups to all the others match a
  separate search of the export.
- After a simulated kill, power cut or disk failure, `--out` holds the old graph or the new one.
