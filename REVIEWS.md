# Reviews

## 2027-01-09, after closed streets (8584407)

**No bug found.** Some answers follow NOTES.md and could still hurt a user. They're listed below.

### Tried, with the built program
- 100,000 random exports of up to 14 streets, against a new model written from SPEC.md, the ticket
  and NOTES.md. They mixed closures, barriers, turnarounds, sides, both `u_turns`, loops, overlapping
  restrictions, and streets of 0 and 4,294,967,295 m. Every shortest trip, stranded list and
  contradiction agreed, no link covered a closed street, and no two copies of a junction were alike.
- Odd exports: a repeated field, null, a byte-order mark, bad UTF-8, control characters, numbers at
  and past the limits, a file cut short, two documents in one, deep nesting, and the program's own
  output.
- Saving: through links, onto the export, to a full or closed output, three runs at once, 30 kills
  and signals, and an export replaced during the run. The graph was always a whole one.
- Size: 2 million streets with 2%, 50% and all of them closed, a ban of 500,000 streets, 500,000
  pickups on one street, and 200,000 restrictions on one turn. None took over 9 s, but see 6.

### For the owner to decide, worst first
The town is the ticket's, all two-way: a ring of `main` (A to B, 100 m), `east` (B to C, 60), `back`
(C to D, 100) and `west` (D to A, 60), with `spur` (B to E, 200). The hotel is 30 m along `main`, the
bank is 50 m along `back`, and cars drive on the right.

1. **If a closure cuts off most of the pickups, the others are listed as stranded instead.** Add
   `mall` (E to F, 50 m) with three pickups, and close `spur`. The hotel and the bank are listed, and
   the mall's three aren't, though no car can get there from the town. If the export's only pickup is
   on `mall`, nothing is listed and there's no warning. That follows the rule for the main network,
   but isn't how most would read "every pickup cut off by a closed street is listed as stranded".
   Should the main network be the one with the most road, or be named in the export?
2. **A mandatory turn into a closed street traps the cars that it binds.** Make `main`, `spur`
   mandatory at B, put the hotel on the right, and close `spur`. There's no route from the hotel to
   the bank, and the hotel is stranded with `no_way_out`. Deleting the street and the restriction, as
   the team did before, gives 180 m. Nothing that's printed names the restriction. Should the turn be
   lifted, or reported? These are the two open questions in NOTES.md.
3. **Two legal routes can join at a pickup into an illegal drive**, since a car that sets off has no
   past. That matters if dispatch chains rides, or plans a ride with a stop.
   - Ban `main`, `east`, `back` at B, add a kiosk 30 m along `east`, and put all three pickups on the
     right. Hotel to bank is 500 m. But hotel to kiosk (100 m) and kiosk to bank (80 m) drive the
     whole ban.
   - Ban the U-turn at E, and add a depot with no side 100 m along `spur`. It isn't stranded, and it's
     170 m from the hotel and 170 m back. But a car that drives in can only get out by turning around
     in the middle of the street.
4. **Where cars can't turn around, one curb is stranded by a tie.** Without `spur`, put the hotel on
   the right, and a cafe opposite it in place of the bank. Only the cafe is listed, though its
   direction around the ring is as good as the hotel's.
5. **Some mistakes hide or invent others.** Each of these exits with 1 and names a real mistake.
   - `"closed_streets": ["", "Nowhere", "west", "west"]` reports only the blank id, though the ticket
     has an id that names no street "reported with the others". Meters out of range are reported
     alone too. NOTES.md doesn't say that either is a mistake in the JSON's shape.
   - If two streets share an id, a barrier at a junction that only the second names is also reported,
     as "there's no junction".
6. **Many long bans that overlap cost memory by the cube.** On one road of 1,000 streets with side
   streets, a ban from each street to the road's end (a 4 MB export) took 5 s and 2.7 GB. With 2,000
   it took 39 s and 21 GB. No real export is likely to have these, and README.md warns only of laps
   of a loop. Should a restriction's length have a limit?

## 2027-01-09, a second look at the same code (274e244)

**No bug found.** The six points above are still open, and four more are listed below.

### Tried, with the built program
- The ticket's "same bytes as today, as fast", against a build from before it (45eed95). The bytes
  were the same on 5,000 towns, and on a city of a million streets under both `u_turns`. The city's
  times differed by no more than they do between runs.
- Those towns have up to 235 streets, with roundabouts, divided roads, cul-de-sacs, gates and
  closures. Each was also shuffled, mirrored, and given reversed streets, new bends, more pickups,
  each restriction twice, and a second town with no pickups. No shortest trip changed, and lifting a
  ban made none longer. The stranded list changed only by the second town, in 7 towns where no network
  passes a pickup, so that the one with the most road is the main one.
- Nearly 60 command lines: odd flags and paths, named pipes, devices, closed or full standard
  streams, and limits on file size and memory. A save that failed left the old graph. Slow and
  non-blocking pipes lost nothing of the graph, or of 20,000 reports.
- Every Unicode character in a name, raw and escaped, and numbers and flags in other spellings.
- Size: an export padded past 4 GB, a million mistakes, 200,000 contradictions, 200,000 tied networks,
  a mandatory route of 400,000 streets, a toll road with 19,900 long bans, and a junction of 100,000
  streets. None took over 11 s.

### For the owner to decide, worst first
`town.json` is a copy of examples/divided_road.json.

1. **A ban that's written backward over one-way streets is dropped without a word.** Write the
   example's ban as `["south-2", "gap", "north-1"]` at `B`. Hotel to station is then 125 m, through the
   U-turn that was meant to be banned, and not 285 m. It exits with 0, and nothing names the ban.
   NOTES.md says so, and no car could drive the ban as it's written. Should a restriction that begins
   the wrong way get a warning?
2. **The export is protected only from `--out`, and through a pipe only if its bytes are unchanged.**
   Both of these exit with 0. README.md's "it never replaces the export, whether that's named,
   redirected or piped in" could be read as covering them.
   - Adding the day's closures in a pipe, with the wrong `--out`, replaces the export with the graph:
     `sed 's/"barriers"/"closed_streets": ["elm"], &/' town.json | plain-roads --out town.json`.
     Should `--out` refuse any file that holds an export?
   - `plain-roads town.json >> town.json` adds the graph to the export, which the next run refuses.
3. **A name in a bad encoding is refused without saying where it is**, which makes it hard to find in
   a large export. One `Straße` in Latin-1 gives only `must be JSON in UTF-8`. A name that's cut in the
   middle of an emoji, as `"cafe \ud83d"`, gives only `"*": has half of a surrogate pair`.
4. **Closing the stem of a two-way loop leaves no dead end.** Take `stem` (A to J, 50 m) and `loop`
   (J to J, 100 m), with a pickup on each side 30 m along `loop`, and close `stem`. Under `"listed"`,
   no car turns around at J, so there's no route between the pickups, and one is stranded. NOTES.md
   counts another lap as a way out. But the ticket makes a dead end wherever a closure "leaves only the
   street that a car came by", which would give 140 m and 60 m. It only affects trips on that loop.
