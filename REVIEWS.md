# Reviews

## 2027-01-09, after closed streets (8584407)

**No bug found.** Some answers follow NOTES.md and could still hurt a user. They're listed below.

### Tried, with the built program
- 100,000 random exports of up to 14 streets, against a new model written from SPEC.md, the ticket
  and NOTES.md. They mixed closures, barriers, turnarounds, sides, both `u_turns`, loops, overlapping
  restrictions, and streets of 0 and 4,294,967,295 m. Every shortest trip, stranded list and
  contradiction agreed, no link covered a closed street, and no two copies of a junction were alike.
- Odd exports: a repeated field, null, a byte-order mark, bad UTF-8, control characters, numbers at
  and past the limits, a file cut short, two documents in one, deep nesting, and the program's own
  output.
- Saving: through links, onto the export, to a full or closed output, three runs at once, 30 kills
  and signals, and an export replaced during the run. The graph was always a whole one.
- Size: 2 million streets with 2%, 50% and all of them closed, a ban of 500,000 streets, 500,000
  pickups on one street, and 200,000 restrictions on one turn. None took over 9 s, but see 6.

### For the owner to decide, worst first
The town is the ticket's, all two-way: a ring of `main` (A to B, 100 m), `east` (B to C, 60), `back`
(C to D, 100) and `west` (D to A, 60), with `spur` (B to E, 200). The hotel is 30 m along `main`, the
bank is 50 m along `back`, and cars drive on the right.

1. **If a closure cuts off most of the pickups, the others are listed as stranded instead.** Add
   `mall` (E to F, 50 m) with three pickups, and close `spur`. The hotel and the bank are listed, and
   the mall's three aren't, though no car can get there from the town. If the export's only pickup is
   on `mall`, nothing is listed and there's no warning. That follows the rule for the main network,
   but isn't how most would read "every pickup cut off by a closed street is listed as stranded".
   Should the main network be the one with the most road, or be named in the export?
2. **A mandatory turn into a closed street traps the cars that it binds.** Make `main`, `spur`
   mandatory at B, put the hotel on the right, and close `spur`. There's no route from the hotel to
   the bank, and the hotel is stranded with `no_way_out`. Deleting the street and the restriction, as
   the team did before, gives 180 m. Nothing that's printed names the restriction. Should the turn be
   lifted, or reported? These are the two open questions in NOTES.md.
3. **Two legal routes can join at a pickup into an illegal drive**, since a car that sets off has no
   past. That matters if dispatch chains rides, or plans a ride with a stop.
   - Ban `main`, `east`, `back` at B, add a kiosk 30 m along `east`, and put all three pickups on the
     right. Hotel to bank is 500 m. But hotel to kiosk (100 m) and kiosk to bank (80 m) drive the
     whole ban.
   - Ban the U-turn at E, and add a depot with no side 100 m along `spur`. It isn't stranded, and it's
     170 m from the hotel and 170 m back. But a car that drives in can only get out by turning around
     in the middle of the street.
4. **Where cars can't turn around, one curb is stranded by a tie.** Without `spur`, put the hotel on
   the right, and a cafe opposite it in place of the bank. Only the cafe is listed, though its
   direction around the ring is as good as the hotel's.
5. **Some mistakes hide or invent others.** Each of these exits with 1 and names a real mistake.
   - `"closed_streets": ["", "Nowhere", "west", "west"]` reports only the blank id, though the ticket
     has an id that names no street "reported with the others". Meters out of range are reported
     alone too. NOTES.md doesn't say that either is a mistake in the JSON's shape.
   - If two streets share an id, a barrier at a junction that only the second names is also reported,
     as "there's no junction".
6. **Many long bans that overlap cost memory by the cube.** On one road of 1,000 streets with side
   streets, a ban from each street to the road's end (a 4 MB export) took 5 s and 2.7 GB. With 2,000
   it took 39 s and 21 GB. No real export is likely to have these, and README.md warns only of laps
   of a loop. Should a restriction's length have a limit?
