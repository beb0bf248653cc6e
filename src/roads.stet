// The plain graph, which has only points and one-way links.
part roads_proof

import ./streets { JunctionId, Lane, Meters, Place }

pub data Roads {
  points: List<Point> = [],
  links: List<Link> = [],
  stops: List<Stop> = [],  // one for each pickup, in the export's order
}

pub type PointId = index of Roads.points

pub type Point = junction(JunctionId) | on_street(Place)

// Where routes from a pickup begin, and where routes to it end. No link enters `depart` or leaves
// `arrive`. With one point for both, a route could pass through to turn around or shake off a ban.
pub data Stop { depart: PointId, arrive: PointId }

// `pieces` is the real road that the link covers, in the order that it's driven. It's empty
// for a link that only joins a stop to its street.
pub data Link { from: PointId, to: PointId, pieces: List<Piece> }

// Part of a lane. Both ends are measured from the street's `from`, whichever way the lane goes.
pub data Piece { lane: Lane, start: Meters, end: Meters }

pub fn Piece.meters(self) -> Meters { max(@start, @end) - min(@start, @end) }

pub fn Link.meters(self) -> Int {
  claim result == meters_of(@pieces)

  @pieces.sum(piece => Int(piece.meters()))
}

// Adds the link that comes next.
pub fn Link.extend(edit self, next: Link) {
  require next.from == @to
  claim @from == old @from and @to == next.to and @pieces == old @pieces + next.pieces
  claim @meters() == (old self).meters() + next.meters()

  @pieces.extend(next.pieces)
  @to = next.to
}

// The rest are terms for claims.

// What the route engine can find: some links that lead from one point to another.
pub spec data GraphPath { from: PointId, links: List<Link>, to: PointId }

pub spec fn Roads.is_path(self, from: PointId, links: [Link], to: PointId) -> Bool {
  decreases links.size

  link = links.first() else return from == to
  @links.has(link) and link.from == from and @is_path(link.to, links[1..], to)
}

pub spec fn pieces_of(links: [Link]) -> [Piece] {
  link = links.first() else return []
  link.pieces + pieces_of(links[1..])
}

pub spec fn Roads.point(self, id: PointId) -> Point? { @points.get(Int(id)) }

pub spec fn meters_of(pieces: [Piece]) -> Int {
  pieces.sum(piece => max(Int(piece.end) - piece.start, Int(piece.start) - piece.end))
}
