// The plain graph, which has only points and one-way links.
import ./copies { CopyId, Layout }
import ./streets { JunctionId, Lane, Meters, StreetMap }

pub data Roads { points: List<Point> = [], links: List<Link> = [] }
pub type PointId = index of Roads.points

pub type Point = junction(JunctionId)

// `pieces` is the real road that the link covers, in the order that it's driven.
pub data Link { from: PointId, to: PointId, pieces: List<Piece> }

// Part of a lane. Both ends are measured from the street's `from`, whichever way the lane goes.
pub data Piece { lane: Lane, start: Meters, end: Meters }

pub fn Piece.meters(self) -> Meters { max(@start, @end) - min(@start, @end) }

pub fn Link.meters(self) -> Int { @pieces.sum(piece => Int(piece.meters())) }

pub fn build(map: StreetMap, layout: Layout) -> Roads {
  var roads = Roads {}
  for id: CopyId, junction in layout.copies {
    roads.points.push(:junction(junction.approach.junction))
    for exit in junction.exits {
      pieces: List<Piece> = [whole(map, exit.lane)]
      roads.links.push(Link { from: point_of(id), to: point_of(exit.to), pieces })
    }
  }

  roads
}

// The copies of junctions are the graph's first points.
fn point_of(id: CopyId) -> PointId { PointId(Int(id)) }

fn whole(map: StreetMap, lane: Lane) -> Piece {
  match lane.direction {
    :forward => Piece { lane, start: 0, end: lane.street.meters }
    :backward => Piece { lane, start: lane.street.meters, end: 0 }
  }
}
