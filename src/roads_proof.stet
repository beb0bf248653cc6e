// Lemmas about putting paths together.
part of roads

// Whether some path between two points has just these pieces.
pub spec fn Roads.leads(self, from: PointId, pieces: [Piece], to: PointId) -> Bool {
  opaque
  any path: GraphPath {
    path.from == from
      and path.to == to
      and @is_path(from, path.links, to)
      and pieces_of(path.links) == pieces
  }
}

pub proof fn a_path_leads(graph: Roads, path: GraphPath) {
  require graph.is_path(path.from, path.links, path.to)
  claim graph.leads(path.from, pieces_of(path.links), path.to)
}

pub proof fn paths_join(
  graph: Roads,
  from: PointId,
  first: [Link],
  middle: PointId,
  second: [Link],
  to: PointId,
) {
  require graph.is_path(from, first, middle), graph.is_path(middle, second, to)
  decreases first.size
  claim graph.is_path(from, first + second, to)
  claim pieces_of(first + second) == pieces_of(first) + pieces_of(second)
  claim graph.leads(from, pieces_of(first) + pieces_of(second), to)

  if first.size > 0 {
    paths_join(graph, first[0].to, first[1..], middle, second, to)
    prove (first + second)[1..] == first[1..] + second
  }

  a_path_leads(graph, GraphPath { from, links: first + second, to })
}

pub proof fn leading_is_transitive(
  graph: Roads,
  from: PointId,
  first: [Piece],
  middle: PointId,
  second: [Piece],
  to: PointId,
) {
  require graph.leads(from, first, middle), graph.leads(middle, second, to)
  claim graph.leads(from, first + second, to)

  prove every a: GraphPath {
    every b: GraphPath {
      if graph.is_path(from, a.links, middle)
          and pieces_of(a.links) == first
          and graph.is_path(middle, b.links, to)
          and pieces_of(b.links) == second {
        graph.leads(from, first + second, to)
      }
    }
  } by {
    paths_join(graph, from, a.links, middle, b.links, to)
  }
}
