import ./city { City }
import ./conversion
import ./document { document_for }
import ./random_maps { each_export }
import ./sketch { city_of }

// Each link that covers any road, as its streets and its length.
fn links(city: City) -> List<Text> {
  conversion.convert(city).roads.links
    .filter(link => not link.pieces.is_empty())
    .map(link => {
      names = link.pieces.map(piece => city.map.streets[piece.lane.street].name)
      "{names.join(" ")} {link.meters()}"
    })
    .sorted()
}

test "a one-way stretch becomes one link, which ends where the road forks" {
  expect links(city_of("A>B B>C C>D D>E D>F")) == ["AB BC CD 300", "DE 100", "DF 100"]
}

test "a two-way stretch becomes one link each way" {
  expect links(city_of("A>X X>B X-M N-M N-Y C>Y Y>D")).filter(link => link.contains("NM"))
    == ["NY NM XM 300", "XM NM NY 300"]
}

test "a dead end keeps its point" {
  expect links(city_of("A>X X>B X-D")) == ["AX 100", "XB 100", "XD 100", "XD 100"]
}

test "a ring keeps one point" {
  expect links(city_of("A>B B>C C>A")) == ["AB BC CA 300"]
  expect links(city_of("A>A")) == ["AA 100"]
}

test "a stretch is split at a pickup" {
  expect links(city_of("A>B B>C C>D", pickups: [("BC", 30)])) == ["AB BC 130", "BC CD 170"]
}

test "a junction with one way in and one way out is left only on a ring or to turn around" (
  seed: u64,
) {
  document = document_for(each_export(seed))
  for point in document.points.filter(point => point.junction is not none) {
    ways_in = document.links.filter(link => link.to == point.id)
    ways_out = document.links.filter(link => link.from == point.id)
    if ways_in.size == 1 and ways_out.size == 1 {
      (arriving, leaving) =
        (ways_in[0].streets[ways_in[0].streets.size - 1], ways_out[0].streets[0])
      turns_around = arriving.street == leaving.street and arriving.direction != leaving.direction
      expect turns_around or ways_in == ways_out
    }
  }
}
