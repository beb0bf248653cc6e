import ./city { City }
import ./conversion
import ./sketch { city_of }

// Each link that covers any road, as its streets and its length.
fn links(city: City) -> List<Text> {
  conversion.convert(city).roads.links
    .filter(link => not link.pieces.is_empty())
    .map(link => {
      names = link.pieces.map(piece => city.map.streets[piece.lane.street].name)
      "{names.join(" ")} {link.meters()}"
    })
    .sorted()
}

test "a one-way stretch becomes one link, which ends where the road forks" {
  expect links(city_of("A>B B>C C>D D>E D>F")) == ["AB BC CD 300", "DE 100", "DF 100"]
}

test "a two-way stretch becomes one link each way" {
  expect links(city_of("A>X X>B X-M N-M N-Y C>Y Y>D")).filter(link => link.contains("NM"))
    == ["NY NM XM 300", "XM NM NY 300"]
}

test "a dead end keeps its point" {
  expect links(city_of("A>X X>B X-D")) == ["AX 100", "XB 100", "XD 100", "XD 100"]
}

test "a ring keeps one point" {
  expect links(city_of("A>B B>C C>A")) == ["AB BC CA 300"]
  expect links(city_of("A>A")) == ["AA 100"]
}

test "a stretch is split at a pickup" {
  expect links(city_of("A>B B>C C>D", pickups: [("BC", 30)])) == ["AB BC 130", "BC CD 170"]
}
