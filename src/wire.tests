// A follower may outlast an upgrade of the daemon, so a query's bytes mustn't change.
import codec
import ./position { Mark }
import ./samples { noon }

fn position(seen: Size) -> Position {
  Position { sources: Map.of_pairs([(Name("api"), Mark { id: "a1", seen })]) }
}

// `hex` is what an earlier version sent for `query`, after the bytes that begin any read.
fn expect_sent_as(query: Query, hex: Str) {
  sent = codec.from_hex("c11a6d86d8131c146914af16148645dd{hex}") else panic("it's in hex")
  expect bytes.encode(Request.read(flatten(query))) == sent
  expect bytes.try_decode<Request>(sent) is some(:read(flat)) and flat.query() == query
}

test "a follower's start is sent as it always was" {
  window = Window { since: noon, last: 5 }
  window_hex = "84ab1cce7afa9bf8bb1e00b0547665640601e005"
  position_hex = "812fea624361706982d85d2f9642613103"
  ends_hex = "812fea624361706982d85d2f9642613107"
  (start, hex) = each(
    (Start.log_start, "e00160e0e0812fea60"),
    (Start.log_end, "e00160e0e0e0"),
    (Start.after(position(3)), "e00160e0e0{position_hex}"),
    (Start.new_window(window), "e00160{window_hex}e0e0"),
    (Start.window_start(window, position(7)), "{ends_hex}0160{window_hex}e0e0"),
    (
      Start.in_window(window, position(7), position(3)),
      "{ends_hex}0160{window_hex}e0{position_hex}",
    ),
  )

  expect_sent_as(Query { sources: Selection {}, start, follow: true }, hex)
}

test "so are a search's sources and texts" {
  query = Query {
    sources: Selection { names: ["api", "web"] },
    start: :after(position(3)),
    follow: false,
    pattern: Pattern { texts: Set.of([pattern.Needle("bad")]), ignore_case: true },
  }

  expect_sent_as(
    query,
    "e000624361706943776562e082ba7d3a99614362616401812fea624361706982d85d2f9642613103",
  )
}
