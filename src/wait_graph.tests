import ./samples { links_of }

// Each link's id is its position, counting from 1.
fn knots_among(pairs: [Str]) -> List<List<Int>> {
  find_knots(links_of(pairs)).map(knot => knot.map(link => Int(link.id)))
}

expect knots_among([]).is_empty()
expect knots_among(["a b", "b c", "a c"]).is_empty()
expect knots_among(["a a"]) == [[1]]

// A retry isn't the transaction that it repeats.
expect knots_among(["a/1 b", "b a/2"]).is_empty()

// Waits behind a cycle, ahead of one or between two aren't part of a knot.
expect knots_among(["x a", "a b", "b a", "b y"]) == [[2, 3]]
expect knots_among(["a b", "b a", "b x", "x c", "c d", "d c"]) == [[1, 2], [5, 6]]

// Cycles that share a transaction are one knot.
expect knots_among(["a b", "b a", "b c", "c b"]) == [[1, 2, 3, 4]]
