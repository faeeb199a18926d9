import ./samples { links_of }

// Each link's id is its position, counting from 1.
fn tangles_among(pairs: [Str]) -> List<List<Int>> {
  find_tangles(links_of(pairs)).map(tangle => tangle.map(link => Int(link.id)))
}

expect tangles_among([]).is_empty()
expect tangles_among(["a b", "b c", "a c"]).is_empty()
expect tangles_among(["a a"]) == [[1]]

// A retry isn't the transaction that it repeats.
expect tangles_among(["a/1 b", "b a/2"]).is_empty()

// Waits behind a cycle, ahead of one or between two aren't part of a tangle.
expect tangles_among(["x a", "a b", "b a", "b y"]) == [[2, 3]]
expect tangles_among(["a b", "b a", "b x", "x c", "c d", "d c"]) == [[1, 2], [5, 6]]

// Cycles that share a transaction are one tangle.
expect tangles_among(["a b", "b a", "b c", "c b"]) == [[1, 2, 3, 4]]

// A tangle's cycle is a shortest one, and takes the first of two links between the same pair.
expect find_cycle(links_of(["a b", "b c", "c a", "b a", "b a"])).map(link => link.id) == [1, 4]
