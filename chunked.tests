fn expect_same(chunked: ChunkedList<Int>, plain: [Int]) {
  expect chunked.list() == plain and chunked.size() == plain.size
  for at, item in plain { expect chunked.item(at) == item }
  expect chunked.map(item => -item) == plain.map(item => -item)
  expect chunked.chunks.all(chunk => 1 <= chunk.items.size <= chunk_capacity)
  expect chunked.chunks.size <= 3 * ChunkedList<Int>.of(plain.list()).chunks.size
}

fn numbers(size: Size) -> List<Int> { List.filled_by(size, at => at) }

// The places at and beside the edges of three full chunks.
const edges = [0, 1, 1023, 1024, 1025, 2047, 2048, 2049, 3071, 3072]

expect edges.last() == 3 * chunk_capacity

test "a chunked list gives back its items, and finds each by a search" {
  plain = numbers(Size(each(edges)))
  chunked = ChunkedList<Int>.of(plain)
  expect_same(chunked, plain)
  for limit in 0..=plain.size {
    expect chunked.partition_point(item => item < limit) == limit
  }
}

test "any run can be removed, and items put in its place" {
  (from, to) = (each(edges), each(edges))
  if from > to { return }

  var plain = numbers(3 * chunk_capacity)
  var chunked = ChunkedList<Int>.of(plain)
  plain.remove_range(from, to)
  chunked.replace(from, to, [])
  expect_same(chunked, plain)

  plain.insert(from, -1)
  plain.insert(from + 1, -2)
  chunked.replace(from, from, [-1, -2])
  expect_same(chunked, plain)
}

test "chunks split as a list grows at its start, its middle or its end" {
  halves = each(0, 1, 2)
  var plain = List<Int>(), chunked = ChunkedList<Int>.of([])
  for item in 0..3 * chunk_capacity {
    at = plain.size * halves / 2
    plain.insert(at, item)
    chunked.insert(at, item)
  }

  expect_same(chunked, plain)
}

test "a list that's thinned out, from either end, keeps its items and has few chunks" {
  (gap, is_upward) = (each(1, 9, 700, 1023, 2500), each(true, false))
  var plain = numbers(8 * chunk_capacity)
  var chunked = ChunkedList<Int>.of(plain)
  for kept in 1..=plain.size / (gap + 1) {
    from = if is_upward { kept } else { plain.size - kept - gap }
    plain.remove_range(from, from + gap)
    chunked.replace(from, from + gap, [])
  }

  expect_same(chunked, plain)
}
