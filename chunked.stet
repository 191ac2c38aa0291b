// A list that's kept in chunks, so that a change in the middle only moves one chunk's items.
//
// It isn't a tree of shared nodes, since those can't hold a borrowed item, such as a Str.

// A change moves half a chunk's items and renumbers half the chunks, on average. This size balances
// the two at about a million items.
const chunk_capacity = 1024

// `items` is the plain list that the chunks stand for. Callers' proofs only have to know that.
pub type ChunkedList<Item: Copy> {
  chunks: List<Chunk<Item>>,
  pub readonly items: ProofOnly<List<Item>>,
}
  claim are_chunks_of(@chunks, @items)
  claim every chunk in @chunks { chunk.items.size <= chunk_capacity }

// A List has room for 2^48 chunks, so no index can come near this limit.
type Position = Int where 0 <= it <= 1 << 60

// `start` is the index of the chunk's first item in the whole list.
type Chunk<Item: Copy> { start: Position, items: List<Item> }

fn Chunk.end(self) -> Int { @start + @items.size }

pub fn ChunkedList.of(take items: List<Item>) -> ChunkedList<Item> {
  claim identical(result.items, old items)

  spec all = items
  var chunks = List<Chunk<Item>>()
  for at, item in take items {
    // The chunks so far stand for the items so far.
    invariant are_chunks_of(chunks, all[..at])
    invariant every chunk in chunks { chunk.items.size <= chunk_capacity }

    if edit chunks.last() is some(chunk) and chunk.items.size < chunk_capacity {
      chunk.items.push(item)
    } else {
      chunks.push(Chunk { start: at, items: [item] })
    }
  }

  ChunkedList { chunks, items: proof_only(all) }
}

pub fn ChunkedList.size(self) -> Int {
  claim result == @items.size

  if @chunks.last() is some(chunk) { chunk.end() } else { 0 }
}

pub fn ChunkedList.item(self, at: Int) -> read Item {
  require 0 <= at < @size()
  claim identical(result, @items[at])

  chunk = @chunks[@chunk_at(at)]
  chunk.items[at - chunk.start]
}

pub fn ChunkedList.list(self) -> List<Item> {
  claim identical(result, @items)

  var items = List<Item>()
  for index, chunk in @chunks {
    invariant items.size == if index == 0 { 0 } else { @chunks[index - 1].end() }
    invariant identical(items, @items[..items.size])

    items.extend(chunk.items)
  }

  items
}

// `f` of each item, in order. The items aren't copied, so a result may borrow from one.
pub fn ChunkedList.map<Item, U, E>(self, f: fn(Item) -> U fails E) -> List<U> fails E {
  claim if succeeds { result.size == @items.size }
  claim if succeeds {
    every at, item in @items { f(item) returns made and identical(result[at], made) }
  }

  var results = List<U>()
  for index, chunk in @chunks {
    invariant results.size == if index == 0 { 0 } else { @chunks[index - 1].end() }
    invariant every at in 0..results.size {
      f(@items[at]) returns made and identical(results[at], made)
    }

    results.append(chunk.items.map(f))
  }

  results
}

// How many items pass the test, if those all come before the rest. It's a binary search.
pub fn ChunkedList.partition_point(self, passes: pure fn(Item) -> Bool) -> Int {
  claim 0 <= result <= @items.size
  claim result == 0 or passes(@items[result - 1])
  claim result == @items.size or not passes(@items[result])

  passed = @chunks.partition_point(chunk => passes(chunk.items[chunk.items.size - 1]))
  chunk = @chunks.get(passed) else return @size()
  chunk.start + chunk.items.partition_point(passes)
}

// Replaces the items from `from` up to but not including `to`. It's meant for a few new items.
pub fn ChunkedList.replace(edit self, from: Int, to: Int, take items: List<Item>) {
  require 0 <= from <= to <= @size()
  claim identical(@items, (old @items)[..from] + old items + (old @items)[to..])

  @remove_range(from, to)
  for offset, item in take items {
    // The new items that are done lie where the old ones were.
    invariant identical(@items, (old @items)[..from] + (old items)[..offset] + (old @items)[to..])

    // This is why the index can't overflow.
    proof end_is_bounded(@chunks, @items, @chunks.size - 1)
    @insert(from + offset, item)
  }
}

fn ChunkedList.insert(edit self, at: Int, take item: Item) {
  require 0 <= at <= @size()
  claim identical(@items, (old @items)[..at] + [old item] + (old @items)[at..])

  if @chunks.is_empty() {
    @items = proof_only([item])
    @chunks.push(Chunk { start: 0, items: [item] })
    return
  }

  proof end_is_bounded(@chunks, @items, @chunks.size - 1)
  index = @chunk_at(at)
  @items = proof_only(@items[..at] + [item] + @items[at..])
  @chunks[index].items.insert(at - @chunks[index].start, item)
  renumber(edit @chunks, index + 1, 1)

  if @chunks[index].items.size > chunk_capacity {
    items = @chunks[index].items.split_off(chunk_capacity / 2)
    @chunks.insert(index + 1, Chunk { start: @chunks[index].end(), items })
  }
}

fn ChunkedList.remove_range(edit self, from: Int, to: Int) {
  require 0 <= from <= to <= @size()
  claim identical(@items, (old @items)[..from] + (old @items)[to..])

  var end = to
  while from < end {
    // The items from `end` up to `to` are gone, a chunk's share at a time.
    invariant from <= end <= to
    invariant identical(@items, (old @items)[..end] + (old @items)[to..])
    decreases end - from

    index = @chunk_at(end - 1)
    start = max(from, @chunks[index].start)
    @remove_from_chunk(index, start, end)
    end = start
  }
}

fn ChunkedList.remove_from_chunk(edit self, index: Int, from: Int, to: Int) {
  require 0 <= index < @chunks.size
  require @chunks[index].start <= from < to <= @chunks[index].end()
  claim identical(@items, (old @items)[..from] + (old @items)[to..])

  start = @chunks[index].start
  @items = proof_only(@items[..from] + @items[to..])
  @chunks[index].items.remove_range(from - start, to - start)
  renumber(edit @chunks, index + 1, from - to)
  if @chunks[index].items.is_empty() { _ = @chunks.remove(index) }
}

// The index of the last chunk that starts at or before an item's index.
fn ChunkedList.chunk_at(self, at: Int) -> Int {
  require 0 <= at <= @size() and not @chunks.is_empty()
  claim 0 <= result < @chunks.size
  claim @chunks[result].start <= at <= @chunks[result].end()
  claim at < @chunks[result].end() or at == @items.size

  @chunks.partition_point(chunk => chunk.start <= at) - 1
}

inline fn renumber<Item: Copy>(edit chunks: List<Chunk<Item>>, first: Int, change: Int) {
  for index in first..chunks.size { chunks[index].start += change }
}

// No chunk is empty, each has its own stretch of the items, and the next starts where that ends.
spec fn are_chunks_of<Item: Copy>(chunks: [Chunk<Item>], items: [Item]) -> Bool {
  items.size == (if chunks.size == 0 { 0 } else { chunks[chunks.size - 1].end() })
    and (chunks.size == 0 or chunks[0].start == 0)
    and (every index in 1..chunks.size { chunks[index].start == chunks[index - 1].end() })
    and (every later in 0..chunks.size {
      every earlier in 0..later { chunks[earlier].end() <= chunks[later].start }
    })
    and every chunk in chunks {
      chunk.start < chunk.end() <= items.size
        and every offset, item in chunk.items { identical(item, items[chunk.start + offset]) }
    }
}

// This is why no index overflows.
proof fn end_is_bounded<Item: Copy>(chunks: [Chunk<Item>], items: [Item], index: Int) {
  require are_chunks_of(chunks, items), index < chunks.size
  require every chunk in chunks { chunk.items.size <= chunk_capacity }
  decreases index + 1
  claim index < 0 or chunks[index].end() <= (index + 1) * chunk_capacity

  if index > 0 { end_is_bounded(chunks, items, index - 1) }
}
