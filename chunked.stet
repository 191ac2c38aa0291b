// A list that's kept in chunks, so that a change in the middle only moves one chunk's items.
//
// It isn't a tree of shared nodes, since those can't hold a borrowed item, such as a Str.

// A change moves half a chunk's items and renumbers half the chunks, on average. This size balances
// the two at about a million items.
const chunk_capacity = 1024

// This is a little under half, so that a chunk that has just been split can lose some items.
const chunk_minimum = 400

// The items are those of the chunks, end to end. Each chunk knows where it starts, so an index is
// found by a binary search, and a change has to renumber the chunks after it.
//
// The facts that keep an index in range are in this `where` and Chunk's, which the compiler's own
// check can use. If a guard depended on a claim, some importers couldn't be released
// (test/guards.sh).
pub type ChunkedList<Item: Copy> {
  chunks: List<Chunk<Item>>,

  // The largest size that a removal has seen since spare memory was last freed. It's freed again
  // at half of that, so that the removals in between pay for the work.
  peak_size: Int = 0,
} where every index in 0..chunks.size { is_numbered(chunks, index, chunks.size) }
  // Every chunk but the last is over a third full. So whatever a list has been through, it has at
  // most three times the chunks of a new one, and stays about as quick and as small.
  claim every index in 0..@chunks.size - 1 { @chunks[index].items.size >= chunk_minimum }

// The plain list that the chunks stand for. Callers' proofs only have to know this.
//
// It isn't a ProofOnly field, since Stet can't prove a claim about one for a constant that sorts
// texts, and that would stop an importer's release.
pub spec fn ChunkedList.items(self) -> [Item] {
  opaque

  claim are_chunks_of(@chunks, result)

  joined(@chunks, @chunks.size)
}

// A List has room for 2^48 chunks, so no index can come near this limit.
type Position = Int where 0 <= it <= 1 << 60

// `start` is the index of the chunk's first item in the whole list.
type Chunk<Item: Copy> { start: Position, items: List<Item> }
  where 1 <= items.size <= chunk_capacity

inline fn Chunk.end(self) -> Int { @start + @items.size }

// How many items the first `count` chunks hold.
inline fn end_of<Item: Copy>(chunks: [Chunk<Item>], count: Int) -> Int {
  require 0 <= count <= chunks.size

  if count == 0 { 0 } else { chunks[count - 1].end() }
}

// Whether one of the first `count` chunks starts where those before it end. The two limits follow
// from that by induction, which the compiler's check doesn't do.
inline fn is_numbered<Item: Copy>(chunks: [Chunk<Item>], index: Int, count: Int) -> Bool {
  require 0 <= index < count <= chunks.size

  chunks[index].start == end_of(chunks, index)
    and chunks[index].start <= index * chunk_capacity
    and chunks[index].end() <= end_of(chunks, count)
}

pub fn ChunkedList.of(take items: List<Item>) -> ChunkedList<Item> {
  claim identical(result.items(), old items)

  spec all = items
  var chunks = List<Chunk<Item>>()
  for at, item in take items {
    // The chunks so far stand for the items so far.
    invariant are_chunks_of(chunks, all[..at])
    invariant at == end_of(chunks, chunks.size)
    invariant every index in 0..chunks.size - 1 { chunks[index].items.size == chunk_capacity }
    invariant every index in 0..chunks.size { is_numbered(chunks, index, chunks.size) }

    if edit chunks.last() is some(chunk) and chunk.items.size < chunk_capacity {
      chunk.items.push(item)
    } else {
      chunks.push(Chunk { start: at, items: [item] })
    }
  }

  ChunkedList { chunks }
}

pub fn ChunkedList.size(self) -> Int {
  claim result == @items().size

  end_of(@chunks, @chunks.size)
}

pub fn ChunkedList.item(self, at: Int) -> read Item {
  require 0 <= at < @size()
  claim identical(result, @items()[at])

  chunk = @chunks[chunk_at(@chunks, at)]
  chunk.items[at - chunk.start]
}

pub fn ChunkedList.list(self) -> List<Item> {
  claim identical(result, @items())

  var items = List<Item>()
  for chunk in @chunks { items.extend(chunk.items) }
  items
}

// `f` of each item, in order. The items aren't copied, so a result may borrow from one.
pub fn ChunkedList.map<Item, U, E>(self, f: fn(Item) -> U fails E) -> List<U> fails E {
  claim if succeeds { result.size == @items().size }
  claim if succeeds {
    every at, item in @items() { f(item) returns made and identical(result[at], made) }
  }

  var results = List<U>()
  for index, chunk in @chunks {
    invariant results.size == end_of(@chunks, index)
    invariant every at in 0..results.size {
      f(@items()[at]) returns made and identical(results[at], made)
    }

    results.append(chunk.items.map(f))
  }

  results
}

// How many items pass the test, if those all come before the rest. It's a binary search.
pub fn ChunkedList.partition_point(self, passes: pure fn(Item) -> Bool) -> Int {
  claim 0 <= result <= @size()
  claim result == 0 or passes(@items()[result - 1])
  claim result == @items().size or not passes(@items()[result])

  passed = @chunks.partition_point(chunk => passes(chunk.items[chunk.items.size - 1]))
  chunk = @chunks.get(passed) else return @size()
  chunk.start + chunk.items.partition_point(passes)
}

// Replaces the items from `from` up to but not including `to`. It's meant for a few new items.
pub fn ChunkedList.replace(edit self, from: Int, to: Int, take items: List<Item>) {
  require 0 <= from <= to <= @size()
  claim identical(@items(), (old @items())[..from] + old items + (old @items())[to..])

  if from < to { @remove_range(from, to) }
  for offset, item in take items {
    // The new items that are done lie where the old ones were.
    invariant identical(
      @items(),
      (old @items())[..from] + (old items)[..offset] + (old @items())[to..],
    )

    // This is why the next insertion is in range.
    invariant from + offset <= @size()

    @insert(from + offset, item)
  }
}

fn ChunkedList.insert(edit self, at: Int, take item: Item) {
  require 0 <= at <= @size()
  claim @size() > at
  claim identical(@items(), (old @items())[..at] + [old item] + (old @items())[at..])

  if @chunks.is_empty() {
    @chunks.push(Chunk { start: 0, items: [item] })
    return
  }

  spec wanted = @items()[..at] + [item] + @items()[at..]
  index = make_room_at(edit @chunks, at)
  @chunks[index].items.insert(at - @chunks[index].start, item)
  renumber(edit @chunks, index + 1)
  proof chunks_decide_the_items(self, wanted)
}

fn ChunkedList.remove_range(edit self, from: Int, to: Int) {
  require 0 <= from <= to <= @size()
  claim @size() >= from
  claim identical(@items(), (old @items())[..from] + (old @items())[to..])

  @peak_size = max(@peak_size, @size())
  var end = to
  while from < end {
    // The items from `end` up to `to` are gone. Each pass takes a part of one chunk, or a run of
    // whole ones, so that the later chunks are only renumbered a few times.
    invariant from <= end <= to and end <= @size()
    invariant identical(@items(), (old @items())[..end] + (old @items())[to..])

    // `end` falls on every pass, but the compiler's own check can't see that for a run of chunks.
    decreases (@chunks.size, end - from)

    index = chunk_at(@chunks, end - 1)
    if from <= @chunks[index].start and end == @chunks[index].end() {
      first = @chunks[..index].partition_point(chunk => chunk.start < from)
      end = @chunks[first].start
      @remove_chunks(first, index + 1)
    } else {
      start = max(from, @chunks[index].start)
      @remove_from_chunk(index, start, end)
      end = start
    }
  }

  if @size() < @peak_size / 2 { @free_spare_room() }
}

// Removes the chunks from `from` up to but not including `to`.
fn ChunkedList.remove_chunks(edit self, from: Int, to: Int) {
  require 0 <= from < to <= @chunks.size
  claim @size() >= old @chunks[from].start and @chunks.size < old @chunks.size
  claim identical(@items(), old (@items()[..@chunks[from].start] + @items()[end_of(@chunks, to)..]))

  spec wanted = @items()[..@chunks[from].start] + @items()[end_of(@chunks, to)..]
  @chunks.remove_range(from, to)
  renumber(edit @chunks, from)
  proof chunks_decide_the_items(self, wanted)
}

// Removes the items from `from` up to but not including `to`, which are some of one chunk's.
fn ChunkedList.remove_from_chunk(edit self, index: Int, from: Int, to: Int) {
  require 0 <= index < @chunks.size
  require @chunks[index].start <= from < to <= @chunks[index].end()
  require to - from < @chunks[index].items.size
  claim @size() >= from and @chunks.size <= old @chunks.size
  claim identical(@items(), (old @items())[..from] + (old @items())[to..])

  spec wanted = @items()[..from] + @items()[to..]
  start = @chunks[index].start
  @chunks[index].items.remove_range(from - start, to - start)
  if @chunks[index].items.size < chunk_minimum and index + 1 < @chunks.size {
    refill(edit @chunks, index)
  }

  renumber(edit @chunks, index + 1)
  proof chunks_decide_the_items(self, wanted)
}

// A List keeps its memory as it shrinks. The other chunks are too full to have much to spare.
fn ChunkedList.free_spare_room(edit self) {
  claim @size() == old @size()
  claim identical(@items(), old @items())

  // This does what `shrink_to_fit` would, in a way that the check of the `where` can follow.
  @chunks = @chunks.split_off(0)
  if edit @chunks.last() is some(chunk) { chunk.items.shrink_to_fit() }
  @peak_size = @size()
}

// The next four take just the chunks. A development build tests the list's `where` whenever a
// method that edits `self` passes it on, which takes a step for each chunk.
//
// The first three are inline, so each is proved as a part of its caller, from what's known there.
// On its own it would need a `require` that repeated those facts, which that build would test too.

// The index of the last chunk that starts at or before an item's index.
inline fn chunk_at<Item: Copy>(chunks: [Chunk<Item>], at: Int) -> Int {
  chunks.partition_point(chunk => chunk.start <= at) - 1
}

// The index of a chunk that can take an item at `at`. If the one that's there is full, it's split.
inline fn make_room_at<Item: Copy>(edit chunks: List<Chunk<Item>>, at: Int) -> Int {
  index = chunk_at(chunks, at)
  if chunks[index].items.size < chunk_capacity { return index }

  items = chunks[index].items.split_off(chunk_capacity / 2)
  start = chunks[index].end()
  chunks.insert(index + 1, Chunk { start, items })
  if at <= start { index } else { index + 1 }
}

// Moves the next chunk's items into a short one. If they won't all fit, it's filled halfway.
// The later chunks then have to be renumbered.
inline fn refill<Item: Copy>(edit chunks: List<Chunk<Item>>, index: Int) {
  var next = chunks.remove(index + 1)
  size = chunks[index].items.size
  if size + next.items.size > chunk_capacity {
    items = next.items.split_off(chunk_capacity / 2 - size)
    chunks.insert(index + 1, Chunk { start: next.end(), items })
  }

  chunks[index].items.append(next.items)
}

// Makes each chunk from `first` on start where the one before it ends.
fn renumber<Item: Copy>(edit chunks: List<Chunk<Item>>, first: Int) {
  require 0 <= first <= chunks.size
  require every index in 0..first { is_numbered(chunks, index, first) }
  claim chunks.size == old chunks.size
  claim every index in 0..chunks.size { is_numbered(chunks, index, chunks.size) }
  claim end_of(chunks, chunks.size) >= old end_of(chunks, first)
  claim are_shifted(old chunks, chunks, first, chunks.size)

  var start = end_of(chunks, first)
  for next in first..chunks.size {
    // `start` is where the next chunk belongs.
    invariant start == end_of(chunks, next) and start >= old end_of(chunks, first)

    // The chunks before `next` are done.
    invariant every index in 0..next { is_numbered(chunks, index, next) }

    // Only their starts have changed.
    invariant are_shifted(old chunks, chunks, first, next)

    chunks[next].start = start
    start += chunks[next].items.size
  }
}

// The claims above are written in these terms.

// Each chunk has its own run of the items, and they come in order.
spec fn are_chunks_of<Item: Copy>(chunks: [Chunk<Item>], items: [Item]) -> Bool {
  items.size == (if chunks.size == 0 { 0 } else { chunks[chunks.size - 1].end() })
    and (every later in 0..chunks.size {
      every earlier in 0..later { chunks[earlier].end() <= chunks[later].start }
    })
    and every chunk in chunks {
      chunk.end() <= items.size
        and every offset, item in chunk.items { identical(item, items[chunk.start + offset]) }
    }
}

// No chunk's items have changed, and those before `first` haven't moved. If the rest followed one
// another, those before `next` have all moved by the same amount.
spec fn are_shifted<Item: Copy>(
  before: [Chunk<Item>],
  after: [Chunk<Item>],
  first: Int,
  next: Int,
) -> Bool {
  had_no_gaps = every index in first + 1..before.size {
    before[index].start == before[index - 1].end()
  }

  after.size == before.size
    and (every index, chunk in after { identical(chunk.items, before[index].items) })
    and (every index in 0..first { after[index].start == before[index].start })
    and (not had_no_gaps or every index in first..next {
      after[index].start - before[index].start == end_of(before, first) - before[first].start
    })
}

// The items of the first `count` chunks, end to end.
spec fn joined<Item: Copy>(chunks: [Chunk<Item>], count: Int) -> [Item] {
  require 0 <= count <= chunks.size
  claim if every index in 0..count { chunks[index].start == end_of(chunks, index) } {
    are_chunks_of(chunks[..count], result)
  }

  if count == 0 { [] } else { joined(chunks, count - 1) + chunks[count - 1].items }
}

// Every index falls in some chunk, so only one plain list can match them.
proof fn chunks_decide_the_items<Item: Copy>(list: ChunkedList<Item>, items: [Item]) {
  require are_chunks_of(list.chunks, items)
  claim identical(list.items(), items)
}
