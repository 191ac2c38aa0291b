// A list that's kept in chunks, so that a change in the middle only moves one chunk's items.
//
// It isn't a tree of shared nodes, since those can't hold a borrowed item, such as a Str.

// A change moves half a chunk's items and renumbers half the chunks, on average. This size balances
// the two at about a million items.
const chunk_capacity = 1024

pub type ChunkedList<Item: Copy> { chunks: List<Chunk<Item>> }

// `start` is the index of the chunk's first item in the whole list. No chunk is empty.
type Chunk<Item: Copy> { start: Int, items: List<Item> }

fn Chunk.end(self) -> Int { @start + @items.size }

pub fn ChunkedList.of(take items: List<Item>) -> ChunkedList<Item> {
  var chunks = List<Chunk<Item>>()
  for at, item in take items {
    if edit chunks.last() is some(chunk) and chunk.items.size < chunk_capacity {
      chunk.items.push(item)
    } else {
      chunks.push(Chunk { start: at, items: [item] })
    }
  }

  ChunkedList { chunks }
}

pub fn ChunkedList.size(self) -> Int {
  if @chunks.last() is some(chunk) { chunk.end() } else { 0 }
}

pub fn ChunkedList.item(self, at: Int) -> read Item {
  proved require 0 <= at < @size()

  chunk = @chunks[@chunk_at(at)]
  chunk.items[at - chunk.start]
}

pub fn ChunkedList.list(self) -> List<Item> {
  var items = List<Item>()
  for chunk in @chunks { items.extend(chunk.items) }
  items
}

// How many items pass the test, if those all come before the rest. It's a binary search.
pub fn ChunkedList.partition_point(self, passes: pure fn(Item) -> Bool) -> Int {
  passed = @chunks.partition_point(chunk => passes(chunk.items[chunk.items.size - 1]))
  chunk = @chunks.get(passed) else return @size()
  chunk.start + chunk.items.partition_point(passes)
}

// Replaces the items from `from` up to but not including `to`. It's meant for a few new items.
pub fn ChunkedList.replace(edit self, from: Int, to: Int, take items: List<Item>) {
  proved require 0 <= from <= to <= @size()

  @remove_range(from, to)
  for offset, item in take items { @insert(from + offset, item) }
}

fn ChunkedList.insert(edit self, at: Int, take item: Item) {
  proved require 0 <= at <= @size()

  if @chunks.is_empty() {
    @chunks.push(Chunk { start: 0, items: [item] })
    return
  }

  index = @chunk_at(at)
  @chunks[index].items.insert(at - @chunks[index].start, item)
  renumber(edit @chunks, index + 1, 1)

  if @chunks[index].items.size > chunk_capacity {
    items = @chunks[index].items.split_off(chunk_capacity / 2)
    @chunks.insert(index + 1, Chunk { start: @chunks[index].end(), items })
  }
}

fn ChunkedList.remove_range(edit self, from: Int, to: Int) {
  proved require 0 <= from <= to <= @size()

  var end = to
  while from < end {
    index = @chunk_at(end - 1)
    start = max(from, @chunks[index].start)
    @remove_from_chunk(index, start, end)
    end = start
  }
}

fn ChunkedList.remove_from_chunk(edit self, index: Int, from: Int, to: Int) {
  start = @chunks[index].start
  @chunks[index].items.remove_range(from - start, to - start)
  renumber(edit @chunks, index + 1, from - to)
  if @chunks[index].items.is_empty() { _ = @chunks.remove(index) }
}

// The index of the last chunk that starts at or before an item's index.
fn ChunkedList.chunk_at(self, at: Int) -> Int {
  @chunks.partition_point(chunk => chunk.start <= at) - 1
}

fn renumber<Item: Copy>(edit chunks: List<Chunk<Item>>, first: Int, change: Int) {
  for index in first..chunks.size { chunks[index].start += change }
}
