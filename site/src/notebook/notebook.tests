import json
import ./samples { by_hand, first_pass }

fn Notebook.slabs(self) -> List<Int> { @entries.map(entry => entry.slab) }

test "a slab gets the next number at its first reading, and Clear doesn't start them again" {
  var book = Notebook()
  expect book.write(first_pass(), none, false) == 1
  expect book.write(by_hand(), 1, false) == 1
  expect book.write(first_pass(), none, true) == 2
  expect book.slabs() == [1, 1, 2]
  expect book.entries.map(entry => entry.reading) == [first_pass(), by_hand(), first_pass()]
  expect json.try_decode<Notebook>(json.encode(book)) == book

  book.clear()
  expect book.write(first_pass(), none, false) == 3 and book.slabs() == [3]
}

test "a full notebook drops the autopilot's reading, then refuses its next, then drops my oldest" {
  var book = Notebook()
  for slab in 1..=100 { _ = book.write(first_pass(), none, is_automatic: slab == 50) }
  expect book.entries.size == 100

  _ = book.write(by_hand(), none, false)
  expect book.slabs() == List.filled_by(101, k => k + 1).filter(slab => slab != 50)

  before = book.entries
  _ = book.write(by_hand(), none, true)
  expect book.entries == before

  _ = book.write(by_hand(), 101, false)
  expect book.entries[..99] == before[1..] and book.entries[99].slab == 101
}

test "of several of the autopilot's readings, the oldest goes first" {
  var book = Notebook()
  for slab in 1..=103 {
    _ = book.write(first_pass(), none, is_automatic: slab % 20 == 0)
  }

  expect book.entries.filter(entry => entry.is_automatic).map(entry => entry.slab) == [80, 100]
  expect book.slabs()[0] == 1
}
