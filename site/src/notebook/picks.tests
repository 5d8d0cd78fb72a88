import ./notebook { Notebook }
import ./samples { first_pass }

fn Picks.slabs(self, entries: [Entry]) -> List<Int> { @plotted(entries).map(entry => entry.slab) }

test "three readings can be picked, and one that leaves the notebook makes room for another" {
  var book = Notebook(), picks = Picks()
  expect picks.slabs(book.entries) == []
  for _ in 0..5 { _ = book.write(first_pass(), none, false) }
  entries = book.entries
  expect picks.slabs(entries) == [5]

  for index in [2, 0, 1] { picks.toggle(entries[index].id, entries) }
  expect picks.slabs(entries) == [3, 1, 2] and picks.slabs(entries[3..]) == [5]

  rest = entries[1..]
  picks.toggle(entries[3].id, rest)
  expect picks.slabs(rest) == [3, 2, 4]
  picks.toggle(entries[4].id, rest)
  expect picks.slabs(rest) == [2, 4, 5]
  picks.toggle(entries[3].id, rest)
  expect picks.slabs(rest) == [2, 5]
}
