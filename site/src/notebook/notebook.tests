import json
import ./samples { by_hand, first_pass }

fn Notebook.slabs(self) -> List<Int> { @entries.map(entry => entry.slab) }

test "a slab gets the next number at its first reading, and Clear doesn't start them again" {
  var book = Notebook()
  expect book.write(first_pass(), none, false) == 1
  expect book.write(by_hand(), 1, false) == 1
  expect book.write(first_pass(), none, true) == 2
  expect book.slabs() == [1, 1, 2]
  expect book.entries.map(entry => entry.reading) == [first_pass(), by_hand(), first_pass()]
  expect json.try_decode<Notebook>(json.encode(book)) == book

  book.clear()
  expect book.write(first_pass(), none, false) == 3 and book.slabs() == [3]
}

test "a notebook opens from the text that browsers already have" {
  entry = `{"id":7,"slab":3,"is_automatic":true,"reading":` + json.encode(first_pass()) + "}"
  text = `{"entries":[` + entry + `],"last_slab":4,"last_id":9}`
  book = json.try_decode<Notebook>(text) else panic("it can't be read")
  expect book.entries == [Entry { id: 7, slab: 3, is_automatic: true, reading: first_pass() }]
  expect book.last_slab == 4 and book.last_id == 9
}

test "a full notebook drops the autopilot's reading, then refuses its next, then drops my oldest" {
  var book = Notebook()
  for slab in 1..=100 { _ = book.write(first_pass(), none, is_automatic: slab == 50) }
  expect book.entries.size == 100

  _ = book.write(by_hand(), none, false)
  expect book.slabs() == List.filled_by(101, k => k + 1).filter(slab => slab != 50)

  before = book.entries
  _ = book.write(by_hand(), none, true)
  expect book.entries == before

  _ = book.write(by_hand(), 101, false)
  expect book.entries[..99] == before[1..] and book.entries[99].slab == 101
}

test "of several of the autopilot's readings, the oldest goes first" {
  var book = Notebook()
  for slab in 1..=103 {
    _ = book.write(first_pass(), none, is_automatic: slab % 20 == 0)
  }

  expect book.entries.filter(entry => entry.is_automatic).map(entry => entry.slab) == [80, 100]
  expect book.slabs()[0] == 1
}

// The first two are in a tab that can't save, and the others in one that can. `true` is the
// autopilot.
type Turn = write_here(Bool) | clear_here | write_there(Bool) | clear_there

// A slab's number, and whether the autopilot was on.
type Line = (Int, Bool)

fn Notebook.lines(self) -> List<Line> { @entries.map(entry => (entry.slab, entry.is_automatic)) }

// The hundred to keep are a person's before the autopilot's, and newer before older.
fn best_hundred(lines: [Line]) -> List<Line> {
  best = lines.sorted_by(((slab, is_automatic)) => (is_automatic, -slab))
  best[..min(100, best.size)].sorted()
}

test "a draft that's merged after each turn has both tabs' readings, oldest first, to the limit" (
  turns: List<Turn>,
  is_nearly_full: Bool,
) {
  set_time_limit(2m)
  reading = first_pass()
  var stored = Notebook()
  for slab in 1..=(if is_nearly_full { 98 } else { 2 }) {
    _ = stored.write(reading, none, is_automatic: slab == 2)
  }

  var draft = copy stored, expected = stored.lines()
  for index, turn in turns {
    base = copy stored
    slab = 100 + index
    match turn {
      :write_here(is_automatic) => {
        _ = draft.write(reading, slab, is_automatic)
        expected.push((slab, is_automatic))
      }
      :write_there(is_automatic) => {
        _ = stored.write(reading, slab, is_automatic)
        if stored.slabs().has(slab) { expected.push((slab, is_automatic)) }
      }
      :clear_here => {
        draft.clear()
        expected.clear()
      }
      :clear_there => stored.clear()
    }

    gone = base.lines().filter(line => not stored.lines().has(line))
    expected = best_hundred(expected.filter(line => not gone.has(line)))

    var merged = copy stored
    _ = merged.merge(base, draft)
    draft = merged
    expect draft.lines() == expected
    expect Set.of(draft.entries.map(entry => entry.id)).size == expected.size
  }
}

test "the autopilot's unsaved readings push out none of mine that another tab saved, nor they mine" {
  is_mine_saved = each(true, false)
  var stored = Notebook(), draft = Notebook()
  for _ in 0..100 {
    _ = stored.write(first_pass(), none, is_automatic: not is_mine_saved)
    _ = draft.write(by_hand(), none, is_automatic: is_mine_saved)
  }

  _ = stored.merge(Notebook(), draft)
  expect stored.lines() == List.filled_by(100, k => (k + 1, false))
}

test "an unsaved reading, and another tab's, both outlast a storage that was wiped" {
  var base = Notebook(), stored = Notebook()
  for _ in 0..3 { _ = base.write(first_pass(), none, false) }
  var draft = copy base
  _ = draft.write(first_pass(), none, false)
  _ = stored.write(by_hand(), none, false)
  _ = stored.merge(base, draft)
  expect stored.slabs() == [4, 1] and stored.write(first_pass(), none, false) == 5
}
