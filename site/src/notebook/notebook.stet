// The readings that are kept, and which one goes when there's no more room.
import json { Json }
import ../reading { Reading }
import ./renumbering { Renumbering }

// The claims say 100 on purpose, so that a slip in this constant can't change them too.
pub const capacity = 100

// `slab` is the slab's number, and `is_automatic` says whether the autopilot was on.
pub data Entry { key id: Int, slab: Int, is_automatic: Bool, reading: Reading }

// `entries` has the oldest first. The two counts go on rising, whatever is dropped or cleared.
pub type Notebook {
  pub readonly entries: List<Entry> = [],
  pub readonly last_slab: Int = 0,
  pub readonly last_id: Int = 0,
}
  claim @entries.size <= 100
  // So a new slab or a new entry is never mistaken for one that's here.
  claim every entry in @entries { entry.slab <= @last_slab and entry.id <= @last_id }
  claim every method { @last_slab >= old @last_slab and @last_id >= old @last_id }
  // Nothing alters an entry. Each is either just as it was, or has an id that's never been used.
  claim every method {
    every entry in @entries { entry.id > old @last_id or (old @entries).has(entry) }
  }

pub Notebook is Json

pub fn Notebook.new() -> Notebook { Notebook {} }

// `slab` is none at a slab's first reading. This returns the number to give for its later ones.
pub fn Notebook.write(edit self, reading: Reading, slab: Int?, is_automatic: Bool) -> Int {
  claim result == (slab else old @last_slab + 1) and @last_slab == max(old @last_slab, result)
  claim is_what_stays(
    @entries,
    old @entries + [Entry { id: @last_id, slab: result, is_automatic, reading }],
  )

  // The autopilot never pushes out one of a person's, and a person's new one is always kept.
  claim if is_automatic {
    every entry in old @entries { entry.is_automatic or @entries.has(entry) }
  } else {
    @entries.last()?.reading == reading
  }

  number = slab else @last_slab + 1
  @last_slab = max(@last_slab, number)
  @last_id += 1
  @entries.push(Entry { id: @last_id, slab: number, is_automatic, reading })
  if @entries.size > capacity { drop_one(edit @entries) }
  number
}

fn drop_one(edit entries: List<Entry>) {
  entries.remove(entries.find_where(entry => entry.is_automatic) else 0)
}

// Beyond 100, the oldest of the autopilot's goes, or else the oldest of all.
spec fn is_what_stays(kept: [Entry], all: [Entry]) -> Bool {
  if all.size <= 100 { return kept == all }
  if not all.any(entry => entry.is_automatic) { return kept == all[1..] }
  any gone in 0..all.size {
    all[gone].is_automatic
      and not all[..gone].any(entry => entry.is_automatic)
      and kept == all[..gone] + all[gone + 1..]
  }
}

pub fn Notebook.clear(edit self) {
  claim @entries.is_empty() and @last_slab == old @last_slab

  @entries.clear()
}

// A tab changed `base` into `draft` and couldn't save that, and other tabs have changed `base` into
// this notebook. This makes the draft's changes here too, and says how its ids changed.
pub fn Notebook.merge(edit self, base: Notebook, draft: Notebook) -> Renumbering {
  claim @last_slab == max(old @last_slab, draft.last_slab)

  // Every entry that neither side dropped is kept, as far as the limit allows.
  claim every entry in old @entries {
    is_kept_if_it_fits(entry, @entries)
      or (base.entries.has(entry) and not draft.entries.has(entry))
  }

  claim every entry in draft.entries {
    entry.id <= base.last_id
      or is_kept_if_it_fits(Entry { ..entry, id: entry.id + result.rise }, @entries)
  }

  // What the draft dropped or cleared doesn't come back.
  claim every entry in @entries {
    entry.id > old @last_id or draft.entries.has(entry) or not base.entries.has(entry)
  }

  renumbering = Renumbering { last_shared: base.last_id, rise: max(@last_id - base.last_id, 0) }
  var entries = without_dropped(@entries, base, draft)
  insert_unsaved(edit entries, draft.entries, renumbering)
  self = Notebook {
    entries: within_capacity(entries),
    last_slab: max(@last_slab, draft.last_slab),
    last_id: max(@last_id, draft.last_id + renumbering.rise),
  }

  renumbering
}

// Leaves out the entries that the draft once had, and has dropped or cleared.
fn without_dropped(entries: [Entry], base: Notebook, draft: Notebook) -> List<Entry> {
  entries.filter(entry => draft.entries.has(entry) or not base.entries.has(entry))
}

// An unsaved entry goes just after the one that it followed in the draft, since any that the draft
// hasn't heard of are newer.
fn insert_unsaved(edit entries: List<Entry>, drafted: [Entry], renumbering: Renumbering) {
  var place = 0
  for done, entry in drafted {
    invariant every other in old entries { entries.has(other) }
    invariant every other in drafted[..done] {
      other.id <= renumbering.last_shared
        or entries.has(Entry { ..other, id: other.id + renumbering.rise })
    }

    if renumbering.is_unsaved(entry.id) {
      entries.insert(place, Entry { ..entry, id: renumbering.new_id(entry.id) })
      place += 1
    } else if entries.find(entry) is some(index) {
      place = index + 1
    }
  }
}

fn within_capacity(all: [Entry]) -> List<Entry> {
  claim result.size <= 100 and every entry in result { all.has(entry) }
  claim every entry in all { is_kept_if_it_fits(entry, result) }

  var kept = all.list()
  while kept.size > capacity {
    invariant every entry in all {
      kept.has(entry)
        or (kept.size >= 100 and (entry.is_automatic or not kept.any(other => other.is_automatic)))
    }

    drop_one(edit kept)
  }

  kept
}

// Only a full notebook drops an entry, and it drops a person's only if it has none of the
// autopilot's.
spec fn is_kept_if_it_fits(entry: Entry, kept: [Entry]) -> Bool {
  kept.has(entry)
    or (kept.size == 100 and (entry.is_automatic or not kept.any(other => other.is_automatic)))
}
