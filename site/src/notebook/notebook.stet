// The readings that are kept, and which one goes when there's no more room.
import json { Json }
import ../reading { Reading }

pub const capacity = 100

// `slab` is the slab's number, and `is_automatic` says whether the autopilot was on.
pub data Entry { key id: Int, slab: Int, is_automatic: Bool, reading: Reading }

// `entries` has the oldest first. The two counts go on rising, whatever is dropped or cleared.
pub type Notebook {
  pub readonly entries: List<Entry> = [],
  pub readonly last_slab: Int = 0,
  last_id: Int = 0,
}
  claim @entries.size <= 100
  // So a new slab or a new entry is never mistaken for one that's here.
  claim every entry in @entries { entry.slab <= @last_slab and entry.id <= @last_id }
  claim every method { @last_slab >= old @last_slab and @last_id >= old @last_id }
  // Nothing alters an entry. Each is either just as it was, or has an id that's never been used.
  claim every method {
    every entry in @entries { entry.id > old @last_id or (old @entries).has(entry) }
  }

pub Notebook is Json

pub fn Notebook.new() -> Notebook { Notebook {} }

// `slab` is none at a slab's first reading. This returns the number to give for its later ones.
pub fn Notebook.write(edit self, reading: Reading, slab: Int?, is_automatic: Bool) -> Int {
  claim result == (slab else old @last_slab + 1) and @last_slab == max(old @last_slab, result)
  claim is_what_stays(
    @entries,
    old @entries + [Entry { id: @last_id, slab: result, is_automatic, reading }],
  )

  // The autopilot never pushes out one of a person's, and a person's new one is always kept.
  claim if is_automatic {
    every entry in old @entries { entry.is_automatic or @entries.has(entry) }
  } else {
    @entries.last()?.reading == reading
  }

  number = slab else @last_slab + 1
  @last_slab = max(@last_slab, number)
  @last_id += 1
  @entries.push(Entry { id: @last_id, slab: number, is_automatic, reading })
  if @entries.size > capacity {
    @entries.remove(@entries.find_where(entry => entry.is_automatic) else 0)
  }

  number
}

// Beyond 100, the oldest of the autopilot's goes, or else the oldest of all.
spec fn is_what_stays(kept: [Entry], all: [Entry]) -> Bool {
  if all.size <= 100 { return kept == all }
  if not all.any(entry => entry.is_automatic) { return kept == all[1..] }
  any gone in 0..all.size {
    all[gone].is_automatic
      and not all[..gone].any(entry => entry.is_automatic)
      and kept == all[..gone] + all[gone + 1..]
  }
}

pub fn Notebook.clear(edit self) {
  claim @entries.is_empty() and @last_slab == old @last_slab

  @entries.clear()
}
