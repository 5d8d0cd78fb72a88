// Which readings are plotted.
import ./notebook { Entry }
import ./renumbering { Renumbering }

// The claim says 3 on purpose, so that a slip in this constant can't change it too.
const most_picks = 3

// The ids of the entries, in the order that they were picked. One may have left the notebook since.
pub type Picks { ids: List<Int> = [] }
  claim @ids.size <= 3

pub fn Picks.new() -> Picks { Picks {} }

pub fn Picks.has(self, id: Int) -> Bool { @ids.has(id) }

// A fourth takes the place of the first, which may be a long way down the list.
pub fn Picks.toggle(edit self, id: Int, entries: [Entry]) {
  @ids.retain(picked => entries.any(entry => entry.id == picked))
  if @has(id) {
    @ids.retain(picked => picked != id)
  } else {
    if @ids.size == most_picks { @ids.remove(0) }
    @ids.push(id)
  }
}

pub fn Picks.follow(edit self, renumbering: Renumbering) {
  @ids = @ids.map(id => renumbering.new_id(id))
}

// With nothing picked, that's the newest.
pub fn Picks.plotted(self, entries: [Entry]) -> List<Entry> {
  picked = @ids.filter_map(id => entries.first_where(entry => entry.id == id))
  if picked.is_empty() and entries.last() is some(newest) { [newest] } else { picked }
}
