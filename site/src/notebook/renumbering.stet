// Why an unsaved entry's id can change.
//
// A tab gives each new entry the next id that it knows of. So while one tab can't save, it and the
// others all go on from `last_shared`, and use the same ids. When their notebooks are merged, the
// saved entries keep their ids, and the unsaved ones go up by `rise`, which takes them past those.
// Anything else that holds an id, as a pick does, has to follow.
pub data Renumbering { last_shared: Int, rise: Int }

pub fn Renumbering.is_unsaved(self, id: Int) -> Bool { id > @last_shared }

pub fn Renumbering.new_id(self, id: Int) -> Int {
  if @is_unsaved(id) { id + @rise } else { id }
}
