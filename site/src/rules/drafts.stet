// The rigs that a canyon had before the one that's saved, so that saving over a rig doesn't lose
// it.
import ./rig { Rig }

// They're all written out again at each change, so there can't be many more.
const max_drafts = 100

// The drafts, oldest first, once `kept` has been saved in place of `replaced`.
pub fn after_saving(drafts: [Rig], replaced: Rig, kept: Rig) -> List<Rig> {
  claim replaced == kept or result.last() == replaced
  claim result.size <= 100
  claim if drafts.size < 100 {
    every draft in drafts { draft == kept or result.has(draft) }
  }

  var all = drafts.filter(draft => draft != replaced and draft != kept)
  if replaced != kept { all.push(replaced) }
  all[max(all.size - max_drafts, 0)..]
}
