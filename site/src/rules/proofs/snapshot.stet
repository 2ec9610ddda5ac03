// Two inductions, which show that Undo leaves the planting as it was.
part of snapshot

// If just the snapshot's trees are standing, they make the same list, whatever has come and gone.
pub proof fn same_standing(before: [Tree], after: [Tree]) {
  require before.size <= after.size
  require every id, tree in after {
    if before.get(id) is some(was) {
      tree.is_felled() == was.is_felled()
        and (tree.variety, tree.at, tree.seed) == (was.variety, was.at, was.seed)
    } else {
      tree.is_felled()
    }
  }

  claim standing(after) == standing(before)

  if after.is_empty() { return }
  last = after.size - 1
  same_standing(before[..min(last, before.size)], after[..last])
}

pub proof fn same_open(before: [Hive], after: [Hive]) {
  require before.size <= after.size
  require every id, hive in after {
    if before.get(id) is some(was) { hive == was } else { hive.is_closed }
  }

  claim open(after) == open(before)

  if after.is_empty() { return }
  last = after.size - 1
  same_open(before[..min(last, before.size)], after[..last])
}
