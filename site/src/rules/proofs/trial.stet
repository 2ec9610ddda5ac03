// An induction, which shows that gardening leaves a fair trial with the same trees.
part of trial

// Neither a sapling that misses the bloom nor a felling that loses no apple changes them.
pub proof fn same_bearers(before: [Tree], after: [Tree]) {
  require before.size <= after.size
  require every id, tree in after {
    if before.get(id) is some(was) {
      tree.is_in_harvest() == was.is_in_harvest()
        and (tree.variety, tree.at, tree.seed) == (was.variety, was.at, was.seed)
    } else {
      not tree.is_in_harvest()
    }
  }

  claim bearers(after) == bearers(before)

  if after.is_empty() { return }
  last = after.size - 1
  same_bearers(before[..min(last, before.size)], after[..last])
}
