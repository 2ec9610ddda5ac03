// Adding one tab's harvests to a book that another tab has saved.
part of book

// A harvest that the saved book may lack, and the planting that bore it.
pub data PendingHarvest { planting: Planting, apples: Size }

// Takes in the harvests that another copy of the book, the `draft`, has gained since the two
// parted. They share one receipt, so that however many there are they don't push out anyone else's.
pub fn Book.take_in(edit self, receipt: Str, pending: [PendingHarvest], draft: Book) -> Omission? {
  spec is_new = not (old self).has_receipt(receipt)
  claim @has_receipt(receipt)
  claim if not is_new { result is none and identical(self, old self) }
  claim if is_new { @has_taken_in(pending, old @entries, old @last_number) }

  // A harvest is only left out of a full book, and then the result says so.
  claim if is_new { (result is none) == @has_every(pending) }
  claim result is none or @entries.size == 50

  if @has_receipt(receipt) { return none }
  last_used = @last_number
  @last_number = max(last_used, draft.last_number)
  var omission: Omission? = none
  for done, one in pending {
    invariant @last_number >= last_used and @has_taken_in(pending[..done], old @entries, last_used)
    invariant (omission is none) == @has_every(pending[..done])
    invariant omission is none or @entries.size == 50

    spec before = self
    if not @take_one(one, draft, last_used) { omission = :filled_meanwhile }

    // No earlier harvest was of a planting that has only now been listed.
    prove every at in before.entries.size..@entries.size {
      borne_by(pending[..done], @entries[at].planting).is_empty()
    } by {
      has_borne_none(before, pending[..done], @entries[at].planting)
    }
  }

  @keep_receipt(receipt)
  omission
}

// Returns false if there's no room. A planting that's new here keeps the number that the draft gave
// it, if that's above the `last_used`, so that no number is used twice.
fn Book.take_one(edit self, one: PendingHarvest, draft: Book, last_used: Int) -> Bool {
  proved require last_used <= @last_number
  claim @has_taken_in([one], old @entries, last_used) and @last_number >= old @last_number
  claim result == @has_every([one]) and (result or @entries.size == 50)

  if draft.find(one.planting) is some(at) {
    entry = Entry { ..draft.entries[at], harvests: [one.apples] }
    if entry.number is some(number) and number > last_used and @has_place_for(entry) {
      @entries.push(entry)
      return true
    }
  }

  @enter(:of(one.planting), one.apples) is none
}

// A planting with no trees is never listed.
spec fn Book.has_every(self, pending: [PendingHarvest]) -> Bool {
  every one in pending { one.planting.trees.is_empty() or @has(one.planting) }
}

// Each planting has gained just its own harvests, and each of them once. Those that were listed
// keep their places and numbers, and the others have numbers that hadn't been used.
spec fn Book.has_taken_in(
  self,
  pending: [PendingHarvest],
  before: [Entry],
  last_used: Int,
) -> Bool {
  @entries.size >= before.size and every at, entry in @entries {
    if before.get(at) is some(was) {
      (entry.planting, entry.number) == (was.planting, was.number)
        and entry.harvests == was.harvests + borne_by(pending, entry.planting)
    } else {
      entry.harvests == borne_by(pending, entry.planting)
        and (entry.number is not some(number) or number > last_used)
    }
  }
}

spec fn borne_by(pending: [PendingHarvest], planting: Planting) -> [Size] {
  pending.filter(one => one.planting.is_same_as(planting)).map(one => one.apples)
}
