// The orchard book, which lists each planting that has been tried with the harvests that it bore.
import json { Json }
import ./planting { Planting }
import ./plans { Plan }
import ./tree { blossoms_per_tree }
import ./trial { Trial }

const most_plantings = 50
const most_receipts = 50

// The planting is as it was first entered. A ready-made one has no `number`.
pub type Entry {
  pub readonly planting: Planting,
  pub readonly number: Int?,
  pub readonly harvests: List<Size>,
}
  claim not @planting.trees.is_empty() and not @harvests.is_empty()
  claim (@number is none) == (Plan.of(@planting) is not none)

pub Entry is Json

pub fn Entry.name(self) -> Text {
  if @number is some(number) { return "Planting {number}" }
  Plan.of(@planting)?.title else panic("only a ready-made planting has no number")
}

pub fn Entry.average(self) -> Int {
  // It's to the nearest apple, and halves go up.
  claim (2 * result - 1) * @harvests.size <= 2 * @harvests.sum() < (2 * result + 1) * @harvests.size

  (2 * @harvests.sum() + @harvests.size) / (2 * @harvests.size)
}

pub fn Entry.least(self) -> Int {
  claim @harvests.has(result) and every apples in @harvests { result <= apples }

  @harvests.min() else panic("an entry has a harvest")
}

pub fn Entry.most(self) -> Int {
  claim @harvests.has(result) and every apples in @harvests { result >= apples }

  @harvests.max() else panic("an entry has a harvest")
}

// The entries are in order of entry, and the `receipts` are those of the latest harvests. A book
// `has_gaps` if part of what was saved couldn't be read.
pub type Book {
  pub readonly entries: List<Entry> = [],
  last_number: Int = 0,
  receipts: List<Text> = [],
  pub readonly has_gaps: Bool = false,
}
  claim @entries.size <= 50
  // No planting is listed twice, and no two have the same number.
  // allow(slow-guard): there are at most 50.
  claim every later, entry in @entries {
    every earlier in 0..later {
      not @entries[earlier].planting.is_same_as(entry.planting)
        and (entry.number is none or @entries[earlier].number != entry.number)
    }
  }
  // A new number is above every one that's been used, even by a planting that has been removed.
  claim every entry in @entries { entry.number is not some(number) or number <= @last_number }
  claim every pub method { @last_number >= old @last_number }

pub Book is Json {
  is_saved = true
  skip has_gaps
}

pub fn Book.new() -> Book { Book {} }

pub fn Book.has(self, planting: Planting) -> Bool { @find(planting) is not none }

pub fn Book.has_receipt(self, receipt: Str) -> Bool { @receipts.has(receipt) }

fn Book.find(self, planting: Planting) -> Size? {
  @entries.find_where(entry => entry.planting.is_same_as(planting))
}

// Why a harvest was left out, where the gardener would look for it in vain.
pub table Omission | reason: Str {
  spoiled          | "The planting changed this year, so this harvest isn't in the book."
  full             | "The book is full, so this harvest isn't in it."
  filled_meanwhile | "The book is full, so a harvest that hadn't been saved is no longer in it."
}

// A harvest has a receipt of its own, so it's safe to offer it again if it may have been lost.
pub fn Book.enter_once(edit self, receipt: Str, trial: Trial, apples: Size) -> Omission? {
  claim if (old self).has_receipt(receipt) { result is none and identical(self, old self) }
  claim (result is none) == @has_receipt(receipt)
  claim if not (old self).has_receipt(receipt) { @has_entered(trial, apples, result, old self) }

  if @has_receipt(receipt) { return none }
  if @enter(trial, apples) is some(omission) { return omission }
  @keep_receipt(receipt)
  none
}

fn Book.keep_receipt(edit self, receipt: Str) {
  if @receipts.size >= most_receipts { _ = @receipts.remove(0) }
  @receipts.push(receipt)
}

fn Book.enter(edit self, trial: Trial, apples: Size) -> Omission? {
  claim @has_entered(trial, apples, result, old self) and @receipts == old @receipts

  if trial is :spoiled { return :spoiled }
  :of(planting) = trial else return none
  if planting.trees.is_empty() { return none }
  if @find(planting) is some(at) {
    @entries[at].harvests.push(apples)
    return none
  }

  if @entries.size == most_plantings { return :full }
  is_ready_made = Plan.of(planting) is not none
  if not is_ready_made { @last_number += 1 }
  number = if is_ready_made { none } else { some(@last_number) }
  @entries.push(Entry { planting, number, harvests: [apples] })
  none
}

spec fn Book.has_entered(
  self,
  trial: Trial,
  apples: Size,
  omission: Omission?,
  before: Book,
) -> Bool {
  match trial {
    :of(planting) if not planting.trees.is_empty() => {
      if before.has(planting) or before.entries.size < 50 {
        omission is none and @has_gained(planting, apples, before)
      } else {
        omission == :full and @entries == before.entries
      }
    }
    :spoiled => omission == :spoiled and @entries == before.entries
    else => omission is none and @entries == before.entries
  }
}

// The harvest has gone once under its own planting, which is added if it's new, and under no other.
spec fn Book.has_gained(self, planting: Planting, apples: Size, before: Book) -> Bool {
  (every at, was in before.entries {
    @entries.get(at) is some(entry)
      and (entry.planting, entry.number) == (was.planting, was.number)
      and if was.planting.is_same_as(planting) {
        entry.harvests == was.harvests + [apples]
      } else {
        entry.harvests == was.harvests
      }
  })
    and if before.has(planting) {
      @entries.size == before.entries.size
    } else {
      @entries.size == before.entries.size + 1
        and @entries.last() is some(entry)
        and entry.planting == planting
        and entry.harvests == [apples]
        and entry.number
          == if Plan.of(planting) is none { some(before.last_number + 1) } else { none }
    }
}

// One year's harvest, and the planting that bore it.
pub data Yield { planting: Planting, apples: Size }

// Takes in the harvests that another copy of the book, the `draft`, has gained since the two
// parted. They share one receipt, so that however many there are they don't push out anyone else's.
pub fn Book.take_in(edit self, receipt: Str, yields: [Yield], draft: Book) -> Omission? {
  spec is_new = not (old self).has_receipt(receipt)
  claim @has_receipt(receipt)
  claim if not is_new { result is none and identical(self, old self) }
  claim if is_new { @has_taken_in(yields, old @entries, old @last_number) }

  // A harvest is only left out of a full book, and then the result says so.
  claim if is_new { (result is none) == @has_every(yields) }
  claim result is none or @entries.size == 50

  if @has_receipt(receipt) { return none }
  last_used = @last_number
  @last_number = max(last_used, draft.last_number)
  var omission: Omission? = none
  for done, one in yields {
    invariant @last_number >= last_used and @has_taken_in(yields[..done], old @entries, last_used)
    invariant (omission is none) == @has_every(yields[..done])
    invariant omission is none or @entries.size == 50

    spec before = self
    if not @take_one(one, draft, last_used) { omission = :filled_meanwhile }

    // No earlier harvest was of a planting that has only now been listed.
    prove every at in before.entries.size..@entries.size {
      borne_by(yields[..done], @entries[at].planting).is_empty()
    } by {
      has_borne_none(before, yields[..done], @entries[at].planting)
    }
  }

  @keep_receipt(receipt)
  omission
}

// Returns false if there's no room. A planting that's new here keeps the number that the draft gave
// it, if that's above the `last_used`.
fn Book.take_one(edit self, one: Yield, draft: Book, last_used: Int) -> Bool {
  proved require last_used <= @last_number
  claim @has_taken_in([one], old @entries, last_used) and @last_number >= old @last_number
  claim result == @has_every([one]) and (result or @entries.size == 50)

  if draft.find(one.planting) is some(at) {
    entry = Entry { ..draft.entries[at], harvests: [one.apples] }
    if entry.number is some(number) and number > last_used and @could_have(entry) {
      @entries.push(entry)
      return true
    }
  }

  @enter(:of(one.planting), one.apples) is none
}

// A planting with no trees is never listed.
spec fn Book.has_every(self, yields: [Yield]) -> Bool {
  every one in yields { one.planting.trees.is_empty() or @has(one.planting) }
}

// Each planting has gained just its own harvests, and each of them once. Those that were listed
// keep their places and numbers, and the others have numbers that hadn't been used.
spec fn Book.has_taken_in(self, yields: [Yield], before: [Entry], last_used: Int) -> Bool {
  @entries.size >= before.size and every at, entry in @entries {
    if before.get(at) is some(was) {
      (entry.planting, entry.number) == (was.planting, was.number)
        and entry.harvests == was.harvests + borne_by(yields, entry.planting)
    } else {
      entry.harvests == borne_by(yields, entry.planting)
        and (entry.number is not some(number) or number > last_used)
    }
  }
}

spec fn borne_by(yields: [Yield], planting: Planting) -> [Size] {
  yields.filter(one => one.planting.is_same_as(planting)).map(one => one.apples)
}

// If a book lists every harvest's planting, then one that it doesn't list has borne none of them.
proof fn has_borne_none(book: Book, yields: [Yield], planting: Planting) {
  require book.has_every(yields) and not book.has(planting) and not planting.trees.is_empty()
  claim borne_by(yields, planting).is_empty()

  prove every one in yields { not one.planting.is_same_as(planting) }
}

pub fn Book.remove(edit self, planting: Planting) {
  claim @entries == (old @entries).filter(entry => not entry.planting.is_same_as(planting))

  @entries.retain(entry => not entry.planting.is_same_as(planting))
}

// The highest average comes first, and ties stay in order of entry.
pub fn Book.ranked(self) -> List<Entry> {
  claim is_permutation(result, @entries)
  claim every at in 1..result.size { result[at - 1].average() >= result[at].average() }
  claim keeps_ties(result, @entries, (a, b) => a.average() > b.average())

  @entries.sorted_by(entry => -entry.average())
}

// A saved book, before its entries have been read.
data Unread { entries: List<json.RawJson>, last_number: u32, receipts: List<Text> = [] }
Unread is Json

// Each entry is read by itself, so that a bad one doesn't take the others with it.
pub fn Book.read(text: Str) -> Book? {
  saved = try json.try_decode<Unread>(text)
  var book = Book { last_number: saved.last_number, receipts: saved.receipts }
  for unread in saved.entries {
    if json.try_decode<Entry>(unread.text()) is some(entry) and book.could_have(entry) {
      book.entries.push(entry)
    } else {
      book.has_gaps = true
    }
  }

  book
}

// Whether this might really have been the book's next entry.
fn Book.could_have(self, entry: Entry) -> Bool {
  is_number_free = entry.number is not some(number)
    or (1 <= number <= @last_number and @entries.all(other => other.number != number))

  is_number_free
    and @entries.size < most_plantings
    and not @has(entry.planting)
    and entry.harvests.all(apples => apples <= entry.planting.trees.size * blossoms_per_tree)
}
