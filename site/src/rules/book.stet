// The orchard book, which lists each planting that has been tried with the harvests that it bore.
import json { Json }
import ./planting { Planting }
import ./plans { Plan }
import ./tree { blossoms_per_tree }
import ./trial { Trial }

part book/merging, book/reading, proofs/book

const most_plantings = 50
const most_receipts = 50

// The planting is as it was first entered. A ready-made one has no `number`.
pub type Entry {
  pub readonly planting: Planting,
  pub readonly number: Int?,
  pub readonly harvests: List<Size>,
}
  claim not @planting.trees.is_empty() and not @harvests.is_empty()
  claim (@number is none) == (Plan.of(@planting) is not none)

pub Entry is Json

pub fn Entry.name(self) -> Text {
  if @number is some(number) { return "Planting {number}" }
  Plan.of(@planting)?.title else panic("only a ready-made planting has no number")
}

pub fn Entry.average(self) -> Int {
  // It's to the nearest apple, and halves go up.
  claim (2 * result - 1) * @harvests.size <= 2 * @harvests.sum() < (2 * result + 1) * @harvests.size

  (2 * @harvests.sum() + @harvests.size) / (2 * @harvests.size)
}

pub fn Entry.least(self) -> Int {
  claim @harvests.has(result) and every apples in @harvests { result <= apples }

  @harvests.min() else panic("an entry has a harvest")
}

pub fn Entry.most(self) -> Int {
  claim @harvests.has(result) and every apples in @harvests { result >= apples }

  @harvests.max() else panic("an entry has a harvest")
}

// The entries are in order of entry, and the `receipts` are those of the latest harvests. A book
// `has_gaps` if part of what was saved couldn't be read.
pub type Book {
  pub readonly entries: List<Entry> = [],
  last_number: Int = 0,
  receipts: List<Text> = [],
  pub readonly has_gaps: Bool = false,
}
  claim @entries.size <= 50
  // No planting is listed twice, and no two have the same number.
  // allow(slow-guard): there are at most 50.
  claim every later, entry in @entries {
    every earlier in 0..later {
      not @entries[earlier].planting.is_same_as(entry.planting)
        and (entry.number is none or @entries[earlier].number != entry.number)
    }
  }
  // A new number is above every one that's been used, even by a planting that has been removed.
  claim every entry in @entries { entry.number is not some(number) or number <= @last_number }
  claim every pub method { @last_number >= old @last_number }

pub Book is Json {
  is_saved = true
  skip has_gaps
}

pub fn Book.new() -> Book { Book {} }

pub fn Book.has(self, planting: Planting) -> Bool { @find(planting) is not none }

pub fn Book.has_receipt(self, receipt: Str) -> Bool { @receipts.has(receipt) }

fn Book.find(self, planting: Planting) -> Size? {
  @entries.find_where(entry => entry.planting.is_same_as(planting))
}

// Whether an entry from elsewhere could be listed just as it is, with its own number.
fn Book.has_place_for(self, entry: Entry) -> Bool {
  is_number_free = entry.number is not some(number)
    or (1 <= number <= @last_number and @entries.all(other => other.number != number))

  is_number_free and @entries.size < most_plantings and not @has(entry.planting)
}

// Why a harvest was left out, where the gardener would look for it in vain.
pub table Omission | reason: Str {
  spoiled          | "The planting changed this year, so this harvest isn't in the book."
  full             | "The book is full, so this harvest isn't in it."
  filled_meanwhile | "The book is full, so a harvest that hadn't been saved is no longer in it."
}

// A harvest has a receipt of its own, so it's safe to offer it again if it may have been lost.
pub fn Book.enter_once(edit self, receipt: Str, trial: Trial, apples: Size) -> Omission? {
  claim if (old self).has_receipt(receipt) { result is none and identical(self, old self) }
  claim (result is none) == @has_receipt(receipt)
  claim if not (old self).has_receipt(receipt) { @has_entered(trial, apples, result, old self) }

  if @has_receipt(receipt) { return none }
  if @enter(trial, apples) is some(omission) { return omission }
  @keep_receipt(receipt)
  none
}

fn Book.keep_receipt(edit self, receipt: Str) {
  if @receipts.size >= most_receipts { _ = @receipts.remove(0) }
  @receipts.push(receipt)
}

fn Book.enter(edit self, trial: Trial, apples: Size) -> Omission? {
  claim @has_entered(trial, apples, result, old self) and @receipts == old @receipts

  if trial is :spoiled { return :spoiled }
  :of(planting) = trial else return none
  if planting.trees.is_empty() { return none }
  if @find(planting) is some(at) {
    @entries[at].harvests.push(apples)
    return none
  }

  if @entries.size == most_plantings { return :full }
  is_ready_made = Plan.of(planting) is not none
  if not is_ready_made { @last_number += 1 }
  number = if is_ready_made { none } else { some(@last_number) }
  @entries.push(Entry { planting, number, harvests: [apples] })
  none
}

spec fn Book.has_entered(
  self,
  trial: Trial,
  apples: Size,
  omission: Omission?,
  before: Book,
) -> Bool {
  match trial {
    :of(planting) if not planting.trees.is_empty() => {
      if before.has(planting) or before.entries.size < 50 {
        omission is none and @has_gained(planting, apples, before)
      } else {
        omission == :full and @entries == before.entries
      }
    }
    :spoiled => omission == :spoiled and @entries == before.entries
    else => omission is none and @entries == before.entries
  }
}

// The harvest has gone once under its own planting, which is added if it's new, and under no other.
spec fn Book.has_gained(self, planting: Planting, apples: Size, before: Book) -> Bool {
  (every at, was in before.entries {
    @entries.get(at) is some(entry)
      and (entry.planting, entry.number) == (was.planting, was.number)
      and if was.planting.is_same_as(planting) {
        entry.harvests == was.harvests + [apples]
      } else {
        entry.harvests == was.harvests
      }
  })
    and if before.has(planting) {
      @entries.size == before.entries.size
    } else {
      @entries.size == before.entries.size + 1
        and @entries.last() is some(entry)
        and entry.planting == planting
        and entry.harvests == [apples]
        and entry.number
          == if Plan.of(planting) is none { some(before.last_number + 1) } else { none }
    }
}

pub fn Book.remove(edit self, planting: Planting) {
  claim @entries == (old @entries).filter(entry => not entry.planting.is_same_as(planting))

  @entries.retain(entry => not entry.planting.is_same_as(planting))
}

// The highest average comes first, and ties stay in order of entry.
pub fn Book.ranked(self) -> List<Entry> {
  claim is_permutation(result, @entries)
  claim every at in 1..result.size { result[at - 1].average() >= result[at].average() }
  claim keeps_ties(result, @entries, (a, b) => a.average() > b.average())

  @entries.sorted_by(entry => -entry.average())
}
