// Keeps the orchard book, and has the browser save it and the planting in the field. It never sees
// the world, so it can't change a flight or a harvest.
import json
import page
import router
import storage
import widgets/dialog
import widgets/toasts
import ./rules/book { Book, Entry, Omission, PendingHarvest }
import ./rules/planting { Planting }
import ./rules/plans { Plan }
import ./rules/trial { Trial }

// The gardener didn't ask for these notices, so they stay longer than a refusal does.
const time_to_notice = 10s

// Two tabs' saves can only cross within this time of each other.
const time_to_cross = 5s

const book_key = "book"
const field_key = "field"

// This tab's last try at saving. It offered the `book`, whose `pending` hadn't been saved before,
// and the browser was left with `stored`. The `receipt` is the last of those harvests'.
data Offer {
  receipt: Text = "",
  pending: List<PendingHarvest> = [],
  book: Book = Book(),
  stored: Text? = none,
  time: Moment,
}

live saved_book = storage.slot(
  book_key,
  Book(),
  from_text: Book.read,
  shows_notice: false,
  on.outside_change: restore_harvests(),
)

// A slot only replaces rubbish with a value that isn't its default, so that isn't the old orchard.
live saved_field = storage.slot(field_key, Plan.bare_field.planting(), shows_notice: false)

pub live book = @saved_book.value
pub live last_planting = @saved_field.found

live is_damaged = @saved_book.is_unreadable or @book.has_gaps or @saved_field.is_unreadable

pub live has_anything_saved =
  @saved_book.found is not none or @saved_field.found is not none or @is_damaged

var has_said_unsaved = false
var offer = Offer { time: Clock.now() }

// What the browser was left with when this tab last tried to save its field.
var stored_field: Text? = none

task report_damage {
  run while @is_damaged

  toasts.show("Some of what was saved couldn't be read.", kind: :warning, duration: time_to_notice)
}

task guard_what_is_unsaved {
  run while @saved_book.has_failed or @saved_field.has_failed

  if not @has_said_unsaved {
    @has_said_unsaved = true
    toasts.show(
      "This browser can't save, so the book only lasts for this visit.",
      kind: :warning,
      duration: time_to_notice,
    )
  }

  await router.ask_before_leaving("Leave without saving the book and the orchard?")
}

pub fn save_field(planting: Planting) {
  @saved_field.set(planting)
  @stored_field = Storage.get(:local, field_key)
}

// If another tab has saved its field since this one failed to, that's the newer, and it stays.
fn save_field_again() {
  stored = Storage.get(:local, field_key)
  newer = if stored == @stored_field { none } else { json.try_decode<Planting>(stored else "") }
  save_field(newer else copy @saved_field.value)
}

pub fn enter_harvest(trial: Trial, apples: Size) {
  receipt = page.uuid()
  if change_book(book => book.enter_once(receipt, trial, apples)) is some(omission) {
    report(omission)
  } else if trial is :of(planting) {
    @offer.receipt = receipt
    @offer.pending.push(PendingHarvest { planting, apples })
  }

  if @saved_field.has_failed { save_field_again() }
}

fn report(omission: Omission) { toasts.show(omission.reason, duration: time_to_notice) }

// The change is made to the newest saved book, which may have another tab's harvests in it. A slot
// that has failed no longer follows that book, so then this has to.
fn change_book<R: Owned>(make_change: pure fn(edit Book) -> R) -> R {
  if not @saved_book.has_failed {
    answer = @saved_book.change(make_change)
    note_offer([])
    return answer
  }

  var draft = if Storage.get(:local, book_key) == @offer.stored {
    copy @book
  } else {
    merged_book()
  }

  answer = make_change(edit draft)
  @saved_book.set(draft)
  note_offer(@offer.pending)
  answer
}

// What's saved now, with this tab's offer added.
fn merged_book() -> Book {
  var newest = Book.read(Storage.get(:local, book_key) else "") else Book()
  if newest.take_in(@offer.receipt, @offer.pending, @offer.book) is some(omission) {
    report(omission)
  }

  newest
}

// A harvest that has been removed or kept out isn't offered again.
fn note_offer(pending: [PendingHarvest]) {
  @offer = Offer {
    receipt: @offer.receipt,
    pending: pending.filter(one => @book.has(one.planting)),
    book: @book,
    stored: Storage.get(:local, book_key),
    time: Clock.now(),
  }
}

// A browser has no lock on what it saves, so another tab may have saved over this one's harvests
// before hearing of them.
fn restore_harvests() {
  if @offer.pending.is_empty() or @book.has_receipt(@offer.receipt) { return }
  if Clock.now() - @offer.time >= time_to_cross { return }
  @saved_book.set(merged_book())
  note_offer(@offer.pending)
}

pub action ask_to_remove(entry: Entry) {
  skip if running

  is_sure = await dialog.confirm(
    "Remove “{entry.name()}” from the book?",
    detail: "Its harvests will be lost. The field stays as it is.",
    accept: "Remove it",
    decline: "Keep it",
    is_destructive: true,
  )
  if is_sure { change_book(book => book.remove(entry.planting)) }
}
