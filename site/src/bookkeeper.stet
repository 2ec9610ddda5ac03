// Keeps the orchard book, and has the browser save it. It never sees the world, so it can't change
// a flight or a harvest.
//
// A save can go wrong in two ways. The browser may refuse it, which `change_unsaved_book` makes
// good, or another tab's may cross it, which `mend_crossed_save` does.
import page
import storage
import widgets/dialog
import widgets/toasts
import ./rules/book { Book, Entry, Omission, PendingHarvest }
import ./rules/trial { Trial }

// The gardener didn't ask for these notices, so they stay longer than a refusal does.
pub const time_to_notice = 10s

const book_key = "book"

live saved_book = storage.slot(
  book_key,
  Book(),
  from_text: Book.read,
  shows_notice: false,
  on.outside_change: mend_crossed_save(),
)

pub live book = @saved_book.value
pub live was_found = @saved_book.found is not none
pub live is_damaged = @saved_book.is_unreadable or @book.has_gaps
pub live is_unsaved = @saved_book.has_failed

// The `harvests` that were new in this tab's last try at saving, and so would be lost either way.
// The `receipt` is the latest one's, and the `draft` is the book that gave them their numbers.
data Pending { harvests: List<PendingHarvest> = [], receipt: Text = "", draft: Book = Book() }

var pending = Pending {}

// What the browser held after that try. If it was refused, this tells whether another tab has saved
// since.
var left_stored: Text? = none

// When that try was. If it was accepted, another tab's save can only cross it within this time.
var tried_at = Clock.now()
const time_to_cross = 5s

pub fn enter_harvest(trial: Trial, apples: Size) {
  receipt = page.uuid()
  if change_book(book => book.enter_once(receipt, trial, apples)) is some(omission) {
    report(omission)
  } else if trial is :of(planting) {
    @pending.receipt = receipt
    @pending.harvests.push(PendingHarvest { planting, apples })
  }
}

pub action ask_to_remove(entry: Entry) {
  skip if running

  is_sure = await dialog.confirm(
    "Remove “{entry.name()}” from the book?",
    detail: "Its harvests will be lost. The field stays as it is.",
    accept: "Remove it",
    decline: "Keep it",
    is_destructive: true,
  )
  if is_sure { change_book(book => book.remove(entry.planting)) }
}

fn report(omission: Omission) { toasts.show(omission.reason, duration: time_to_notice) }

// The change is made to the newest saved book, which may have another tab's harvests in it.
fn change_book<R: Owned>(make_change: pure fn(edit Book) -> R) -> R {
  if @is_unsaved { return change_unsaved_book(make_change) }
  answer = @saved_book.change(make_change)

  // The save before this one went through, so its harvests are no longer pending.
  @pending.harvests = []
  note_try()
  answer
}

// A slot that has been refused no longer follows the saved book, so this has to.
fn change_unsaved_book<R: Owned>(make_change: pure fn(edit Book) -> R) -> R {
  has_another_saved = Storage.get(:local, book_key) != @left_stored
  var draft = if has_another_saved { saved_book_with_pending() } else { copy @book }
  answer = make_change(edit draft)
  @saved_book.set(draft)
  note_try()
  answer
}

// A browser has no lock on what it saves, so another tab may have saved over this one's harvests
// before hearing of them.
fn mend_crossed_save() {
  if @pending.harvests.is_empty() or @book.has_receipt(@pending.receipt) { return }
  if Clock.now() - @tried_at >= time_to_cross { return }
  @saved_book.set(saved_book_with_pending())
  note_try()
}

fn saved_book_with_pending() -> Book {
  var newest = Book.read(Storage.get(:local, book_key) else "") else Book()
  if newest.take_in(@pending.receipt, @pending.harvests, @pending.draft) is some(omission) {
    report(omission)
  }

  newest
}

// A harvest that has been removed or kept out is no longer pending.
fn note_try() {
  @pending.harvests.retain(one => @book.has(one.planting))
  @pending.draft = @book
  (@left_stored, @tried_at) = (Storage.get(:local, book_key), Clock.now())
}
