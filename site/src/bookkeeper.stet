// Keeps the orchard book, and has the browser save it and the planting in the field. It never sees
// the world, so it can't change a flight or a harvest.
import page
import router
import storage
import widgets/dialog
import widgets/toasts
import ./rules/book { Book, Entry }
import ./rules/planting { Planting }
import ./rules/plans { Plan }
import ./rules/trial { Trial }

// The gardener didn't ask for these notices, so they stay longer than a refusal does.
const time_to_notice = 10s

// Two tabs' saves can only cross within this time of each other.
const time_to_cross = 5s

data Offer { receipt: Text, trial: Trial, apples: Size, time: Moment }

live saved_book = storage.slot(
  "book",
  Book(),
  from_text: Book.read,
  shows_notice: false,
  on.outside_change: restore_harvest(),
)

// A slot only replaces rubbish with a value that isn't its default, so that isn't the old orchard.
live saved_field = storage.slot("field", Plan.bare_field.planting(), shows_notice: false)

pub live book = @saved_book.value
pub live last_planting = @saved_field.found

live is_damaged = @saved_book.is_unreadable or @book.has_gaps or @saved_field.is_unreadable

pub live has_anything_saved =
  @saved_book.found is not none or @saved_field.found is not none or @is_damaged

var has_said_unsaved = false
var last_offer: Offer? = none

task report_damage {
  run while @is_damaged

  toasts.show("Some of what was saved couldn't be read.", kind: :warning, duration: time_to_notice)
}

task guard_what_is_unsaved {
  run while @saved_book.has_failed or @saved_field.has_failed

  if not @has_said_unsaved {
    @has_said_unsaved = true
    toasts.show(
      "This browser can't save, so the book only lasts for this visit.",
      kind: :warning,
      duration: time_to_notice,
    )
  }

  await router.ask_before_leaving("Leave without saving the book and the orchard?")
}

pub fn save_field(planting: Planting) { @saved_field.set(planting) }

pub fn enter_harvest(trial: Trial, apples: Size) {
  make_offer(Offer { receipt: page.uuid(), trial, apples, time: Clock.now() })
}

// The change is made to the newest saved book, which may have another tab's harvests in it.
fn make_offer(offer: Offer) {
  @last_offer = offer
  omission = @saved_book.change(book => book.enter_once(offer.receipt, offer.trial, offer.apples))
    else return
  @last_offer = none
  toasts.show(omission.reason, duration: time_to_notice)
}

// A browser has no lock on what it saves, so another tab may have saved over this one's harvest
// before hearing of it.
fn restore_harvest() {
  offer = copy (@last_offer else return)
  if Clock.now() - offer.time < time_to_cross and not @book.has_receipt(offer.receipt) {
    make_offer(offer)
  }
}

pub action ask_to_remove(entry: Entry) {
  skip if running

  is_sure = await dialog.confirm(
    "Remove “{entry.name()}” from the book?",
    detail: "Its harvests will be lost. The field stays as it is.",
    accept: "Remove it",
    decline: "Keep it",
    is_destructive: true,
  )
  if is_sure { @saved_book.change(book => book.remove(entry.planting)) }
}
