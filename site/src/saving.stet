// Tells the gardener when the book or the field can't be read, or can't be saved.
import router
import widgets/toasts
import ./bookkeeper { time_to_notice }
import ./fieldkeeper

live is_damaged = bookkeeper.is_damaged or fieldkeeper.is_damaged

pub live has_anything_saved =
  bookkeeper.was_found or fieldkeeper.last_planting is not none or @is_damaged

var has_said_unsaved = false

task report_damage {
  run while @is_damaged

  toasts.show("Some of what was saved couldn't be read.", kind: :warning, duration: time_to_notice)
}

task guard_what_is_unsaved {
  run while bookkeeper.is_unsaved or fieldkeeper.is_unsaved

  if not @has_said_unsaved {
    @has_said_unsaved = true
    toasts.show(
      "This browser can't save, so the book only lasts for this visit.",
      kind: :warning,
      duration: time_to_notice,
    )
  }

  await router.ask_before_leaving("Leave without saving the book and the orchard?")
}
