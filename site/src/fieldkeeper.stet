// Has the browser save the planting that's in the field.
import json
import storage
import ./rules/planting { Planting }
import ./rules/plans { Plan }

const field_key = "field"

// A slot only replaces rubbish with a value that isn't its default, so that isn't the old orchard.
live saved_field = storage.slot(field_key, Plan.bare_field.planting(), shows_notice: false)

pub live last_planting = @saved_field.found
pub live is_damaged = @saved_field.is_unreadable
pub live is_unsaved = @saved_field.has_failed

// What the browser held after this tab last tried to save.
var left_stored: Text? = none

pub fn save(planting: Planting) {
  @saved_field.set(planting)
  @left_stored = Storage.get(:local, field_key)
}

// If another tab has saved its field since this one failed to, that's the newer, and it stays.
pub fn retry_if_unsaved() {
  if not @is_unsaved { return }
  stored = Storage.get(:local, field_key)
  newer = if stored == @left_stored { none } else { json.try_decode<Planting>(stored else "") }
  save(newer else copy @saved_field.value)
}
