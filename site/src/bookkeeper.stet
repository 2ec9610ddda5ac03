// Keeps the orchard book. It only ever reads the world, so it can't change a flight or a harvest.
import widgets/dialog
import widgets/toasts
import ./rules/book { Book, Entry }
import ./rules/harvest { Harvest }
import ./rules/world { World }

// The gardener didn't ask for these notices, so they stay longer than a refusal does.
const time_to_notice = 10s

pub var book = Book()

pub fn enter_harvest(world: World) {
  apples = Size(Harvest.of(world.orchard).apples())
  if @book.enter(world.trial, apples) is some(omission) {
    toasts.show(omission.reason, duration: time_to_notice)
  }
}

pub action ask_to_remove(entry: Entry) {
  skip if running

  is_sure = await dialog.confirm(
    "Remove “{entry.name()}” from the book?",
    detail: "Its harvests will be lost. The field stays as it is.",
    accept: "Remove it",
    decline: "Keep it",
    is_destructive: true,
  )
  if is_sure { @book.remove(entry.planting) }
}
