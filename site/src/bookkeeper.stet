// Keeps the orchard book. It only ever reads the world, so it can't change a flight or a harvest.
import widgets/toasts
import ./rules/book { Book }
import ./rules/harvest { Harvest }
import ./rules/world { World }

// The gardener didn't ask for these notices, so they stay longer than a refusal does.
const time_to_notice = 10s

pub var book = Book()

pub fn enter_harvest(world: World) {
  apples = Size(Harvest.of(world.orchard).apples())
  if @book.enter(world.trial, apples) is some(omission) {
    toasts.show(omission.reason, duration: time_to_notice)
  }
}
