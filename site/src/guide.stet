// A button that opens a short guide to the orchard.
import icons { Icon }
import widgets/dialog { Dialog }
import widgets/shortcuts
import ./keys

pub view Guide() {
  var is_open = false

  <button class="ghost small icon" aria-label="How it works" on.click={@is_open = true}>
    <Icon name={icons.info}/>
  </button>
  if @is_open {
    <Dialog class="guide" aria-label="How it works" on.close={@is_open = false}>
      <h2 tabindex="-1" autofocus>"How the orchard works"</h2>
      <p>
        "A blossom only becomes an apple if it gets a grain of pollen from another variety. Bees "
        "know nothing of that. They hop to a blossom close by, and pass over any that still smells "
        "of a visitor, which you can see from close up as an unwinding ring."
      </p>
      <p>
        "Up to two grains rub off at each stop, and new ones rub on, so a bee's useful pollen soon "
        "runs out in a row of one variety. How few strangers does such an orchard need to bear "
        "well?"
      </p>
      <p>
        "The book compares plantings. Each autumn, it enters the harvest under the trees and hives "
        "that stood when the bees woke, a second and a half into spring. A year doesn't count if "
        "you change those later that spring, or if in summer you fell a tree that bloomed. So "
        "replant in autumn or winter. The book holds 50 plantings, and can plant any of them "
        "again. This browser keeps it, along with what's in the field."
      </p>
      <p>
        "With a variety or Clear in hand, each tree wears a badge in its own variety's color. To "
        "see a tree's family, point at it with Follow in hand, or hold a finger still on it."
      </p>
      <p>
        "Undo, or U, Ctrl+Z or ⌘Z, takes back your last click or drag, until the year turns. The "
        "clock doesn't go back, so it can't mend a year that doesn't count, or a harvest that's in."
      </p>
      <p>
        "To zoom, scroll, pinch or press + and −. To move around, drag with the right button or "
        "two fingers, or press the arrows."
      </p>
      <shortcuts.Sheet commands={keys.commands}/>
      <button on.click={@is_open = false}>"Back to the orchard"</button>
    </Dialog>
  }
}
