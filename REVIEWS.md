# Reviews

## 2027-01-08, at 86eec8d

One bug, in the layout. None was found in the simulation, the book or Undo.

### Bug: on a tablet, the zoom buttons cover part of "Clear"

- **Input:** a touch screen of 1024 by 768. Tap "Winesap", and then tap the end of the word "Clear", at (913, 731).
- **The right answer:** Clear is in hand and the camera stays still, since that point is on Clear's button. No button should lie over another.
- **What it did:** the label reads "Clea", with "+" over the rest. The tap zooms in and leaves Winesap in hand, so the next tap on a tree would replant it.

It's the same at 1024 by 1366. At 980 by 700, "+" and "−" cover nearly half of the button. The overlap is gone by 1080 wide, and wasn't seen with a mouse.

### For the owner to decide

README.md allows each of these, but they could hurt a gardener. Each was seen on the page.

1. **A stray drag as the year turns can't be undone at all.** At "Play", start dragging Clear along the top row in winter's last seconds, and finish in spring. All ten trees are gone, nine of them felled in the new year, and Undo is disabled. Should Undo at least bring back those nine?
2. **A tab can lose its planting without asking.** Clear a tree in one tab, start "Patchwork" in another, and reload the first. It opens on Patchwork, and its own planting, which wasn't in the book, is gone. Should closing ask when another tab has saved over the field?
3. **After one failed save, a tab may not save its book again.** Let storage be full for one tab's first autumn (2,800), and then free it. Enter two harvests of Patchwork in a second tab, and then another in the first (2,757). The first tab neither saves its two harvests nor lists Patchwork's, though the browser is saving again. It did warn once, and asks before closing, but its two are then lost. A tab by itself saves both. Should the two books be merged?
4. **A slip in spring spoils the year, even if it's undone while paused.** Pause as the page opens, clear a tree and press Undo. Autumn bears the untouched orchard's 2,800, but the book leaves it out, and the page says that the planting changed. Should an Undo with no time passed mend the year?
5. **A row that's felled in summer and put back in autumn has no apples.** For the second row, the harvest stays at 2,036 in place of 2,800, and nothing says why that row is bare. Should the page say so?
6. **Undone saplings use up the nursery.** Drag Winesaps along the third row and undo it, 18 times. The field is the old orchard still, but no tree can be planted until next spring, and the tally has 563,200 grains "lost". Should Undo give them back?
7. **A saved book that's cut short loses every planting.** With only its last byte missing, none of 50 is listed. The page says that "some" couldn't be read, and the next harvest starts a new book. The browser keeps the old text as `book.unread`, but the page has no way to get it back. Should it rescue what it can?

### What else was tried, and held

- **Undo, in Chromium:** drags that end outside the window, gain the right button, are cancelled or have the book opened over them. The keys in the book, the guide and a question, also after the focused line is removed. A capital U, and Ctrl+Z on a Russian keyboard. Clicking the disabled button, a two-finger tap, and shutting the menu or the book by clicking a tree.
- **The proved rules:** 24 random runs of strokes, Undos and waits, against a model of the planting, the settled harvest and each apple's father. Three crowded springs with felling and undoing, checking every landing against the marks, and the grains against the bees' coats.
- **The same harvests without Undo:** four runs of two years' random gardening bear the same as at 5707962, before Undo.
- **Saving:** reloading a bare field, an idle tab's year turning while another has replanted, and two tabs' harvests.
- **The page:** 150 random steps, and phone and tablet windows. No real phone or GPU was tried.
