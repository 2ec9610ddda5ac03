# Reviews

Nothing below is still open. Both bugs are fixed, and so are the unsaved book, the double click and the pinch. The owner has settled the other questions: the program stays as it is, and README.md gives them.

## 2027-01-08, at 86eec8d

One bug, in the layout. None was found in the simulation, the book or Undo.

### Bug: on a tablet, the zoom buttons cover part of "Clear"

- **Input:** a touch screen of 1024 by 768. Tap "Winesap", and then tap the end of the word "Clear", at (913, 731).
- **The right answer:** Clear is in hand and the camera stays still, since that point is on Clear's button. No button should lie over another.
- **What it did:** the label reads "Clea", with "+" over the rest. The tap zooms in and leaves Winesap in hand, so the next tap on a tree would replant it.

It's the same at 1024 by 1366. At 980 by 700, "+" and "−" cover nearly half of the button. The overlap is gone by 1080 wide, and wasn't seen with a mouse.

### For the owner to decide

README.md allows each of these, but they could hurt a gardener. Each was seen on the page.

1. **A stray drag as the year turns can't be undone at all.** At "Play", start dragging Clear along the top row in winter's last seconds, and finish in spring. All ten trees are gone, nine of them felled in the new year, and Undo is disabled. Should Undo at least bring back those nine?
2. **A tab can lose its planting without asking.** Clear a tree in one tab, start "Patchwork" in another, and reload the first. It opens on Patchwork, and its own planting, which wasn't in the book, is gone. Should closing ask when another tab has saved over the field?
3. **After one failed save, a tab may not save its book again.** Let storage be full for one tab's first autumn (2,800), and then free it. Enter two harvests of Patchwork in a second tab, and then another in the first (2,757). The first tab neither saves its two harvests nor lists Patchwork's, though the browser is saving again. It did warn once, and asks before closing, but its two are then lost. A tab by itself saves both. Should the two books be merged?
4. **A slip in spring spoils the year, even if it's undone while paused.** Pause as the page opens, clear a tree and press Undo. Autumn bears the untouched orchard's 2,800, but the book leaves it out, and the page says that the planting changed. Should an Undo with no time passed mend the year?
5. **A row that's felled in summer and put back in autumn has no apples.** For the second row, the harvest stays at 2,036 in place of 2,800, and nothing says why that row is bare. Should the page say so?
6. **Undone saplings use up the nursery.** Drag Winesaps along the third row and undo it, 18 times. The field is the old orchard still, but no tree can be planted until next spring, and the tally has 563,200 grains "lost". Should Undo give them back?
7. **A saved book that's cut short loses every planting.** With only its last byte missing, none of 50 is listed. The page says that "some" couldn't be read, and the next harvest starts a new book. The browser keeps the old text as `book.unread`, but the page has no way to get it back. Should it rescue what it can?

### What else was tried, and held

- **Undo, in Chromium:** drags that end outside the window, gain the right button, are cancelled or have the book opened over them. The keys in the book, the guide and a question, also after the focused line is removed. A capital U, and Ctrl+Z on a Russian keyboard. Clicking the disabled button, a two-finger tap, and shutting the menu or the book by clicking a tree.
- **The proved rules:** 24 random runs of strokes, Undos and waits, against a model of the planting, the settled harvest and each apple's father. Three crowded springs with felling and undoing, checking every landing against the marks, and the grains against the bees' coats.
- **The same harvests without Undo:** four runs of two years' random gardening bear the same as at 5707962, before Undo.
- **Saving:** reloading a bare field, an idle tab's year turning while another has replanted, and two tabs' harvests.
- **The page:** 150 random steps, and phone and tablet windows. No real phone or GPU was tried.

## 2027-01-08, a second look, at 427f8ad

This looked where the review above didn't: following a grain, what a click picks, the phone's other screens, and long runs. It found one small bug. No code has changed since that review, so its bug and questions still stand.

### Bug: a click on an apple can trace the apple behind it

- **Input:** a window of 985 by 700, with nothing saved. Pause, and go to Autumn. Point at (487, 423), and scroll to zoom all the way in. A red apple now lies over a purple one. With Follow in hand, click the red one at (503, 439), about 15 pixels inside its upper edge.
- **The right answer:** "A Winesap grain. After 3 stops and 5.7 m, …", which is what a click on its middle, at (519, 503), says. The hint promises "Each apple has the tint of the tree that fathered it. Click one to trace its grain."
- **What it did:** "A Black Oxford grain. After 12 stops and 10.1 m, …", with a trail to the wrong father. That's the purple apple's story.

Working from the apples' places and sizes, half of that autumn's 2,800 have such a patch. The patches are about 3% of all the apple that shows, and up to 30% of a single one.

### For the owner to decide

README.md doesn't rule these out, but they could hurt a gardener. Each was seen on the page.

1. **A double click that shuts the book or the menu also uses the tool.** In the first autumn, drag Clear along the bottom row, open the book, and double-click "Back to the orchard". The second click fells the tree behind that button. Undo brings back that tree alone, so the row is lost. A double click on "Patchwork" likewise fells a tree of the new orchard. Should the field ignore that second click?
2. **A pinch can fell a tree.** With Clear in hand on a phone, let one finger slide 15 pixels over a tree before the second lands. The tree goes, and that becomes the stroke to undo, in place of the one before it. Should a drag that turns into a pinch be taken back?
3. **A hive can be set down where it can hardly be seen.** In autumn, put one between two trees of a row, or 115 cm from a trunk. It's accepted, and at most a corner shows through the leaves, though it's part of the planting. A click with Clear on that side of the tree then takes the hive, and seems to do nothing. Should hives show through while Hive or Clear is in hand?
4. **On a phone that's on its side, the panels hide the ends of a traced path.** At 667 by 375, three of six traces ended with the apple or its father's blossom under a panel, and one of those hid both. Should the camera fit the path between the panels?
5. **"Another grain" goes back and forth between two grains while time stands still.** Trace an apple in autumn, and press N eight times: the same two stories take turns. In a paused spring, the same search fell into such a pair from 195 of 200 starts, by `stet eval`. Should it pass over those that it has just shown?
6. **P doesn't pause a hurry that began while paused.** Pause, click a season, and press P as the year races by. The pace becomes "Play". Should it stop the clock?
7. **With no WebGPU, the tools still work on the unseen field.** Under "This page needs a browser that has WebGPU", a drag with Clear felled eight trees, and that field was saved. Should the tools be off until there's a picture?

### What else was tried, and held

All of this was on the built page, in Chromium.

- **Long runs:** twelve years of 84 trees and ten hives, and six of the old orchard. Each year entered one harvest. The first run's memory stayed level, and so did the second's count of GPU buffers.
- **The largest year:** replanting those 84 trees in spring until the nursery ran out, and following a grain among them. No drag took a second.
- **A full book:** its order changing while it's open and while "Remove" is asking. The right planting was removed, and each map stayed with its line. It scrolls by the arrows once Tab has reached it, and never sideways, from 320 to 1920 wide.
- **Keys:** the browser's own shortcuts are left alone, and Ctrl+Shift+Z undoes nothing. Also French and German layouts, the number pad, a held E, and changing tools in the middle of a drag, which is still undone whole.
- **Phones:** the menu, the book and a grain's story at 360 by 640 and 667 by 375, and the guide, a question and a tree's family at the first of those. The fullest tally in 15 windows, and a pinch whose fingers meet.

The proved rules were read but not tried again. No real phone or GPU was tried.
