import ./field { Point }
import ./world { World }
import ./worlds { old_orchard }

// Each `step` to the right is another planting. The luck only changes the tree's shape.
pub fn lone_tree(step: Int, luck: Int = 1) -> Planting {
  var world = World(:bare_field, luck)
  _ = world.plant(:winesap, Point(500 + step, 500))
  world.planting()
}

pub fn book_of(trials: [(Planting, Size)]) -> Book {
  var book = Book()
  for (planting, apples) in trials { expect book.enter(:of(planting), apples) is none }
  book
}

fn names(book: Book) -> List<Text> { book.ranked().map(entry => entry.name()) }

test "an average is to the nearest apple, with halves up" {
  (harvests, figures): (List<Size>, (Int, Int, Int)) = each(
    ([0], (0, 0, 0)),
    ([2800, 2757], (2779, 2757, 2800)),
    ([2800, 2757, 2769], (2775, 2757, 2800)),
    ([0, 1, 1], (1, 0, 1)),
  )

  entry = book_of(harvests.map(apples => (old_orchard, apples))).entries[0]
  expect (entry.average(), entry.least(), entry.most()) == figures
}

test "plantings are ranked by the average that's shown, and then in order of entry" {
  (a, b, c) = (lone_tree(1), lone_tree(2), lone_tree(3))
  book = book_of([(a, 9), (old_orchard, 10), (b, 10), (c, 11), (a, 10), (b, 10), (b, 11)])
  expect names(book) == ["Planting 3", "Planting 1", "The old orchard", "Planting 2"]
}

test "a planting keeps the tints and shapes that it was first entered with" {
  (first, second) = (lone_tree(0), lone_tree(0, luck: 2))
  expect first != second
  expect book_of([(first, 1), (second, 2)]).entries
    == [Entry { planting: first, number: 1, harvests: [1, 2] }]
}

test "a harvest that's offered again still counts once, even if its planting has been removed" {
  var book = Book()
  for receipt in ["a", "b", "a"] { expect book.enter_once(receipt, :of(old_orchard), 7) is none }
  expect book.entries[0].harvests == [7, 7] and Book.read(json.encode(book)) == book
  book.remove(old_orchard)
  expect book.enter_once("b", :of(old_orchard), 7) is none and book.entries == []

  for k in 0..200 { _ = book.enter_once("{k}", :of(old_orchard), 7) }
  expect book.entries[0].harvests.size == 200 and book.receipts.size == 50
}

test "a spoiled year and a planting with no trees are left out" {
  var book = Book(), world = World(:bare_field, 1)
  _ = world.release_bees(Point(500, 500))
  expect book.enter(:spoiled, 5) == :spoiled and book.enter(:of(world.planting()), 0) is none
  expect book == Book()
}

test "a full book only takes harvests of its own plantings, until one is removed" {
  var book = book_of(List.filled_by(50, k => (lone_tree(k), Size(0))))
  expect book.enter(:of(lone_tree(50)), 9) == :full and book.enter(:of(old_orchard), 9) == :full
  expect book.enter(:of(Plan.bare_field.planting()), 0) is none
  expect book.enter(:of(lone_tree(7)), 4) is none and names(book)[0] == "Planting 8"
  book.remove(lone_tree(49))
  expect book.enter(:of(lone_tree(49)), 9) is none and names(book)[0] == "Planting 51"
}

data Line { choice: Int, name: Text, harvests: List<Size> }
type Choice = Int where 0 <= it < 4

// A lone tree has 220 blossoms.
type Apples = Int where 0 <= it <= 220

// Here a planting is just a number, and 0 is the old orchard. A step with no apples is a removal.
test "the book agrees with one that's kept by hand" (steps: List<(Choice, Apples?)>) {
  plantings = [old_orchard, lone_tree(1), lone_tree(2), lone_tree(3)]
  var book = Book(), lines = List<Line>(), numbered = 0
  for (choice, harvest) in steps {
    apples = harvest else {
      book.remove(plantings[choice])
      lines.retain(line => line.choice != choice)
      continue
    }

    expect book.enter(:of(plantings[choice]), apples) is none
    if not lines.any(line => line.choice == choice) {
      if choice > 0 { numbered += 1 }
      name = if choice > 0 { "Planting {numbered}" } else { "The old orchard" }
      lines.push(Line { choice, name, harvests: [] })
    }

    for edit line in lines {
      if line.choice == choice { line.harvests.push(apples) }
    }
  }

  expect book.entries.map(entry => (entry.name(), entry.planting, entry.harvests))
    == lines.map(line => (line.name, plantings[line.choice], line.harvests))
  expect Book.read(json.encode(book)) == book
}

type Stage = before | here | there | removed_here

// Two copies of a book go their own ways, and the one that's `there` is saved first.
test "a book takes in another's harvests, and renumbers only what it must" (
  steps: List<(Stage, Choice, Apples)>,
) {
  plantings = [old_orchard, lone_tree(1), lone_tree(2), lone_tree(3)]
  shared = steps.filter(step => step.0 is :before).map(step => (plantings[step.1], Size(step.2)))
  var saved = book_of(shared), draft = book_of(shared), pending = List<PendingHarvest>()
  for (stage, choice, apples) in steps {
    planting = plantings[choice]
    match stage {
      :before => {}
      :there => _ = saved.enter(:of(planting), apples)
      :here => {
        _ = draft.enter(:of(planting), apples)
        pending.push(PendingHarvest { planting, apples })
      }
      :removed_here => {
        draft.remove(planting)
        pending.retain(one => one.planting != planting)
      }
    }
  }

  var merged = copy saved
  for _ in 0..2 { expect merged.take_in("receipt", pending, draft) is none }
  expect Book.read(json.encode(merged)) == merged and merged.last_number >= draft.last_number
  for planting in plantings {
    [there, here, both] = [saved, draft, merged].map(
      book => book.entries.first_where(entry => entry.planting == planting)
    ) else panic("there are three")
    gained = pending.filter(one => one.planting == planting).map(one => one.apples)
    expect (both?.harvests else []) == (there?.harvests else []) + gained
    number = both?.number else continue
    if there is not none {
      expect number == there?.number
    } else if (here?.number else 0) > saved.last_number {
      expect number == here?.number
    } else {
      expect number > max(saved.last_number, draft.last_number)
    }
  }
}

test "a book that has filled up meanwhile takes in what it has room for" {
  var saved = book_of(List.filled_by(49, k => (lone_tree(k), Size(0))))
  trials: List<(Planting, Size)> = [
    (lone_tree(60), 1), (lone_tree(61), 2), (lone_tree(3), 3), (lone_tree(60), 4),
  ]
  pending = trials.map(((planting, apples)) => PendingHarvest { planting, apples })
  expect saved.take_in("receipt", pending, book_of(trials)) == :filled_meanwhile
  expect saved.entries.size == 50 and saved.entries[3].harvests == [0, 3]
  expect saved.entries[49] == Entry { planting: lone_tree(60), number: 50, harvests: [1, 4] }
}

test "however many harvests are taken in at once, another tab's receipt is kept" {
  var saved = Book()
  _ = saved.enter_once("theirs", :of(old_orchard), 7)
  _ = saved.take_in(
    "ours",
    List.filled(200, PendingHarvest { planting: old_orchard, apples: 8 }),
    Book(),
  )
  expect saved.has_receipt("theirs") and saved.entries[0].harvests.size == 201
}

test "a damaged entry is left out, and the rest of the book is kept" {
  saved = json.encode(book_of([(lone_tree(1), 7), (lone_tree(2), 8), (old_orchard, 9)]))
  (good, bad) = each(
    (`"x":502`, `"x":50`),
    (`"x":502`, `"x":501`),
    (`"x":502`, `"x":"far"`),
    (`"number":2`, `"number":1`),
    (`"number":2`, `"number":3`),
    (`"number":2`, `"number":0`),
    (`"number":2`, `"number":null`),
    ("[8]", "[]"),
    ("[8]", "[8,-1]"),
    ("[8]", "[8,221]"),
  )

  var book = Book.read(saved.replace(good, bad)) else panic("the whole book was lost")
  expect book.has_gaps and names(book) == ["The old orchard", "Planting 1"]
  expect book.enter(:of(lone_tree(2)), 10) is none and names(book)[0] == "Planting 3"
}

test "a book and a field are saved as the same text that they're read from" {
  field = `{"trees":[{"variety":"winesap","at":{"x":501,"y":500},"seed":44750}],"hives":[]}`
  entry = `{"planting":FIELD,"number":1,"harvests":[7]}`.replace("FIELD", field)
  saved = `{"entries":[ENTRY],"last_number":1,"receipts":["a"]}`.replace("ENTRY", entry)
  book = Book.read(saved) else panic("it can't be read")
  expect book.entries == [Entry { planting: lone_tree(1), number: 1, harvests: [7] }]
  expect json.encode(book) == saved and json.encode(lone_tree(1)) == field
}

test "rubbish isn't a book" {
  expect Book.read(each("", "rubbish", "null", "[]", `{}`, `{"entries":3,"last_number":0}`)) is none
}

test "only 50 of a saved book's plantings are read" {
  entries = List.filled_by(51, k => Entry { planting: lone_tree(k), number: k + 1, harvests: [0] })
  book = Book.read(json.fill(`{"entries":?,"last_number":51}`, entries)) else panic("it was lost")
  expect book.has_gaps and book.entries == entries[..50]
}
