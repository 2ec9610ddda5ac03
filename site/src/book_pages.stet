// A button that opens the orchard book, and the book as it's read.
import fields
import icons { Icon }
import extra/data_table { Query, column }
import widgets/dialog { Dialog }
import ./bookkeeper
import ./rules/book { Entry }
import ./rules/field
import ./rules/planting { Planting }
import ./rules/tree { Variety }
import ./session

var is_open = false

pub fn open() { @is_open = true }

action plant_again(planting: Planting) {
  skip if running

  if await session.start_orchard_of(planting) { @is_open = false }
}

pub view BookButton() {
  <button class="ghost small open-book" on.click={open()}>
    <Icon name={icons.book_open}/>
    "Book"
  </button>
}

pub view BookPages() {
  if @is_open {
    <Dialog class="book" aria-label="Orchard book" on.close={@is_open = false}>
      <header>
        <h2 tabindex="-1" autofocus>"Orchard book"</h2>
        <button class="small" on.click={@is_open = false}>"Back to the orchard"</button>
      </header>
      if bookkeeper.book.entries.is_empty() {
        <p>
          "The book is empty. To fill it, leave the trees and hives alone from when the bees wake "
          "until autumn. That year's harvest is then entered here, under its planting."
        </p>
      } else {
        <Plantings entries={bookkeeper.book.ranked()}/>
      }
    </Dialog>
  }
}

// A table's rows have to be flat, so a line gives its entry by `rank`.
data Line {
  rank: Int,
  name: Text,
  trees: Int,
  hives: Int,
  harvests: Int,
  average: Int,
  least: Int,
  most: Int,
}

Line is fields.Fields

fn Line.new(rank: Int, entry: Entry) -> Line {
  Line {
    rank,
    name: entry.name(),
    trees: entry.planting.trees.size,
    hives: entry.planting.hives.size,
    harvests: entry.harvests.size,
    average: entry.average(),
    least: entry.least(),
    most: entry.most(),
  }
}

view Plantings(entries: [Entry]) {
  live lines = List.filled_by(entries.size, rank => Line(rank, entries[rank]))
  live columns = [
    column("name", "Planting", sortable: false),
    column("map", "Map", has_data: false),
    column("trees", "Trees", sortable: false),
    column("hives", "Hives", sortable: false),
    column("harvests", "Harvests", sortable: false),
    column("average", "Average", sortable: false),
    column("least", "Least", sortable: false),
    column("most", "Most", sortable: false),
    data_table.actions_column("Actions", width: 190),
  ]

  live table = data_table.table(@lines, line => line.name, @columns, Query { page_size: 50 })

  <data_table.Table table={@table} label="Plantings" class="plantings" cards={false}>
    view cell(line, field) {
      entry = entries.get(line.rank) else return
      match field {
        "name" => <Name name={line.name} planting={entry.planting}/>
        "map" => <LittleMap planting={entry.planting}/>
        "trees" => <Figure label="Trees" count={line.trees}/>
        "hives" => <Figure label="Hives" count={line.hives}/>
        "harvests" => <Figure label="Harvests" count={line.harvests}/>
        "average" => <strong><Figure label="Average" count={line.average}/></strong>
        "least" => <Figure label="Least" count={line.least}/>
        "most" => <Figure label="Most" count={line.most}/>
        else => <Actions entry={entry}/>
      }
    }
  </data_table.Table>
}

view Name(name: Str, planting: Planting) {
  <b>{name}</b>
  if planting.is_same_as(session.planting) { " " <span class="badge primary">"In the field"</span> }
}

// The label only shows in a narrow window, where the table has no header.
view Figure(label: Str, count: Int) {
  <small class="muted">"{label} "</small>
  "{count.with_commas()}"
}

view Actions(entry: Entry) {
  <div class="row">
    <button class="small plant-again" on.click={plant_again(entry.planting)}>"Plant again"</button>
    <button class="ghost small" on.click={bookkeeper.ask_to_remove(entry)}>"Remove"</button>
  </div>
}

fn varieties_in(planting: Planting) -> Text {
  Variety.all
    .map(variety => "{planting.trees.count(tree => tree.variety == variety)} {variety.title}")
    .join(", ")
}

view LittleMap(planting: Planting) {
  <svg
    class="map"
    viewBox="0 0 {field.width} {field.height}"
    role="img"
    aria-label="A map of the trees: {varieties_in(planting)}"
  >
    for k, tree in planting.trees key k {
      <circle class={tree.variety.name} cx={tree.at.x} cy={tree.at.y} r="140"/>
    }
    for k, hive in planting.hives key k {
      <rect x={hive.x - 60} y={hive.y - 60} width="120" height="120"/>
    }
  </svg>
}
