// The panel in the top right. It follows the pollen until autumn, and then counts the apples.
import ./rules/census { Census }
import ./rules/harvest { Harvest }
import ./rules/tree { Variety }
import ./session

pub view Tally() {
  var census = Census {}
  var harvest = Harvest {}
  live is_ripe = session.world.season() is :autumn | :winter
  live last_harvest = session.world.last_harvest

  // There are too many grains to count on every frame. But it counts again at once when the words
  // change, so that summer's figures are never called the harvest, nor the harvest spring's fruit.
  task count {
    restart on @is_ripe
    loop {
      (@census, @harvest) = (Census.of(session.world.orchard), Harvest.of(session.world.orchard))
      await sleep(400ms)
    }
  }

  (apples, blossoms) = (@harvest.apples().with_commas(), @harvest.blossoms.with_commas())

  <section class="panel tally" aria-label="Tally">
    <p>
      <strong>{apples}</strong>
      " of {blossoms} blossoms "
      if @is_ripe { "became apples" } else { "have set fruit" }
      if @last_harvest is some(earlier) {
        <span class="muted">" · {earlier.with_commas()} last year"</span>
      }
    </p>
    if @is_ripe { <Fathers harvest={@harvest}/> } else { <Whereabouts census={@census}/> }
  </section>
}

view Whereabouts(census: Census) {
  <div class="figures">
    <span class="muted">"Pollen grains"</span>
    <Figure count={census.on_anthers}>"on anthers"</Figure>
    <Figure count={census.on_bees}>"on bees"</Figure>
    <Figure count={census.on_stigmas}>"on stigmas"</Figure>
    <Figure count={census.in_hives}>"in hives"</Figure>
    if census.lost > 0 { <Figure count={census.lost}>"lost"</Figure> }
  </div>
}

view Fathers(harvest: Harvest) {
  <div class="figures">
    <span class="muted">"Fathered by"</span>
    for variety in Variety.all {
      <Figure count={harvest.by_father[Int(variety)]}>
        <i class="swatch {variety.name}"></i>
        " {variety.title}"
      </Figure>
    }
  </div>
}

view Figure(count: Int, children: view()) {
  <div class="figure"><b>"{count.with_commas()} "</b><small>children()</small></div>
}
