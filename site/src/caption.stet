// The line above the toolbar, which says what the viewer is looking at.
import ./family { Family }
import ./following
import ./gardener
import ./rules/journey { Journey }
import ./rules/seasons { Season }
import ./session

// With any other tool than Follow, the click that a hint invites would change the field.
table hint(season: Season, can_follow: Bool) -> Str {
  :spring | true  => "A blossom needs pollen from another variety. Click a bee to follow a grain, or plant some trees."
  :spring | false => "A blossom needs pollen from another variety."
  :summer | _     => "The bees are going home, and apples are swelling under the leaves."
  :autumn | true  => "Each apple has the tint of the tree that fathered it. Click one to trace its grain."
  :autumn | false => "Each apple has the tint of the tree that fathered it."
  :winter | _     => "The orchard rests. Could a different planting bear more?"
}

const longest_hint = Season.all.map(season => hint(season, true)).max_by(words => words.size)

pub view Caption() {
  live season = session.world.season()
  live journey = following.journey()
  live pointed = family.under_pointer()

  // The camera keeps clear of this unseen box, so it doesn't stir when the caption changes.
  <div class="hint-room" data-longest={longest_hint}></div>
  <div class="panel caption">
    if @journey is some(journey) {
      <Story journey={journey} has_bees={@season is :spring}/>
    } else if @pointed is some(pointed) {
      <Portrait tree={pointed}/>
    } else {
      <p>{hint(@season, gardener.tool is :follow)}</p>
    }
  </div>
}

view Portrait(tree: Family) {
  <p>
    <i class="swatch {tree.variety.name}"></i>
    <b>" A {tree.variety.title} tree. "</b>
    "It has set {tree.borne.with_noun("apple", "apples")}, "
    "and fathered {tree.fathered} on other trees."
  </p>
}

view Story(journey: Journey, has_bees: Bool) {
  variety = journey.parent.variety

  <p role="status">
    <i class="swatch {variety.name}"></i>
    <b>" A {variety.title} grain. "</b>
    {journey.story()}
    if session.is_autumn_waiting() { <span class="muted">" Autumn will wait for you."</span> }
  </p>
  if has_bees {
    <button class="small" on.click={following.start_another()}>"Another grain"</button>
  }
  <button class="small" on.click={following.stop()}>"Let go"</button>
}
