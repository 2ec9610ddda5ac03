// The panel in the top left: which orchard this is, the time of year, and how fast it passes.
import icons { Icon }
import page
import widgets/menus { Menu, MenuItem }
import ./book_pages { BookButton }
import ./guide { Guide }
import ./rules/plans { Plan }
import ./rules/seasons { Season }
import ./session { Pace }

// A tooltip keeps the words that it opened with. So if a season's is showing as the tips change, a
// new key closes it.
pub var tip_renewals = 0
live all_tips = Season.all.map(tip_for)

task renew_tip {
  restart on @all_tips

  if page.exists(".season[aria-describedby], .season [aria-describedby]") { @tip_renewals += 1 }
}

pub view Calendar() {
  live year = session.world.year

  <section class="panel calendar" aria-label="Calendar">
    <div class="line">
      <h1>"Pollen Between the Rows"</h1>
      <BookButton/>
      <Menu class="ghost small">
        view label() { "New orchard" <Icon name={icons.chevron_down}/> }
        for plan in Plan.all {
          <MenuItem on.click={session.start_over(plan)}>{plan.title}</MenuItem>
        }
      </Menu>
      <Guide/>
    </div>
    <div class="line">
      <span class="year">"Year {@year}"</span>
      for season in Season.all { <SeasonButton season={season}/> }
      <div class="paces">
        <PaceButton pace={:paused}><Icon name={icons.pause}/></PaceButton>
        <PaceButton pace={:slow}><Icon name={icons.snail}/></PaceButton>
        <PaceButton pace={:normal}><Icon name={icons.play}/></PaceButton>
        <PaceButton pace={:fast}><Icon name={icons.fast_forward}/></PaceButton>
      </div>
    </div>
  </section>
}

fn tip_for(season: Season) -> Text {
  if session.hurries_into_next_year(season) { return "Hurry on to next year's {season.name}" }
  "Hurry on to {season.name}"
}

view SeasonButton(season: Season) {
  live is_current = session.world.season() == season
  live tip = tip_for(season)
  live percent =
    ((session.world.now - season.start()) * 100 / (season.end() - season.start())).clamp(0, 100)

  <button
    class="ghost small season"
    aria-current={if @is_current { "time" } else { none }}
    data-tip={@tip}
    on.click={session.hurry_to(season)}
  >
    {season.title}
    <i style.width="{@percent}%"></i>

    // This covers the button, so that a pointer that's resting there comes upon the new tip.
    <span key={@tip_renewals} data-tip={@tip}></span>
  </button>
}

view PaceButton(pace: Pace, children: view()) {
  <button
    class="ghost small icon"
    aria-label={pace.title}
    aria-pressed={session.pace == pace}
    data-tip={pace.title}
    on.click={session.set_pace(pace)}
  >
    children()
  </button>
}
