import test_tabs { css, open_tab }
import ./helpers/reading { caption }

test "a hint only speaks of a grain to follow or trace while Follow is in hand" {
  for season in Season.all {
    expect hint(season, true).contains("grain") == (season is :spring | :autumn)
    expect not ["grain", "Click"].any(word => hint(season, false).contains(word))

    // The camera only leaves room for the longest of Follow's hints.
    expect hint(season, true).starts_with(hint(season, false))
  }
}

test "the hint changes with the tool in hand" with test_tabs {
  tab = open_tab("/")
  for tool in tab.texts(css(".toolbar button"))[1..] {
    tab.click(tool)
    expect caption(tab) == "A blossom needs pollen from another variety."
    tab.click("Follow")
    expect tab.has_text(css(".caption p"), "Click a bee to follow a grain, or plant some trees.")
  }
}
