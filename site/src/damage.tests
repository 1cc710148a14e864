// What the page does with a save that's damaged.
import test_tabs { BrowserTab, css }
import ./playing { open_game }

with test_tabs

fn open_with(save: Str) -> BrowserTab {
  tab = open_game()
  tab.store(:local, "progress", save)
  tab.reload()
  tab
}

fn tally(tab: BrowserTab) -> List<Text> { tab.texts(css(".tally strong")) }

// What the list of mines says under each one's name.
fn standings(tab: BrowserTab) -> List<Text> {
  tab.click(css(".level"))
  found = tab.texts(css(".mine small"))
  tab.click("Close")
  found
}

const bad_shove = """
  \{"attempts":\{
    "first_shift":\{"best":3,"shoves":[
      \{"strength":10,"ballast":"empty"},
      \{"strength":24,"ballast":"empty"},
      \{"strength":50,"ballast":"empty"}]},
    "long_drop":\{"shoves":[\{"strength":61,"ballast":"empty"}]}}}
  """

const bad_scores =
  `{"attempts":{"pay_dirt":{"best":-4},"dead_weight":{"best":0},"first_shift":{"best":2}}}`

test "a shove of 61 in the second mine doesn't cost the first its win" {
  tab = open_with(bad_shove)
  expect tally(tab) == ["3 of 3", "3 shoves"]
  playing.enter(tab, :long_drop)
  playing.shove(tab, 1)
  tab.reload()
  expect tally(tab) == ["1 of 4", "1 shove"] and standings(tab)[0] == "★★★ 3 shoves"
  expect tab.stored(:local, "progress.unread") == bad_shove
}

test "a best score under 1 is dropped, and any other is believed" {
  tab = open_with(bad_scores)
  expect standings(tab)[..4] == ["★★★ 2 shoves", "4 chambers", "5 chambers", "5 chambers"]
}
