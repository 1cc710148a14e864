// A wild mine's first score, and how it's shared.
import test_tabs { BrowserTab, css, wait }
import ./copier { Copier }
import ./playing { load, make, open_game, start_over, way_to_finish, wild }

with test_tabs

fn scores(tab: BrowserTab) -> List<Text> { tab.texts(css(".notice .scores")) }

// Returns what was copied, with LINK in place of a whole link to S-1.
fn share(tab: BrowserTab) -> Text {
  tab.set_clipboard("")
  tab.click("Share")
  copied = tab.copied() else panic("it was set above")
  link = copied.lines().last() else panic("nothing was copied")
  expect link.starts_with("http")
    and link.ends_with("/?mine=S-1")
    and link.split('/').list().size == 4
  copied.replace(link, "LINK")
}

test "a first score counts the shoves that were wiped, and then never changes" {
  set_time_limit(2m)
  tab = open_game(address: "/?mine=S-1")
  expect share(tab) == "LINK" and tab.is_visible("Link copied.")
  five = way_to_finish(wild("S-1"), 5)
  make(tab, five[..3] + [five[0]])
  start_over(tab)
  tab.reload()
  make(tab, five[..4])

  load(tab, five[4].ballast)
  tab.type("Strength", "{five[4].strength}")
  tab.click("Shove")
  while tab.is_visible("Skip") {
    expect scores(tab).is_empty() and share(tab) == "LINK"
    wait(500ms)
  }

  both: List<Text> = ["Best: ★★★ 5 shoves, first score 8"]
  expect scores(tab) == both and tab.count(css(".scores .earned")) == 3
  challenge = "The Cart Chooses S-1: 8 shoves, par 7 ★★☆\nLINK"
  expect share(tab) == challenge
  start_over(tab)
  expect scores(tab) == both and share(tab) == challenge
  make(tab, way_to_finish(wild("S-1"), 6))
  expect tab.is_visible("Every chamber visited, in 6 shoves!") and scores(tab) == both
  expect share(tab) == challenge
}

test "a first score isn't shown while it's also the best" {
  set_time_limit(2m)
  tab = open_game(address: "/?mine=S-1")
  make(tab, way_to_finish(wild("S-1"), 6))
  expect scores(tab) == ["Best: ★★★ 6 shoves"]
  start_over(tab)
  make(tab, way_to_finish(wild("S-1"), 5))
  expect scores(tab) == ["Best: ★★★ 5 shoves, first score 6"]
}

data Refusing {}

Refusing is Copier {
  fn write(self, _text: Str) -> Copier.write { :refused }
}

test "if the browser won't copy, the text is shown instead" with Copier = Refusing {} {
  tab = open_game(address: "/?mine=S-1")
  make(tab, way_to_finish(wild("S-1"), 5))
  tab.click("Share")
  [score, link] = tab.value(css("textarea")).lines() else panic("it should have two lines")
  expect score == "The Cart Chooses S-1: 5 shoves, par 7 ★★★" and link.ends_with("/?mine=S-1")
  expect tab.count(css(".toast")) == 0
  tab.click("Close")
  expect tab.count(css("textarea")) == 0
}

test "the twelve have no first score, and nothing to share" {
  tab = open_game()
  playing.shove(tab, 24)
  start_over(tab)
  playing.win(tab, :first_shift)
  expect scores(tab).is_empty() and not tab.is_visible("Share")
  expect playing.listed(tab, :standings)[0] == "★★★ 3 shoves"
}

test "the help explains wild mines, and starting one over says what happens to its first score" {
  tab = open_game(address: "/?mine=S-1")
  tab.click("Help")
  for term in ["Wild mines", "First score", "Share"] {
    expect tab.texts(css(".legend dt")).has(term)
  }

  tab.click("Close")
  playing.shove(tab, 30)
  tab.click("Start over")
  expect tab.has_text(css("dialog"), "No shove is taken off your first score.")
}
