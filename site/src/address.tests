import test_tabs { css, wait }
import ./playing { enter, heading, load, open_game, shove, tally }

with test_tabs

const bad_link = "The link's code isn't a mine. A code looks like M-42."

test "a link opens the same mine in two browsers" {
  tabs = ["one", "other"].map(browser => open_game(address: "/?mine=L-9999", browser: browser))
  for tab in tabs {
    expect heading(tab) == "L-9999" and tally(tab) == "0 of 9 chambers; 0 shoves, par 13"
    load(tab, :sand)
    shove(tab, 30)
  }

  for part in [".sign", ".map .label", ".headline", ".report li"] {
    expect tabs[0].count(css(part)) > 0 and tabs[0].texts(css(part)) == tabs[1].texts(css(part))
  }
}

test "a tab stays in the mine that its address has, whatever another tab enters" {
  tab = open_game(address: "/?mine=L-9999")
  shove(tab, 30)
  other = open_game()
  expect heading(other) == "L-9999" and other.address() == "/?mine=L-9999"
  enter(other, :pay_dirt)
  expect other.address() == "/" and heading(open_game()) == "3. Pay Dirt"
  tab.reload()
  expect heading(tab) == "L-9999" and tab.is_visible("1 shove")
  expect tab.address() == "/?mine=L-9999" and heading(other) == "3. Pay Dirt"
}

test "a link's code is read as the field reads it, and the address then ends in the mine's name" {
  tab = open_game(address: each("/?mine=m42", "/?mine=%20m+0042%20", "/?mine=M-42&from=chat#top"))
  expect heading(tab) == "M-42" and tab.address() == "/?mine=M-42"
  expect not tab.is_visible(bad_link)
}

test "a bad code opens the mine last entered, with a message that can be dismissed" {
  address = each("/?mine=L-0", "/?mine=", "/?mine=pay_dirt", "/?mine=%ff")
  tab = open_game(address: address)
  expect heading(tab) == "1. First Shift" and tab.address() == "/"
  shove(tab, 24)
  wait(1m)
  expect tab.is_visible(bad_link)
  tab.click("Dismiss")
  expect not tab.is_visible(bad_link)

  tab.visit("/?mine=S-7")
  tab.visit(address)
  expect heading(tab) == "S-7" and tab.address() == "/?mine=S-7" and tab.is_visible(bad_link)
}

test "with no code, the mine last entered opens, or else First Shift with no message" {
  tab = open_game()
  kept = each(`"M-8"`, `"m8"`, `"nowhere"`, "7", "M-8")
  tab.store(:local, "level", kept)
  tab.visit("/")
  expect heading(tab) == (if kept == `"M-8"` { "M-8" } else { "1. First Shift" })
  expect tab.count(css("[role='alert']")) == 0
}
