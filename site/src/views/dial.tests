import test_tabs { css }
import ../eyesight { distance }
import ../playing { colored_notches, open_game, shove }
import ../rules/cart { Launch }

with test_tabs

test "a shove colors the whole range that shares its route, and no more" {
  tab = open_game()
  expect colored_notches(tab).is_empty()
  shove(tab, 24)
  expect colored_notches(tab) == playing.notches(20, 28)
  shove(tab, 19)
  expect colored_notches(tab) == playing.notches(19, 28)
  expect tab.count(css(".notch.untried")) == 50
}

test "each ballast has its own colors, and its own strip" {
  tab = open_game()
  shove(tab, 24)
  tab.click("Iron, 320 kg")
  expect colored_notches(tab).is_empty() and tab.texts(css(".face .speed")) == ["20 km/h"]
  shove(tab, 24)
  expect colored_notches(tab) == playing.notches(17, 36)
  expect tab.attribute(css(".strip-iron rect"), "x") == "17"
  expect tab.attribute(css(".strip-iron rect"), "width") == "20"
  expect tab.attribute(css(".strip-empty rect"), "width") == "9"
  expect tab.count(css(".strip-sand rect")) == 0
}

test "the buttons move a notch at a time, and stop at the ends" {
  tab = open_game()
  tab.type("Strength", "59")
  tab.click("Stronger")
  tab.click("Stronger")
  tab.click("Weaker")
  expect tab.texts(css(".strength")) == ["59"]
  tab.type("Strength", "1")
  tab.click("Weaker")
  expect tab.value("Strength") == "1"
}

test "the needle follows the pointer only while it's held down" {
  tab = open_game()
  face = tab.bounding_box(css(".face"))
  tab.point_at(css(".face"), 0.51 * face.width, 0.1 * face.height)
  expect tab.value("Strength") == "24"
  tab.pointer_down()
  expect tab.value("Strength") == "31"
  tab.point_at(css(".face"), 0.1 * face.width, 0.66 * face.height)
  expect tab.value("Strength") == "8"
  tab.pointer_up()
  tab.point_at(css(".face"), 0.9 * face.width, 0.66 * face.height)
  expect tab.value("Strength") == "8"
}

test "a press that just misses a button doesn't swing the needle" {
  tab = open_game()
  face = tab.bounding_box(css(".face"))
  tab.point_at(css(".face"), 0.66 * face.width, 0.9 * face.height)
  tab.pointer_down()
  tab.pointer_up()
  expect tab.value("Strength") == "24"
}

test "the needle points at the chosen notch" {
  tab = open_game()

  // Notch 53 is the one that's straight out to the right.
  shove(tab, 53)
  expect tab.attribute(css(".needle"), "transform") == "rotate(0)"
  expect tab.attribute(css(".notch[data-notch='53']"), "d") == "M250 144L280 144"
}

test "the fifth stall in Needle's Eye doesn't look like an untried notch" {
  shoves = [1, 10, 15, 16, 18, 19, 21, 22, 25].map(strength => Launch { strength, ballast: :empty })
  tab = playing.open_mine(:level(:needles_eye), shoves)
  stall = playing.tint_of(tab, ".notch[data-notch='25']")
  expect distance(stall, eyesight.untried) >= eyesight.least_from_untried
}

// A test can't see the pixels of a drawing, so this looks at the style sheets.
const page_styles: Str = embed "../../style.css"
const dial_styles: Str = embed "dial.css"
const strip_styles: Str = embed "ballast.css"

test "an untried notch has the color that the routes' colors are kept away from" {
  expect page_styles.contains("--untried: {eyesight.untried_hex};")
  expect dial_styles.contains(".untried \{ stroke: var(--untried); }")
  expect strip_styles.contains("background: var(--untried);")
  expect dial_styles.contains(".colored \{ stroke: currentColor;")
}

test "a stall's notches are broken into stripes, and no others are" {
  expect dial_styles.contains(".striped \{ stroke-dasharray:")
  expect dial_styles.split_text("dasharray").size == 2
}
