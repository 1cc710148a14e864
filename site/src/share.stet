// What "Share" copies. It's made from the code and the first score alone, so it has no launch.
import ./code { Code }
import ./mine_id { MineId }

pub fn share_text(code: Code, first: Int?, link: Str) -> Text {
  score = first else return link
  id = MineId.wild(code)
  stars = "★".repeat(id.stars(score)) + "☆".repeat(3 - id.stars(score))
  "The Cart Chooses {code.name()}: {score.with_noun("shove")}, par {id.par()} {stars}\n{link}"
}

test "the stars are the first score's" {
  (first, stars) = each((9, "★★★"), (10, "★★★"), (11, "★★☆"), (17, "★★☆"), (18, "★☆☆"))
  expect share_text(Code { size: :medium, number: 42 }, first, "LINK")
    == "The Cart Chooses M-42: {first} shoves, par 10 {stars}\nLINK"
}
