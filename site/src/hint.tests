import ./code { MineSize, all_codes }
import ./jewels { jewels_on }
import ./levels { Level }
import ./rules/cart { all_launches }
import ./wild { dig_wild }

fn names_reached(launch: Launch, book: Logbook) -> List<Text> {
  jewels_on(book.mine.maze.run(launch).route, book.mine).map(jewel => "{jewel.label}")
}

fn after_shove(take book: Logbook, launch: Launch) -> Logbook {
  book.record(launch)
  book
}

test "in every mine, doing what a hint's words say finds the jewel that they name" {
  var ballasts_named = Set<Text>()
  wild = MineSize.all.flat_map(size => all_codes(size)[..3].map(code => dig_wild(code)))
  for mine in Level.all.map(level => level.mine()) + wild {
    var book = Logbook(mine)
    while not book.is_complete() {
      // This player misses in every way that there is, before each find.
      missing = book.missing_gems()
      for launch in all_launches() {
        if after_shove(book, launch).missing_gems() == missing { book.record(launch) }
      }

      words = hint(book) else {
        book.record(missing[0].launch)
        continue
      }

      [_, _, _, name, _, ballast, _, _, _, low, _, high] = words
          .replace(",", "")
          .replace(".", "")
          .split(' ')
          .list()
        else panic("the words have changed")
      expect missing.any(gem => jewel_in(gem.chamber, book.mine)?.label == name)
      found = all_launches().first_where(launch => {
        launch.ballast.label == ballast
          and number(low) <= launch.strength <= number(high)
          and names_reached(launch, book).has(name)
      })

      book.record(found else panic("this hint is no help: {words}"))
      ballasts_named.add(ballast)
    }

    for launch in all_launches() { book.record(launch) }
    expect hint(book) is none
  }

  expect ballasts_named.size == Ballast.all.size
}

fn number(word: Str) -> Int { word.to_int() else panic("not a notch") }
