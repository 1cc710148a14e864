// A nudge for someone who has stopped finding chambers.
import ./jewels { jewel_in }
import ./rules/logbook { Logbook }

const patience = 3
const vagueness = 10

pub fn hint(book: Logbook) -> Text? {
  if book.bands.size - book.latest_find() < patience { return none }
  missing = book.missing_gems()
  gem = try missing.first()
  jewel = try jewel_in(gem.chamber, book.mine)
  high = gem.launch.strength.round_up(vagueness)
  "Stuck? For the {jewel.label}, try {gem.launch.ballast.label} somewhere from notch {high - vagueness + 1} to {high}."
}
