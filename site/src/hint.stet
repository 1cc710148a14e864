// A nudge for someone who has stopped finding chambers.
import ./jewels { jewel_in }
import ./rules/cart { Ballast, Launch, Strength }
import ./rules/logbook { Logbook }
import ./rules/mine { reaches }

const patience = 3
const vagueness = 10

data Lead { chamber: Int, ballast: Ballast, low: Strength, high: Strength }

// The range has a notch that's still dark, and that gets to the chamber.
spec fn pays_off(lead: Lead, book: Logbook) -> Bool {
  any launch: Launch {
    launch.ballast == lead.ballast
      and lead.low <= launch.strength <= lead.high
      and reaches(launch, lead.chamber, book.mine.maze)
      and not book.knows(launch)
  }
}

fn lead_for(book: Logbook) -> Lead? {
  spec shoves = book.bands.size
  spec is_stuck = shoves >= patience
    and every number in shoves - patience + 1..=shoves { not book.is_find(number) }
  claim (result is not none) == (is_stuck and not book.is_complete())
  claim if result is some(lead) {
    book.mine.maze.is_chamber(lead.chamber)
      and not book.has_visited(lead.chamber)
      and pays_off(lead, book)
      and lead.high - lead.low + 1 == vagueness
  }

  if book.bands.size - book.latest_find() < patience { return none }
  missing = book.missing_gems()
  gem = try missing.first()
  high = gem.launch.strength.round_up(vagueness)
  Lead { chamber: gem.chamber, ballast: gem.launch.ballast, low: high - vagueness + 1, high }
}

pub fn hint(book: Logbook) -> Text? {
  lead = try lead_for(book)
  jewel = jewel_in(lead.chamber, book.mine) else panic("every chamber has a gem")
  "Stuck? For the {jewel.label}, try {lead.ballast.label} somewhere from notch {lead.low} to {lead.high}."
}
