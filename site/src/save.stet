// Keeps the progress in the browser, where every tab shares it. progress/reading.stet has the way
// from the saved text to the progress and its messages.
import storage
import ./mine_id { MineId }
import ./progress { Progress }
import ./rules/cart { Launch }

// Two slots share one key, since a flawed save has to be both salvaged and kept aside, and a slot
// only keeps aside a text that it has refused.
// - `salvaged` takes any text, and is never written to.
// - `saved` refuses any damage or unknown name. It then goes on from its default, which is what was
//   salvaged, and copies the old text to "progress.unread" before it saves over it.
live salvaged = storage.slot("progress", Progress(), from_text: Progress.salvage)
live saved = storage.slot("progress", @salvaged.value, from_text: Progress.read_intact)

pub live progress = @saved.value

fn change(make_change: pure fn(edit Progress)) {
  // `saved` reads the newest text before a change, but falls back on `salvaged`, which may not have
  // heard of that text yet. Saving what it last heard of would lose the mines that were spared.
  @salvaged.read_again()
  @saved.change(make_change)
}

pub fn record(id: MineId, launch: Launch) { change(it => it.record(id, launch)) }

pub fn start_over(id: MineId) { change(it => it.start_over(id)) }

// This dismisses just the damage that the player was told of, and none that's newer.
pub fn dismiss_damage() {
  told = @progress.damaged()
  change(it => for id in told { it.dismiss_damage(id) })
}

pub fn dismiss_unread_part() { change(it => it.dismiss_unread_part()) }
