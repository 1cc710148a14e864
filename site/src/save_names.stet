// Looks through a save for whatever reading it would pass over without a word.
import json { Node }
import ./mine_id { MineId }

const attempt_names: List<Text> = ["shoves", "best", "first", "wiped", "was_damaged"]
const shove_names: List<Text> = ["strength", "ballast"]

// That's a name that the game doesn't know, or a flag that it can't read.
pub fn has_unread_part(save: Node) -> Bool {
  any_member(save, (name, value) => match name {
    "attempts" => any_member(
      value,
      (mine, entry) => MineId.from_name(mine) is none or entry_has_unknown_name(entry),
    )
    "was_unreadable" | "was_partly_unread" => value.has_value() and value.as_bool() is none
    else => true
  })
}

fn entry_has_unknown_name(entry: Node) -> Bool {
  any_member(entry, (name, value) => {
    shoves = if name == "shoves" { value.as_list() else json.no_items } else { json.no_items }
    not attempt_names.has(name) or shoves.any(shove => shove_has_unknown_name(shove))
  })
}

// A shove that has lost one of its own names is damage, and is told just as that.
fn shove_has_unknown_name(shove: Node) -> Bool {
  shove_names.all(name => shove.get(name) is not none)
    and any_member(shove, (name, _) => not shove_names.has(name))
}

fn any_member(object: Node, is_wanted: fn(Str, Node) -> Bool) -> Bool {
  for member in object.as_object() else json.no_members {
    if is_wanted(member.name, member.value) { return true }
  }

  false
}
