// The groups that the map outlines, and the one that the clerk is pointing at.
import ./desk
import ./group_parts { hue, near_miss_hue }
import ./modules { Candidate }
import ./sets { extremes }
import ./windows { Window }

pub data Group {
  key label: Text,
  hue: Int,
  // This is none for a near miss.
  rank: Int?,
  members: List<Candidate>,
  window: Window,
}

var pointed_at: Text? = none

pub live all =
  List.filled_by(desk.plan.sets.size, set_group) + List.filled_by(desk.misses.size, miss_group)

pub live lit = @all.first_where(group => group.label == @pointed_at)

fn set_group(position: Int) -> Group {
  set = desk.plan.sets[position]
  window = Window { corner: extremes(set.members).low, spreads: set.order.spreads }
  Group {
    label: "{position + 1}",
    hue: hue(position + 1),
    rank: position + 1,
    members: set.members,
    window,
  }
}

fn miss_group(position: Int) -> Group {
  miss = desk.misses[position]
  Group {
    label: letter(position),
    hue: near_miss_hue,
    rank: none,
    members: miss.members,
    window: miss.window,
  }
}

// Sets are numbered, and near misses are lettered.
pub fn letter(position: Int) -> Text { "{Char(u8(position) + 'A')}" }

pub fn light(label: Str) { @pointed_at = label }
pub fn dim() { @pointed_at = none }
pub fn is_lit(label: Str) -> Bool { @lit?.label == label }
