// Orders a lineup that has pins in its midst, as one would schedule jobs with deadlines.
//
// A pin may need a whole chain of members before it, and moving one member at a time won't get them
// there. Taking the most urgent member first finds an order that costs nothing, if there is one.
import ./lineup { Lineup, Window }
import ./ordering { is_ordering, rank_by }

// Narrows each member's window, to leave room for those that it needs and those that need it.
fn find_windows(lineup: Lineup, needs_first: [Size]) -> List<Window> {
  var windows = lineup.members.map(member => member.window(lineup.size()))
  for member in needs_first {
    for need in lineup.members[member].needs {
      windows[member].start = max(windows[member].start, windows[need.other].start + 1)
    }
  }

  for member in reverse needs_first {
    for user in lineup.members[member].needed_by {
      windows[member].end = min(windows[member].end, windows[user.other].end - 1)
    }
  }

  windows
}

// `needs_first` has each member after those that it needs, as far as the circles allow.
pub fn most_urgent_first(lineup: Lineup, needs_first: [Size]) -> List<Size> {
  claim is_ordering(result, lineup.size())

  windows = find_windows(lineup, needs_first)
  var slots: List<Size> = List.filled(lineup.size(), 0), waiting = copy needs_first
  for slot in 0..lineup.size() {
    next = waiting.find_min_by(member => (windows[member].start > slot, windows[member].end))
      else panic("there's a member for each slot")
    slots[waiting.remove(next)] = slot
  }

  rank_by(slots)
}
