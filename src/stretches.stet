// Groups the clear slots into stretches, and puts the smallest move first.

// Clear slots from `first` through `last`. `nearest` is the one that's closest to the present slot.
pub data Stretch { first: Int, last: Int, nearest: Int }

fn Stretch.new(first: Int, last: Int, present: Int) -> Stretch {
  Stretch { first, last, nearest: present.clamp(first, last) }
}

// The earlier stretch wins a tie. Neither stretches nor distances wrap around.
pub fn nearest_first(is_clear: [Bool], present: Int) -> List<Stretch> {
  var found = List<Stretch>(), first = 0
  for slot in 0..is_clear.size {
    if not is_clear[slot] {
      first = slot + 1
    } else if is_clear.get(slot + 1) != true {
      found.push(Stretch(first, slot, present))
    }
  }

  found.sort_by(stretch => ((stretch.nearest - present).abs(), stretch.first))
  found
}
