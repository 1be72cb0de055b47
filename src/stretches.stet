// Groups the clear slots into stretches, and puts the smallest move first.

// Clear slots from `first` through `last`. `nearest` is the one that's closest to the present slot.
pub data Stretch { first: Int, last: Int, nearest: Int }

fn Stretch.new(first: Int, last: Int, present: Int) -> Stretch {
  Stretch { first, last, nearest: present.clamp(first, last) }
}

// Whether all of its slots are clear, and it couldn't be any longer.
pub spec fn is_whole(stretch: Stretch, is_clear: [Bool]) -> Bool {
  0 <= stretch.first <= stretch.last < is_clear.size
    and (every slot in stretch.first..=stretch.last { is_clear[slot] })
    and is_clear.get(stretch.first - 1) != true
    and is_clear.get(stretch.last + 1) != true
}

pub spec fn Stretch.holds(self, slot: Int) -> Bool { @first <= slot <= @last }

spec fn distance(a: Int, b: Int) -> Int { max(a - b, b - a) }

// Whether each stretch gives its own nearest slot, and the nearest comes first, or else the
// earlier.
pub spec fn is_nearest_first(found: [Stretch], present: Int) -> Bool {
  (every stretch in found {
    stretch.holds(stretch.nearest) and every slot in stretch.first..=stretch.last {
      distance(stretch.nearest, present) <= distance(slot, present)
    }
  })
    and every j in 0..found.size {
      every i in 0..j {
        (distance(found[i].nearest, present), found[i].first)
          <= (distance(found[j].nearest, present), found[j].first)
      }
    }
}

// The earlier stretch wins a tie. Neither stretches nor distances wrap around.
pub fn nearest_first(is_clear: [Bool], present: Int) -> List<Stretch> {
  // Every clear slot is in exactly one stretch, and no other is in any.
  claim every slot: Int {
    result.count(stretch => stretch.holds(slot)) == if is_clear.get(slot) == true { 1 } else { 0 }
  }

  claim every stretch in result { is_whole(stretch, is_clear) }
  claim is_nearest_first(result, present)

  var found = List<Stretch>(), first = 0
  for slot in 0..is_clear.size {
    invariant 0 <= first <= slot and is_clear.get(first - 1) != true
    invariant every done in first..slot { is_clear[done] }

    invariant every other: Int {
      found.count(stretch => stretch.holds(other))
        == if is_clear.get(other) == true
            and (other < first or (other < slot and is_clear.get(slot) != true)) {
              1
            } else {
              0
            }
    }

    if not is_clear[slot] {
      first = slot + 1
    } else if is_clear.get(slot + 1) != true {
      found.push(Stretch(first, slot, present))
    }
  }

  found.sort_by(stretch => ((stretch.nearest - present).abs(), stretch.first))
  found
}
