// Which lane of the bench each strip lies in, and where in its lane a loose one starts.
import ./shell { Shell }
import ./strip { Strip }

// The strips' indexes from the top of the bench down. The dated ones come first, as a staircase.
// Names are given at random, so sorting the loose ones by name hides which of them comes next.
pub fn order(strips: [Strip], is_shuffled: Bool) -> List<Int> {
  sorted_indexes(strips.map(strip => sort_key(strip.shell, strip.is_dated, is_shuffled)))
}

// The order on a fresh bench, where only the living clam is dated.
pub fn fresh_order(shells: [Shell], is_shuffled: Bool) -> List<Int> {
  sorted_indexes(List.filled_by(shells.size, i => sort_key(shells[i], i == 0, is_shuffled)))
}

// The year in which each shell's strip starts on a fresh bench, if it's loose there.
pub fn fresh_starts(shells: [Shell], is_shuffled: Bool) -> List<Int> {
  claim result.size == shells.size
  claim every index, start in result {
    fresh_order(shells, is_shuffled).find(index) is some(lane) and start == start_in(lane)
  }

  claim every lane, index in fresh_order(shells, is_shuffled) { result[index] == start_in(lane) }

  from_top = fresh_order(shells, is_shuffled)
  List.filled_by(shells.size, index => {
    start_in(from_top.find(index) else panic("every shell has a lane"))
  })
}

// The loose strips are scattered over 13 years near the old end of the bench, clear of the record.
// Each lane steps 8 on from the last, and wraps around. As 8 and 13 share no factor, no two start
// together, and neighbors are 5 or 8 years apart, so they make no staircase that looks like a clue.
fn start_in(lane: Int) -> Int {
  (earliest, spread, step) = (3, 13, 8)
  earliest + lane * step % spread
}

// The lanes that the starts were taken from are the ones that a fresh bench is drawn with.
pub proof fn fresh_strips_lie_in_fresh_order(strips: [Strip], shells: [Shell], is_shuffled: Bool) {
  require strips.size == shells.size
  require every i, strip in strips { strip.shell == shells[i] and strip.is_dated == (i == 0) }
  claim order(strips, is_shuffled) == fresh_order(shells, is_shuffled)
  claim every lane, index in order(strips, is_shuffled) { (lane == 0) == (index == 0) }

  prove identical(
    strips.map(strip => sort_key(strip.shell, strip.is_dated, is_shuffled)),
    List.filled_by(shells.size, i => sort_key(shells[i], i == 0, is_shuffled)),
  )
}

fn sort_key(shell: Shell, is_dated: Bool, is_shuffled: Bool) -> (Bool, Text) {
  (not is_dated, if is_shuffled and not is_dated { shell.name } else { "" })
}

// Keys that tie keep their order.
fn sorted_indexes(keys: [(Bool, Text)]) -> List<Int> {
  claim is_permutation(result, range_list(0, keys.size))
  claim every index in 0..keys.size { result.has(index) }
  claim every key in keys { keys[result[0]] <= key }

  List.filled_by(keys.size, index => index).sorted_by(index => keys[index])
}
