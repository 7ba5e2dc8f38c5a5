import sim
import tasks

test "counts of every width are lowered without touching their neighbors" {
  largest: u32 = each(1, 2, 3, 4, 15, 16, 255, 256, 65_535, 65_536, 1 << 29)
  var plain = List.filled_by(130, step => if step % 3 == 0 { largest } else { u32(1) })
  var counts = packed(plain.size, largest, step => plain[step])
  for step in 0..plain.size by 2 {
    plain[step] -= 1
    expect counts.lower(u32(step)) == plain[step]
  }

  for step, count in plain { expect counts.at(u32(step)) == count }
}

test "a count of 0 doesn't borrow from its neighbor, and one that's too large doesn't spill" {
  sim.allow_panics(2)
  expect tasks.isolated(() => {
    var counts = packed(2, 3, step => u32(step))
    counts.lower(0)
  }) fails tasks.StopReport { .. }

  expect tasks.isolated(() => packed(2, 3, _ => 4).at(0)) fails tasks.StopReport { .. }
}
