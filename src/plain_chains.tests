// The plain way to find the critical path, which the fast one is compared with.
import ./model { Build }
import ./trace { Span }

// `spans` has each step's span, or none if it was skipped. The path has each step's cost.
pub fn critical_path(build: Build, spans: [Span?]) -> List<(u32, Int)> {
  var ends = List.filled(spans.size, -1)
  loop {
    later = List.filled_by(ends.size, step => {
      start = max(build.steps[step].needs.map(need => ends[need]).max() else 0, 0)
      if spans[step] is none { -1 } else { start + build.steps[step].cost }
    })

    if later == ends { break }
    ends = later
  }

  var path = List<(u32, Int)>(), next = ends.find_max_by(end => end)
  while next is some(step) {
    if not build.steps[step].is_cached { path.push((u32(step), build.steps[step].cost)) }
    needs = build.steps[step].needs.sorted()
    next = needs.max_by(need => ends[need])
  }

  path.reversed()
}
