import ./samples { Stretch, glyphs_from }

fn run(start: Size, end: Size) -> Segment { Segment { start, end, kind: :run } }
fn array(start: Size, end: Size) -> Segment { Segment { start, end, kind: :array } }

test "missing characters need no segment" {
  expect plan([]) == [] and plan([0, 0]) == []
  expect plan([0, 1, 2, 3, 0]) == [run(1, 4)]
}

test "scattered glyphs share an array" { expect plan([9, 7, 5]) == [array(0, 3)] }

test "an array spans a gap only if that's cheaper than another segment" {
  expect plan([9, 7, 5, 0, 0, 0, 3, 1, 8]) == [array(0, 9)]
  expect plan([9, 7, 5, 0, 0, 0, 0, 0, 3, 1, 8]) == [array(0, 3), array(8, 11)]
}

test "a run has to be longer to split an array than to end one" {
  expect plan([90, 70, 50, 1, 2, 3, 4, 5]) == [array(0, 3), run(3, 8)]
  expect plan([90, 70, 50, 1, 2, 3, 4, 5, 6, 7, 80, 60, 40]) == [array(0, 13)]
  expect plan([90, 70, 50, 1, 2, 3, 4, 5, 6, 7, 8, 9, 80, 60, 40])
    == [array(0, 3), run(3, 12), array(12, 15)]
}

test "a run can wrap around through the missing glyph" {
  expect plan([0xFFFE, 0xFFFF, 0, 1]) == [run(0, 4)]
}

// Tries every segment that could end at every character.
fn least_cost(glyphs: [Glyph]) -> Int {
  var least: List<Int> = [0]
  for end in 1..=glyphs.size {
    var costs = List<Int>(), is_run = true
    if glyphs[end - 1] == 0 { costs.push(least[end - 1]) }
    for start in reverse 0..end {
      is_run = is_run and (Int(glyphs[start]) + end - 1 - start) % 65_536 == glyphs[end - 1]
      costs.push(least[start] + if is_run { 8 } else { 8 + 2 * (end - start) })
    }

    least.push(costs.min() else panic("an array always fits"))
  }

  least[glyphs.size]
}

test "no other plan is cheaper" (stretches: List<Stretch>) {
  glyphs = glyphs_from(stretches)
  cost =
    plan(glyphs).sum(each => if each.kind is :run { 8 } else { 8 + 2 * (each.end - each.start) })
  expect cost == least_cost(glyphs)
}
