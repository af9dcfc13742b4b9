import ./scene_file
import ./solver

const example: Str = embed "../examples/country-walk.scene"

// Reads the cells as an animator would. An offset comes out as a count of thousandths or of pixels.
fn printed_rows(scene: Scene, plan: Plan, precision: Precision = :thousandths) -> List<List<Int>> {
  var rows = List<List<Int>>()
  each_row(scene, plan, precision, cells => {
    rows.push(cells.map(cell => cell.replace(".", "").to_int() else panic("a cell is a number")))
  })

  rows
}

test "every frame leads evenly to the next, across the join too" {
  scene = scene_file.parse(example)
  plan = solver.shortest_loops(scene, 1_000, 3)[each(0..3)]
  rows = printed_rows(scene, plan)
  expect rows.size == plan.frames
  for frame, now in rows {
    next = rows[(frame + 1) % rows.size]
    expect next[2] == now[2] % 24 + 1
    expect next[3] == now[3] % plan.cycle_frames[0] + 1
    for i, scroll in plan.scrolls {
      moved = (next[4 + i] - now[4 + i]).floor_mod(scroll.width * 1_000)
      expect (moved * plan.frames - scroll.width * scroll.repeats * 1_000).abs() < plan.frames
    }
  }
}

test "the printed ground moves one stride per step, though each frame is rounded" {
  scene = scene_file.parse("walk: frames 14, stride 100\nground: width 330")
  rows = printed_rows(scene, solver.shortest_loops(scene, 1_000, 1)[0])
  for frame, now in rows {
    expect (rows[(frame + 7) % rows.size][3] - now[3]).floor_mod(330_000) == 100_000
    expect now[1] == frame / 7 + 1
  }
}

test "in whole pixels a whole stride is kept, and any other would slide" {
  (stride, is_whole) = each(("100", true), ("300/3", true), ("7.5", false), ("33 1/3", false))
  scene = scene_file.parse("walk: frames 14, stride {stride}\nground: width 330")
  plan = solver.shortest_loops(scene, 2_000, 1)[0]
  expect not would_slide(scene, plan, :thousandths)
  expect would_slide(scene, plan, :whole_pixels) == not is_whole
  if not is_whole { return }
  rows = printed_rows(scene, plan, :whole_pixels)
  for frame, now in rows {
    expect (rows[(frame + 7) % rows.size][3] - now[3]).floor_mod(330) == 100
  }
}

test "the steps are counted by the retimed walk" {
  scene = scene_file.parse("walk: frames 9 ~ 3, stride 10\nground: width 40")
  rows = printed_rows(scene, solver.shortest_loops(scene, 1_000, 1)[0])
  expect rows.map(cells => cells[1]) == [1, 1, 1, 2, 2, 2, 3, 3, 3, 4, 4, 4]
}

test "an offset is rounded to the nearest thousandth, and stays below the width" {
  expect offset_text(Fraction(2, 3), 5, :thousandths) == "0.667"
  expect offset_text(Fraction(49_999, 10_000), 5, :thousandths) == "0.000"
}

test "a whole pixel is rounded from the exact offset, and stays below the width" {
  expect offset_text(Fraction(5, 2), 5, :whole_pixels) == "3"
  expect offset_text(Fraction(24_996, 10_000), 5, :whole_pixels) == "2"
  expect offset_text(Fraction(44_999, 10_000), 5, :whole_pixels) == "4"
  expect offset_text(Fraction(9, 2), 5, :whole_pixels) == "0"
  expect offset_text(Fraction(1, 2), 1, :whole_pixels) == "0"
}

test "columns line up under wide letters" {
  scene = scene_file.parse("walk: frames 2, stride 500\nground 田舎の道: width 1000")
  plan = solver.shortest_loops(scene, 2, 1)[0]
  var output = List<u8>()
  write_table(scene, plan, :thousandths, bytes => output.extend(bytes))
  expect output.contains("frame  step  walk  田舎の道\n    1     1     1     0.000\n")
}

test "a column of whole pixels fits the resized width less one, even if no row gets that far" {
  scene = scene_file.parse(
    "walk: frames 2, stride 500\nground a: width 1001 ~ 1\nlayer b: width 1001, speed 0"
  )
  plan = solver.shortest_loops(scene, 2, 1)[0]
  var output = List<u8>()
  write_table(scene, plan, :whole_pixels, bytes => output.extend(bytes))
  expect output.contains("frame  step  walk    a     b\n    1     1     1    0     0\n")
}
