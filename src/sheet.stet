// The frame-by-frame position sheet. Code counts frames from 0, and the sheet shows them from 1.
import csv
import unicode
import ./numbers { Fraction, Natural, Whole }
import ./plan { Plan }
import ./rules { is_workable }
import ./scene { Scene }
import ./scroll { Scroll }

// All that's on screen at one frame: which drawing each cycle is on, and each layer's offset.
pub data Pose { walk: Int, cycles: List<Int>, offsets: List<Fraction> }

// What the sheet rounds each offset to.
pub type Precision = thousandths | whole_pixels

const decimals = 3
const ticks_per_pixel = 1_000

pub fn pose_at(plan: Plan, frame: Natural) -> Pose {
  claim result.offsets.size == plan.scrolls.size
  claim every i, offset in result.offsets {
    offset.denominator == plan.frames
      and offset.numerator
        == frame * plan.scrolls[i].travel() % (plan.scrolls[i].width * plan.frames)
  }

  Pose {
    walk: frame % plan.walk_frames,
    cycles: plan.cycle_frames.map(length => frame % length),
    offsets: plan.scrolls.map(scroll => offset_at(scroll, plan.frames, frame)),
  }
}

// How far the layer has scrolled, wrapped at its width. It's worked out from the frame number and
// not from the frame before, so nothing accumulates.
fn offset_at(scroll: Scroll, frames: Whole, frame: Natural) -> Fraction {
  // This is steady motion at a speed of travel / frames, counted in parts of a pixel.
  claim result.denominator == frames
  claim result.numerator == frame * scroll.travel() % (scroll.width * frames)

  Fraction(frame * scroll.repeats % frames * scroll.width, frames)
}

// Rounding a stride that isn't whole would make some steps a pixel longer than others.
pub fn would_slide(scene: Scene, plan: Plan, precision: Precision) -> Bool {
  precision is :whole_pixels and not plan.stride(scene).is_whole()
}

pub fn write_table<E>(scene: Scene, plan: Plan, precision: Precision, print: fn([u8]) fails E) {
  proved require is_workable(scene, plan), not would_slide(scene, plan, precision)

  names = column_names(scene)
  widest = widest_cells(plan, precision)
  widths = List.filled_by(names.size, i => max(unicode.display_width(names[i]), widest[i]))
  print("Position sheet: each cycle's frame, and how many pixels each layer has scrolled\n\n")
  print(aligned(names, widths))
  each_row(scene, plan, precision, cells => print(aligned(cells, widths)))
  print("\nExport frames 1 to {plan.frames}. Frame {plan.frames + 1} would be frame 1 again.\n")
}

pub fn write_csv<E>(scene: Scene, plan: Plan, precision: Precision, print: fn([u8]) fails E) {
  proved require is_workable(scene, plan), not would_slide(scene, plan, precision)

  print(csv_line(column_names(scene)))
  each_row(scene, plan, precision, cells => print(csv_line(cells)))
}

fn each_row<E>(scene: Scene, plan: Plan, precision: Precision, visit: fn([Text]) fails E) {
  proved require is_workable(scene, plan), not would_slide(scene, plan, precision)

  // Each frame of the loop gets one row, in order, and the frame after the loop gets none.
  claim before row(_, _, _, frame) { frame == row.calls.size and frame < plan.frames }
  claim if succeeds { row.calls.size == plan.frames }

  for frame in 0..plan.frames { visit(row(scene, plan, precision, frame)) }
}

fn column_names(scene: Scene) -> List<Text> {
  fixed: List<Text> = ["frame", "step", "walk"]
  fixed + scene.cycles.map(cycle => cycle.name) + scene.layers.map(layer => layer.name)
}

fn row(scene: Scene, plan: Plan, precision: Precision, frame: Natural) -> List<Text> {
  proved require is_workable(scene, plan), frame < plan.frames
  claim never panics

  // The step changes as the retimed walk's foot lands, which is when the ground has gone a stride.
  claim result[1] == "{frame / plan.step_frames(scene.walk) + 1}"

  // The other cells show this frame's pose, in the order of the columns.
  spec shown = pose_at(plan, frame)
  spec first_layer = 3 + scene.cycles.size
  claim result.size == first_layer + scene.layers.size
  claim result[0] == "{frame + 1}" and result[2] == "{shown.walk + 1}"
  claim every i, drawing in shown.cycles { result[3 + i] == "{drawing + 1}" }
  claim every i, offset in shown.offsets {
    result[first_layer + i] == offset_text(offset, plan.scrolls[i].width, precision)
  }

  prove every i in 0..plan.scrolls.size { plan.scrolls[i].repeats <= scroll.max_distance } by {
    rules.repeats_are_bounded(scene, plan, i)
  }

  pose = pose_at(plan, frame)
  step = frame * scene.walk.steps / plan.walk_frames
  var cells: List<Text> = ["{frame + 1}", "{step + 1}", "{pose.walk + 1}"]
  for drawing in pose.cycles { cells.push("{drawing + 1}") }
  for i, offset in pose.offsets {
    cells.push(offset_text(offset, plan.scrolls[i].width, precision))
  }

  cells
}

// The thousandth of a pixel that's nearest to the offset. A tie goes up.
spec fn nearest_tick(offset: Fraction) -> Int {
  claim 2 * (result * offset.denominator - 1_000 * offset.numerator).abs() <= offset.denominator

  (2_000 * offset.numerator + offset.denominator) / (2 * offset.denominator)
}

// The same for a whole pixel.
spec fn nearest_pixel(offset: Fraction) -> Int {
  claim -offset.denominator
    < 2 * (result * offset.denominator - offset.numerator)
    <= offset.denominator

  (2 * offset.numerator + offset.denominator) / (2 * offset.denominator)
}

// An offset that rounds up to the whole width is shown as 0, which is the same place.
fn offset_text(offset: Fraction, width: Whole, precision: Precision) -> Text {
  claim if precision is :thousandths { result == thousandths_text(offset, width) }
  claim if precision is :whole_pixels { result == "{whole_pixel(offset, width)}" }

  match precision {
    :thousandths => thousandths_text(offset, width)
    :whole_pixels => "{whole_pixel(offset, width)}"
  }
}

fn thousandths_text(offset: Fraction, width: Whole) -> Text {
  spec tick = nearest_tick(offset)
  claim result == "{tick / 1_000 % width}.{(tick % 1_000).zero_pad(3)}"

  ticks = offset.numerator.mul_div(ticks_per_pixel, offset.denominator, :half_up)
    else panic("an offset is less than its width")
  "{ticks / ticks_per_pixel % width}.{(ticks % ticks_per_pixel).zero_pad(decimals)}"
}

// This rounds the exact offset. Going by its thousandths would take 0.4996 up to 1.
pub fn whole_pixel(offset: Fraction, width: Whole) -> Int {
  claim result == nearest_pixel(offset) % width

  nearest = offset.numerator.mul_div(1, offset.denominator, :half_up)
    else panic("an offset is less than its width")
  nearest % width
}

// The most characters that each column's cells can have. Knowing this in advance lets a long sheet
// be printed a row at a time.
fn widest_cells(plan: Plan, precision: Precision) -> List<Int> {
  counts: List<Whole> = [plan.frames, plan.frames, plan.walk_frames]
  var sizes = List<Int>()
  for count in counts + plan.cycle_frames { sizes.push("{count}".size) }
  for scroll in plan.scrolls {
    sizes.push(offset_text(Fraction(scroll.width - 1), scroll.width, precision).size)
  }

  sizes
}

fn aligned(cells: [Text], widths: [Int]) -> Text {
  List.filled_by(cells.size, i => unicode.pad_start(cells[i], widths[i])).join("  ") + "\n"
}

fn csv_line(cells: [Text]) -> Text {
  var writer = csv.Writer.for_people(',', line_ending: :lf)
  writer.write_row(cells)
  writer.take_text()
}
