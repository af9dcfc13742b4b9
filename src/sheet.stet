// The frame-by-frame position sheet. Code counts frames from 0, and the sheet shows them from 1.
import csv
import unicode
import ./numbers { Fraction, Natural, Whole }
import ./plan { Plan }
import ./scene { Scene }
import ./scroll { Scroll }

// All that's on screen at one frame: which drawing each cycle is on, and each layer's offset.
pub data Pose { walk: Int, cycles: List<Int>, offsets: List<Fraction> }

const decimals = 3
const ticks_per_pixel = 1_000

pub fn pose_at(plan: Plan, frame: Natural) -> Pose {
  Pose {
    walk: frame % plan.walk_frames,
    cycles: plan.cycle_frames.map(length => frame % length),
    offsets: plan.scrolls.map(scroll => offset_at(scroll, plan.frames, frame)),
  }
}

// How far the layer has scrolled, wrapped at its width. It's worked out from the frame number and
// not from the frame before, so nothing accumulates.
fn offset_at(scroll: Scroll, frames: Whole, frame: Natural) -> Fraction {
  // This is steady motion at a speed of travel / frames, counted in parts of a pixel.
  claim result.denominator == frames
  claim result.numerator == frame * scroll.travel() % (scroll.width * frames)

  Fraction(frame * scroll.repeats % frames * scroll.width, frames)
}

pub fn write_table<E>(scene: Scene, plan: Plan, print: fn([u8]) fails E) {
  names = column_names(scene)
  widest = widest_cells(plan)
  widths = List.filled_by(names.size, i => max(unicode.display_width(names[i]), widest[i]))
  print("Position sheet: each cycle's frame, and how many pixels each layer has scrolled\n\n")
  print(aligned(names, widths))
  each_row(scene, plan, cells => print(aligned(cells, widths)))
  print("\nExport frames 1 to {plan.frames}. Frame {plan.frames + 1} would be frame 1 again.\n")
}

pub fn write_csv<E>(scene: Scene, plan: Plan, print: fn([u8]) fails E) {
  print(csv_line(column_names(scene)))
  each_row(scene, plan, cells => print(csv_line(cells)))
}

fn each_row<E>(scene: Scene, plan: Plan, visit: fn([Text]) fails E) {
  // Each frame of the loop gets one row, in order, and the frame after the loop gets none.
  claim before row(_, _, frame) { frame == row.calls.size and frame < plan.frames }
  claim if succeeds { row.calls.size == plan.frames }

  for frame in 0..plan.frames { visit(row(scene, plan, frame)) }
}

fn column_names(scene: Scene) -> List<Text> {
  fixed: List<Text> = ["frame", "step", "walk"]
  fixed + scene.cycles.map(cycle => cycle.name) + scene.layers.map(layer => layer.name)
}

fn row(scene: Scene, plan: Plan, frame: Natural) -> List<Text> {
  pose = pose_at(plan, frame)
  step = frame * scene.walk.steps / plan.walk_frames
  var cells: List<Text> = ["{frame + 1}", "{step + 1}", "{pose.walk + 1}"]
  for drawing in pose.cycles { cells.push("{drawing + 1}") }
  for i, offset in pose.offsets { cells.push(offset_text(offset, plan.scrolls[i].width)) }
  cells
}

// An offset that rounds up to the whole width is shown as 0, which is the same place.
fn offset_text(offset: Fraction, width: Whole) -> Text {
  ticks = offset.numerator.mul_div(ticks_per_pixel, offset.denominator, :half_up)
    else panic("an offset is less than its width")
  "{ticks / ticks_per_pixel % width}.{(ticks % ticks_per_pixel).zero_pad(decimals)}"
}

// The most characters that each column's cells can have. Knowing this in advance lets a long sheet
// be printed a row at a time.
fn widest_cells(plan: Plan) -> List<Int> {
  counts: List<Whole> = [plan.frames, plan.frames, plan.walk_frames]
  var sizes = List<Int>()
  for count in counts + plan.cycle_frames { sizes.push("{count}".size) }
  for scroll in plan.scrolls { sizes.push("{scroll.width - 1}.".size + decimals) }
  sizes
}

fn aligned(cells: [Text], widths: [Int]) -> Text {
  List.filled_by(cells.size, i => unicode.pad_start(cells[i], widths[i])).join("  ") + "\n"
}

fn csv_line(cells: [Text]) -> Text {
  var writer = csv.Writer.for_people(',', line_ending: :lf)
  writer.write_row(cells)
  writer.take_text()
}
