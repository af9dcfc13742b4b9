// The example at the top of lineup.stet, as a loop of 10 frames.
import ./contender
import ./scene_file
import ./solver

const eight = Ratio { larger: 8, smaller: 1 }

fn example() -> Request {
  text = """
    walk: frames 10, stride 50
    ground path: width 100
    layer trees: width 10, speed 2 ~ 1..2
    layer hills: width 10, speed 8 ~ 8..9
    """
  scene = scene_file.parse(text)
  Request {
    written: solver.courses_of(scene, 10, 2),
    loose: solver.courses_of(stretch.loosened(scene), 10, 2),
    ground: 0,
    spent: Cost.zero(),
  }
}

fn distances(scrolls: [Scroll]) -> List<Int> { scrolls.map(scroll => Int(scroll.distance())) }

fn cheapest_distances(marks: [Ratio]) -> List<Int>? {
  distances((try example().cheapest(marks, _ => true)).scrolls)
}

test "with no marks, all changes count alike, so the slowest lineup is kept" {
  expect cheapest_distances([]) == [100, 20, 10]
}

test "a mark leaves a layer a few bands, and a stack for each that's worth keeping" {
  request = example()
  found = bands(:speed, request.written[2].rate, 10, Limits { least: 1, most: 9_999 }, [eight])
  expect found.map(band => "{band.least} to {band.most}")
    == ["80 to 90", "10 to 10", "720 to 720", "11 to 719"]

  stacks = request.stack_up([eight], _ => true) else panic("the example has a lineup")
  expect distances(stacks[2].map(stack => stack.scroll)) == [10, 20, 80]
}

test "marking a size finds the lineup with a smaller change" {
  expect cheapest_distances([eight]) == [100, 90, 80]
}

test "a contender finds the marks that make its lineup the cheapest" {
  first = contender.first(example()) else panic("the example has a lineup")
  expect distances(first.finish()) == [100, 90, 80]
}
