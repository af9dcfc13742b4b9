import ./scene_file

const plain_walk = "walk: frames 24, stride 120\nground: width 240\n"

fn solve(text: Str) -> List<Plan> { shortest_loops(scene_file.parse(text), 2_000, 3) }

fn lengths(text: Str) -> List<Int> { solve(text).map(found => found.frames) }

test "a locked scene has one loop, where all of its periods meet" {
  expect lengths(plain_walk) == [24]
  expect lengths("{plain_walk}layer hills: width 100, speed 10/3\ncycle bird: frames 9") == [360]
}

test "bending a value shortens the loop" {
  expect lengths("{plain_walk}layer hills: width 100, speed 2") == [600]
  expect lengths("{plain_walk}layer hills: width 100, speed 2 ~ 5%") == [48, 312, 360]
  expect solve("{plain_walk}layer hills: width 100 ~ 5%, speed 2")[0].scrolls[1].width == 96
  expect solve("{plain_walk}cycle bird: frames 9 ~ 3")[0].cycle_frames == [8]
  expect lengths("walk: frames 24, stride 120 ~ 5%\nground: width 250")[0] == 24
}

test "the walk bends only to steps of whole frames" {
  plans = solve("walk: frames 24 ~ 3, stride 120\nground: width 240")
  expect plans.map(found => found.walk_frames) == [22, 24, 26]
}

test "a farther layer can't tie with a nearer one" {
  expect lengths("{plain_walk}layer hedge: width 240, speed 10") == []
  expect lengths("{plain_walk}layer hedge: width 240, speed 10 ~ 2")[0] == 120
}

test "a nearer layer speeds up to leave room for a farther one" {
  plans = solve("{plain_walk}layer a: width 24, speed 4 ~ 2\nlayer b: width 24, speed 5")
  expect plans[0].scrolls.map(each => each.repeats) == [1, 6, 5]
}

test "the search includes its longest length" {
  expect shortest_loops(scene_file.parse(plain_walk), 24, 1).size == 1
  expect shortest_loops(scene_file.parse(plain_walk), 23, 1).size == 0
}
