import ./scene_file

const plain_walk = "walk: frames 24, stride 120\nground path: width 480\n"

fn reason(text: Str, max_frames: Whole = 100) -> Text {
  reason_text(scene_file.parse(text), max_frames)
}

test "layers that are out of order are named, even if they aren't neighbors" {
  expect reason("{plain_walk}layer hedge: width 240, speed {each(10, 11)}")
    == "hedge is listed behind path, but can't be slower than it"
  expect reason("{plain_walk}layer a: width 1, speed 9 ~ 3\nlayer b: width 1, speed 11")
    == "b is listed behind path, but can't be slower than it"
  expect reason("{plain_walk}layer sun: width 1, speed 0\nlayer sky: width 1, speed 0")
    == "sky is listed behind sun, but can't be slower than it"
}

test "the order isn't blamed if a quicker walk would mend it" {
  expect reason(
    "walk: frames 24 ~ 2, stride 120\nground: width 240\nlayer hedge: width 997, speed 10"
  ).contains("hedge can't join in")
}

test "the first part that doesn't fit is named" {
  expect reason(plain_walk, 23) == "the walk alone is longer"
  expect reason(plain_walk, 47).starts_with("24 frames would do for the walk, but path can't")
  expect reason("{plain_walk}cycle bird: frames 7\ncycle flag: frames 8")
    .starts_with("48 frames would do for the walk and path, but bird can't")
}
