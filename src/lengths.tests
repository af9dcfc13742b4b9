fn ends(text: Str, fps: Str = "24") -> (Int, Int) {
  asked = read(text, numbers.read_fraction(fps) else panic("the test's fps is a number"))
  (asked.shortest, asked.longest)
}

test "frames are taken as they are, whatever the fps" {
  expect ends("192") == (192, 192)
  expect ends("144..240", "29.97") == (144, 240)
  expect ends("7..7") == (7, 7)
  expect ends("1..1000000") == (1, 1_000_000)
}

test "a single time goes to the nearest frame, and a half goes up" {
  expect ends("7.5s") == (180, 180)
  expect ends("0.5s", "15") == (8, 8)
  expect ends("0.3s", "15") == (5, 5)
  expect ends("0.299999s", "15") == (4, 4)
  expect ends("0.02s", "25") == (1, 1)
  expect ends("1001s", "30000/1001") == (30_000, 30_000)

  // In floats, 4.1 * 15 is just under 61.5.
  expect ends("4.1s", "15") == (62, 62)
}

test "a range holds just the whole frames inside it" {
  expect ends("6s..10s") == (144, 240)
  expect ends("1.01s..1.99s") == (25, 47)
  expect ends("0.01s..1s") == (1, 24)
  expect ends("0.28s..1.16s", "25") == (7, 29)
  expect ends(each("1.01s..1.04s", "0.3s..0.3s", "10..9", "2s..1s")) fails :no_whole_frame
}

test "the limits are on the frames, and not on the seconds" {
  expect ends("1s..41666.7s") == (24, 1_000_000)
  expect ends("2000000s", "0.5") == (1_000_000, 1_000_000)
  expect ends(
    each("0", "1000001", "0..5", "5..1000001", "0.02s", "0s..2s", "1s..41666.71s")
  ) fails :out_of_range
  expect ends("9000000000000s", each("1000000", "0.000001")) fails :out_of_range
}

test "a length that isn't frames, seconds or a range of one of them is refused" {
  expect ends(each("6..10s", "6s..240")) fails :mixed_units
  for text in ["", "s", "7.5", "8.0", "+8", "-8", " 8", "8 s", "8S", "8ss", "8f", "1,000", "1e2"] {
    expect ends(text) fails :bad_form
  }

  for text in [".5s", "5.s", "1/2s", "1e1s", "+1s", "1.2.3s", "1.0000001s"] {
    expect ends(text) fails :bad_form
  }

  for text in ["..", "5..", "..5", "1..2..3", "1...3", "1s...5s", "1 .. 3", "1.5..3", "1-3"] {
    expect ends(text) fails :bad_form
  }
}

test "lengths are shown without commas, so that they can be typed back in" {
  expect "{Lengths { shortest: 1, longest: 1 }}" == "1 frame"
  expect "{Lengths { shortest: 1_000, longest: 1_000 }}" == "1000 frames"
  expect "{Lengths { shortest: 1_000, longest: 1_300 }}" == "1000 to 1300 frames"
}
