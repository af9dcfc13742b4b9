fn course(width: Str, rate: Str, count: Whole, spares: Spared = :width) -> Course {
  Course { width: leeway.read_whole(width), rate: leeway.read(rate), count, spares }
}

fn Course.best(self) -> Scroll {
  @closest(slowest(@width, @least_distance()), @most_distance())
}

test "the distances are rounded into the allowed range" {
  expect course("1", "2 ~ 10%", 24).least_distance() == 44
  expect course("1", "2 ~ 10%", 24).most_distance() == 52
}

test "the slowest scroll may need another width" {
  expect slowest(leeway.read_whole("100 ~ 5"), 290) == Scroll { width: 97, repeats: 3 }
  expect slowest(leeway.read_whole("100"), 301) == Scroll { width: 100, repeats: 4 }
}

test "the fastest scroll may need another width" {
  expect fastest(leeway.read_whole("100 ~ 5"), 290) == Scroll { width: 96, repeats: 3 }
  expect fastest(leeway.read_whole("100"), 299) == Scroll { width: 100, repeats: 2 }
  expect fastest(leeway.read_whole("100 ~ 5"), 94).repeats == 0
}

test "the spared value bends only as far as it has to" {
  expect course("100 ~ 10", "4 ~ 10%", 24).best() == Scroll { width: 100, repeats: 1 }
  expect course("100 ~ 10", "4 ~ 2%", 24).best() == Scroll { width: 97, repeats: 1 }
  expect course("100 ~ 10", "4 ~ 10%", 24, :rate).best() == Scroll { width: 96, repeats: 1 }
  expect course("100 ~ 2", "4 ~ 10%", 24, :rate).best() == Scroll { width: 98, repeats: 1 }
}

test "a tie goes to the narrower artwork, and then to the slower speed" {
  expect course("5 ~ 1", "1", 12).best() == Scroll { width: 4, repeats: 3 }
  expect course("10", "2.5 ~ 2", 10).best() == Scroll { width: 10, repeats: 2 }
}

test "a still layer keeps its width" {
  expect course("100 ~ 10", "0", 24).best() == Scroll { width: 100, repeats: 0 }
}

test "a layer is possible if any of its widths fits, even the last" {
  expect course("100 ~ 3", "103/24", 24).is_possible()
  expect not course("100 ~ 2", "103/24", 24).is_possible()
  expect not course("1", "1/48", 24).is_possible()
}
