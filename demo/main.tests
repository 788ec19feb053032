import system { FakeStdout }

// The counts are from the OEIS, sequence A000170.
test "it finds the known number of solutions" {
  (size, expected) = each((1, 1), (2, 0), (3, 0), (4, 2), (6, 4), (8, 92), (11, 2680))
  start = Board { size: BoardSize(size) }
  expect finish_on_all_cores(start, Search.new(start).position).solutions == expected
}

test "it draws the first solution and counts the rest" {
  var stdout = FakeStdout.new()
  with Console = edit stdout { show_search(Board { size: 4 }) }
  output = stdout.out.utf8_lossy()
  expect output.starts_with(
    "The first solution took 27 steps:\n. Q . .\n. . . Q\nQ . . .\n. . Q .\n"
  )
  expect output.ends_with("Found:     1 more in 34 steps\n")
}
