import system { FakeLog, FakeStdout }

test "a route is drawn as one line with two ends" {
  var stdout = FakeStdout.new()
  route = meander.rectangle(3, 2)
  with Console = edit stdout { draw(3, 2, cell => glyph(route, cell)) }
  expect stdout.out.utf8_lossy() == "o───┐\no───┘\n\n"
}

test "the demo draws the mask both ways" {
  var stdout = FakeStdout.new()
  code = with Console = edit stdout, Log = FakeLog.new() { main() }
  expect code == 0
  expect stdout.out.utf8_lossy().count("A mask in 2 parts") == 2
}
