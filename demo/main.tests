import system { FakeLog }

shared type Screen { lines: List<Text> = [] }

Screen is Console {
  fn print(edit self, line: Str) { @lines.push(line.trim()) }

  fn line(edit self, line: LogLine) { @lines.push("{line}") }
}

test "maps makes way for the pair, and login is run again after its phone breaks"
    with Console = Screen {}, Log = FakeLog.new() {
  main()
  expect Console.lines.filter(line => line.starts_with("maps is assigned")).first_items(2)
    == ["maps is assigned to flagship", "maps is assigned to rugged"]
  expect Console.lines.has("hot card lacks nfc") and Console.lines.has("login failed")
  for wanted in tests {
    expect Console.lines.count(line => line == "{wanted.name} finished") == 1
  }
}
