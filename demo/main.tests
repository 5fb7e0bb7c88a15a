import system { FakeLog, FakeStdout }

test "the demo tells the story of five weeks" {
  var stdout = FakeStdout.new()
  code = with Console = edit stdout, Log = FakeLog.new() { main() }
  expect code == 0
  expect stdout.out.utf8_lossy().lines() == [
    "Week 1: Emma, Dracula, Ulysses, Beloved",
    "  Emma enters: a place was empty",
    "  Dracula enters: a place was empty",
    "  Ulysses enters: a place was empty",
    "  Beloved enters: a place was empty",
    "  Reserves: Walden, Ivanhoe",
    "Week 2: Emma, Dracula, Ulysses, Beloved",
    "  Reserves: Walden, Ivanhoe",
    "Week 3: Rebecca, Emma, Dracula, Ulysses",
    "  Rebecca enters: it has reached the entry rank",
    "  Beloved leaves: it has fallen past the exit rank",
    "  Ivanhoe waits: it's due to enter, but the turnover limit is used up",
    "  Ulysses waits: it's due to leave, but the turnover limit is used up",
    "  Reserves: Ivanhoe, Walden",
    "Week 4: Ivanhoe, Emma, Ulysses, Rebecca",
    "  Ivanhoe enters: a place was empty",
    "  Dracula leaves: it isn't eligible",
    "  Rebecca waits: it's due to leave, but hasn't served its minimum stay",
    "  Reserves: Walden, Beloved",
    "Week 5: Ivanhoe, Emma, Walden, Ulysses",
    "  Walden enters: it was next in line when a member fell past the exit rank",
    "  Rebecca leaves: it has fallen past the exit rank",
    "  Reserves: Beloved, Rebecca",
  ]
}
