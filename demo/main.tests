import system { FakeLog, FakeStdout }

test "the demo picks a place, and says why Cat's view can't be merged" {
  var stdout = FakeStdout.new()
  code = with Console = edit stdout, Log = FakeLog.new() { main() }
  expect code == 0
  expect stdout.out.utf8_lossy().lines() == [
    "Ann and Bob agree that: [thai > diner]",
    "Their distance: 9",
    "Merged: thai, sushi, tacos | pizza | diner",
    "  thai against sushi: tied",
    "  thai against tacos: incomparable",
    "  thai against diner: better",
    "With the nearer place winning a tie: sushi, tacos | thai | pizza | diner",
    "With a last resort: sushi, tacos | thai | pizza | diner | toast",
    `The best evenings: [("sushi", "Friday"), ("tacos", "Friday")]`,
    "Cat can't join, as the rankings contradict each other: "
      + "pizza > diner (first), diner > tacos (second), tacos > pizza (first)",
    "Pooled: thai, sushi | pizza, diner | tacos",
    "Overruled pizza > diner (1), as these findings go round in a circle: "
      + "pizza > diner (1), diner > tacos (2), tacos > pizza (1)",
  ]
}
