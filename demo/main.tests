import system { FakeLog, FakeStdout }

test "the demo reconciles the two teams" {
  var stdout = FakeStdout.new()
  code = with Console = edit stdout, Log = FakeLog.new() { main() }
  expect code == 0
  expect stdout.out.utf8_lossy().lines() == [
    `Both support:    [["Ann", "Bo"], ["Cy"], ["Di"], ["Ed"], ["Flo"], ["Gus"], ["Hal"], ["Ivy"]]`,
    `Trusting either: [["Ann", "Bo", "Cy"], ["Di", "Ed"], ["Flo", "Gus", "Hal"], ["Ivy"]]`,
    "Sales has Ann with Cy, and support doesn't.",
    "Disputed pairs: 5",
    "Customers to move: 3",
    `split: ["Ann", "Bo", "Cy"] -> ["Ann", "Bo"] ["Cy"]`,
    `merged: ["Di"] ["Ed"] -> ["Di", "Ed"]`,
    `tangled: ["Flo", "Gus"] ["Hal"] -> ["Flo"] ["Gus", "Hal"]`,
    `unchanged: ["Ivy"]`,
    "Ann moves from Cy's group to Ann's new group",
    "Bo moves from Cy's group to Ann's new group",
    "Ed moves from Ed's old group to Di's group",
    "Flo moves from Gus's group to Flo's new group",
    "Hal moves from Hal's old group to Gus's group",
    `Once Ann and Ed have moved: [["Ann"], ["Bo", "Cy"], ["Di", "Ed"], ["Flo", "Gus"], ["Hal"], ["Ivy"]]`,
    "Ann moves from north to central",
    "Bo moves from north to central",
    "Ed moves from east to south",
    "Flo moves from west to coast",
    "Hal moves from abroad to west",
  ]
}
