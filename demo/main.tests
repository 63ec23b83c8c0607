import system { FakeStdout }

test "the demo reports each change but the timestamps" {
  var stdout = FakeStdout.new()
  code = with Console = edit stdout { main() }
  expect code == 0
  expect stdout.out.utf8_lossy().lines() == [
    `removed user: "app" -> (absent)`,
    `emptied entry_point: ["/bin/server"] -> []`,
    `altered layers[1].digest: "libs" -> "app"`,
    `altered layers[2].digest: "app" -> "libs"`,
    `added layers[3]: (absent) -> Layer { digest: "hotfix", created: 2027-01-07T05:33:20.000Z }`,
    `altered labels["version"]: "1.4" -> "1.5"`,
    `added labels["canary"]: (absent) -> ""`,
    "",
    "Don't promote this build: its entry point was cleared.",
    "",
    "Once the changes are applied, only the skipped paths differ:",
    "  layers[0].created",
    "  layers[1].created",
    "  layers[2].created",
    `  labels["build-date"]`,
    "",
    "With layers matched by their digests, the swap is one move:",
    `  removed user: "app" -> (absent)`,
    `  emptied entry_point: ["/bin/server"] -> []`,
    `  moved layers[digest="app"]: 2 -> 1`,
    `  added layers[digest="hotfix"] at 3: (absent) -> Layer { digest: "hotfix", created: 2027-01-07T05:33:20.000Z }`,
    `  altered labels["version"]: "1.4" -> "1.5"`,
    `  added labels["canary"]: (absent) -> ""`,
  ]
}
