// Runs README.md's restart example on a simulated machine.

import server/scenarios { CommandResult, read_file_bytes, remove_file, run_command }

with scenarios

fn with_kiosk(scene: fn()) {
  scenarios.run(main, autostart: false, settings: ["LOCKER_KEY={key}"], scene)
}

const key = "3f9a1c0e7b5d42688e01aa97c4f2d65b"

fn stored() -> List<List<u8>?> {
  ["bank.save", "bank.revision"].map(name => read_file_bytes(name))
}

fn expect_refusal(arguments: Str) {
  before = stored()
  outcome = run_command(arguments)
  expect stored() == before
  expect outcome.exit_code == 1 and outcome.stdout == "" and outcome.stderr != ""
}

test "only `install` installs, and only where nothing of a bank is stored" {
  with_kiosk(() => {
    expect_refusal("--help")
    expect run_command("install").stdout == "door 0 opens\n"
    expect run_command("").stdout.ends_with(" to the recipient of parcel-1\n")
    expect_refusal("--help")
    expect_refusal("install")
    expect run_command("") == CommandResult {}

    remove_file("bank.save")
    expect_refusal("install")
  })
}

const readme: [u8] = embed "../../README.md"
const source: [u8] = embed "main.stet"

test "README.md shows this very code" {
  expect readme.contains(source.replace("import lockers", "import parcels/lockers"))
}
