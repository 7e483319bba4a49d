// Runs README.md's restart example on a simulated machine.

import server/scenarios {
  CommandResult, read_file, read_file_bytes, remove_file, run_command, write_file,
}
import ../../helpers { is_in_readme, key, restore, stamp_from }

with scenarios

fn with_kiosk(scene: fn()) {
  scenarios.run(main, autostart: false, settings: ["LOCKER_KEY={key}"], scene)
}

fn stored() -> List<List<u8>?> {
  ["bank.save", "bank.revision"].map(name => read_file_bytes(name))
}

fn expect_refusal(arguments: Str) {
  before = stored()
  outcome = run_command(arguments)
  expect stored() == before
  expect outcome.exit_code == 1 and outcome.stdout == "" and outcome.stderr != ""
}

test "only `install` installs, and only where nothing of a bank is stored" {
  with_kiosk(() => {
    expect_refusal("--help")
    expect run_command("install").stdout == "door 0 opens\n"
    expect run_command("").stdout.ends_with(" to the recipient of parcel-1\n")
    expect_refusal("--help")
    expect_refusal("install")
    expect run_command("") == CommandResult {}

    remove_file("bank.save")
    expect_refusal("install")
  })
}

test "a newline after the stamp stops a restart, which leaves both files as they were" {
  with_kiosk(() => {
    for arguments in ["install", ""] { expect run_command(arguments).exit_code == 0 }
    stamp = read_file("bank.revision") else panic("there's no stamp")
    write_file("bank.revision", stamp + "\n")
    expect_refusal("")
    expect run_command("").stderr.contains("damaged stamp")
  })
}

type Condition = intact | missing | empty

fn Condition.apply_to(self, name: Str) {
  match self {
    :intact => {}
    :missing => remove_file(name)
    :empty => write_file(name, "")
  }
}

table Word   | text: Str {
  install    | "install"
  help       | "--help"
  misspelled | "Install"
  blank      | "''"
}

type Words = List<Word> where it.size <= 2

test "a command only changes what's stored if it restarts a whole bank, or installs over nothing" (
  words: Words,
  save: Condition,
  stamp: Condition,
  is_confirmed: Bool,
) {
  with_kiosk(() => {
    _ = run_command("install")
    if is_confirmed { _ = run_command("") }
    save.apply_to("bank.save")
    stamp.apply_to("bank.revision")

    arguments = words.map(word => word.text).join(" ")
    may_restart = words.is_empty() and save is :intact and stamp is :intact
    may_install = words == [:install] and save is :missing and stamp is :missing
    if may_restart or may_install {
      expect run_command(arguments).exit_code == 0
    } else {
      expect_refusal(arguments)
    }
  })
}

test "whenever the power fails in an install or a restart, the kiosk starts again" {
  set_time_limit(120s)
  with_kiosk(() => {
    (installed, restarted) =
      simulate(only: [:crash, :power_loss], () => { (run_command("install"), run_command("")) })

    if stored().all(file => file is none) {
      expect installed.stdout == "" and run_command("install").exit_code == 0
    }

    last = run_command("")
    expect last.exit_code == 0
    expect_refusal("install")

    // Once the door has opened its parcel is known, and no second code is sent for it.
    save = read_file_bytes("bank.save") else panic("there's no save")
    bank = restore(save, stamp_from(read_file("bank.revision") else ""))
    if installed.stdout != "" { expect bank.status("parcel-1") is some(:stored(_)) }
    if restarted.stdout != "" {
      expect bank.code_of("parcel-1") is some(code) and restarted.stdout.contains(code.expose())
    }
  })
}

const source: [u8] = embed "main.stet"

test "README.md shows this very code" { expect is_in_readme(source) }
