import system { FakeLog, FakeStdout }
import ../../helpers { is_in_readme }

test "the parcel goes past the jammed door, and its code opens the next one" {
  var stdout = FakeStdout.new()
  code = with Console = edit stdout, Log = FakeLog.new() { main() }
  expect code == 0 and stdout.out.utf8_lossy() == "door 2 is open\n"
}

const source: [u8] = embed "main.stet"

test "README.md shows this very code" { expect is_in_readme(source) }
