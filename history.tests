test "a stamp is read back from its text" (stamp: Stamp) { expect Stamp.parse("{stamp}") == stamp }

// Later versions have to read what callers have stored.
const stored = "revision 41 of 12345678-9abc-4def-8123-456789abcdef"

test "a stored stamp and a bare revision are both read" {
  run = Uuid { high: 0x1234_5678_9abc_4def, low: 0x8123_4567_89ab_cdef }
  expect Stamp.parse(stored) == Stamp { revision: 41, run }
  expect Stamp.parse("41") == Stamp { revision: 41, run: none }
}

test "a stamp that's cut short or added to is refused" {
  for size in 0..stored.size { expect Stamp.parse(stored[..size]) is none }
  expect Stamp.parse(stored + "\n") is none
}
