import codec

const key = "0123456789abcdef"
const message = "A parcel is waiting for you in compartment 12."

fn encrypted(plain: [u8]) -> List<u8> { encrypt(plain, key) else panic("the key is long enough") }

// These bytes were worked out separately, with Python's hmac module.
test "a known message gives known bytes" {
  expect codec.hex(encrypted(message))
    == "01f4a179c34a008e17240fbbc073c47afab0c59778c9baaeb0fe60b78c469b21cd"
      + "f79a6c7644e06d8a5da165c68c014782a09c567f8c35f712a2ec762e5c4bc763"
      + "e26b1e7a94e00f5385e8de66a59b"
}

test "any bytes are decrypted as they were" (plain: List<u8>) {
  expect decrypt(encrypted(plain), key) == plain
}

test "a change to any bit is refused" {
  var altered = encrypted(message)
  altered[each(0..header_size + message.size)] ^= u8(1) << each(0..8)
  expect decrypt(altered, key) is none
}

test "bytes that are cut short or added to are refused" {
  whole = encrypted(message)
  for size in 0..whole.size { expect decrypt(whole[..size], key) is none }
  expect decrypt(whole + [0], key) is none
}

test "another key is refused, even one that only has a zero added" {
  other = each("0123456789abcdeg", "0123456789abcdef\0", "0123456789abcde", "")
  expect decrypt(encrypted(message), other) is none
}

test "a key needs 16 bytes, even to read what was forged for it" {
  short = key[..each(0..16)]
  expect encrypt(message, short) is none

  tag = sha256.hmac_bytes(derive(short, "lockers save 1 tag"), message)
  expect decrypt(concat([[format], tag, mask(message, short, tag)]), short) is none
}

// Otherwise, comparing two saves would show the codes in which they differ.
test "no part of a keystream is used twice, even for messages that are almost the same" {
  zeros = List.filled(320, u8(0))
  var blocks = Set<List<u8>>()
  for last in 0..10 {
    hidden = encrypted(zeros + [u8(last)])
    for block in hidden[header_size..header_size + 320].chunks(32) { blocks.add(copy block) }
  }

  expect blocks.size == 100
}
