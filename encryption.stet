// Encrypts a save, so that nobody can read it or alter it without the key.
//
// This is the SIV construction on HMAC-SHA-256. The tag is the HMAC of the plain bytes, and also
// chooses the keystream that hides them. So it needs no random numbers, and no counter that a
// restart could set back. The result is a format byte, the tag, and the hidden bytes.
//
// Later versions have to read what this writes, so any change needs a new format byte.

import sha256

pub const min_key_size = 16

const format: u8 = 1
const tag_size = 32
const header_size = 1 + tag_size

// Returns none if the key is too short.
pub fn encrypt(plain: [u8], key: [u8]) -> List<u8>? {
  // The 16 is spelled out, so that a slip in `min_key_size` would fail the proof.
  claim (result is not none) == (key.size >= 16)
  claim if result is some(encrypted) { decrypt(encrypted, key) == plain }

  if key.size < min_key_size { return none }
  tag = sha256.hmac_bytes(derive(key, "lockers save 1 tag"), plain)
  concat([[format], tag, mask(plain, key, tag)])
}

// Returns none unless `encrypt` made exactly these bytes, with this key.
pub fn decrypt(encrypted: [u8], key: [u8]) -> List<u8>? {
  // Anyone could forge a save for a short key, such as the empty one of a setting that's missing.
  if key.size < min_key_size { return none }
  if encrypted.size < header_size or encrypted[0] != format { return none }

  tag = encrypted[1..header_size]
  plain = mask(encrypted[header_size..], key, tag)
  if sha256.verify(derive(key, "lockers save 1 tag"), plain, tag) { plain } else { none }
}

// Makes a separate key for each purpose. The caller's key is the message, as in HKDF's first step,
// because HMAC pads its own key, and wouldn't notice zeros that were added to the end of it.
fn derive(key: [u8], purpose: Str) -> [u8; 32] { sha256.hmac_bytes(purpose, key) }

// Hides the bytes, or uncovers them if they're hidden.
fn mask(input: [u8], key: [u8], tag: [u8]) -> List<u8> {
  stream = keystream(sha256.hmac_bytes(derive(key, "lockers save 1 stream"), tag), input.size)
  List.filled_by(input.size, at => input[at] ^ stream[at])
}

// Returns at least `size` bytes, which are the HMACs of 0, 1, 2 and so on.
fn keystream(key: [u8; 32], size: Size) -> List<u8> {
  claim result.size >= size

  keyed = sha256.Hmac.new(key)
  var stream = List<u8>(), counter: u64 = 0
  while stream.size < size {
    var block = copy keyed
    block.add(counter.be_bytes())
    stream.extend(block.digest().to_send())
    counter += 1
  }

  stream
}

// No byte goes unchecked, so an altered save is only accepted if it has its own contents' tag.
pub proof fn only_its_own_bytes_are_accepted(encrypted: [u8], key: [u8]) {
  claim if decrypt(encrypted, key) is some(plain) { encrypt(plain, key) == encrypted }
}
