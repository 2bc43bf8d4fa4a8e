// Guards saved bytes against accidents. They're saved as a mark that says what they are, the
// SHA-256 of their body, and then the body.

import sha256

pub const size = 32

pub fn wrap(mark: [u8], body: [u8]) -> List<u8> {
  claim unwrap(mark, result) == body

  concat([mark, sha256.sha256(body), body])
}

// Returns the body, or none if the mark or the checksum is wrong.
pub fn unwrap(mark: [u8], saved: [u8]) -> [u8]? {
  rest = try saved.strip_prefix(mark)
  checksum = try rest.slice(0, size)
  body = rest[size..]
  if checksum != sha256.sha256(body) { return none }

  body
}
