// The code that's printed on a statement, with which whoever holds the paper can confirm it.
import codec
import sha256

// It leaves out I, L, O and U, which are easily misread.
const alphabet = "0123456789ABCDEFGHJKMNPQRSTVWXYZ"

// As in "7K2M-9QXD-04TB-HV5E". That's 80 random bits, which is too many to guess.
pub fn make() -> Text {
  var code = ""
  for i in 0..16 {
    if i > 0 and i % 4 == 0 { code.add("-") }
    code.add("{Char(alphabet[Random.below(alphabet.size)])}")
  }

  code
}

// What a statement is looked up by. It's the same however the code was spaced or capitalized, and
// it's a hash, since any code can read an index.
pub fn fingerprint(typed: Str) -> Text {
  var plain = List<u8>()
  for byte in typed.bytes.upper_ascii() {
    match byte {
      'O' => plain.push('0')
      'I' | 'L' => plain.push('1')
      '0'..='9' | 'A'..='Z' => plain.push(byte)
      else => {}
    }
  }

  codec.hex(sha256.sha256(plain))
}

expect fingerprint(" 7k2m 9qxd–o4tb hvle\n") == fingerprint("7K2M-9QXD-04TB-HV1E")
expect fingerprint("7K2M-9QXD-04TB-HV1F") != fingerprint("7K2M-9QXD-04TB-HV1E")
