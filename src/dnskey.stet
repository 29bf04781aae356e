// A DNSKEY record (RFC 4034, section 2), with its flags and its key tag.

const zone_key_bit: u16 = 0x0100
const revoke_bit: u16 = 0x0080
const entry_point_bit: u16 = 0x0001

// Every DNSKEY record has this in its protocol field.
pub const protocol: u8 = 3

// RSA/MD5 is the one algorithm whose key tag isn't the checksum.
const rsa_md5: u8 = 1

// A record holds 65,535 bytes, and the flags, the protocol and the algorithm take four of them.
pub type PublicKey = List<u8> where 1 <= it.size <= 65_531

// What makes two records the same key. It leaves out the flags and the tag, because revoking a key
// changes both, and different keys can share a tag.
pub data KeyId { algorithm: u8, public_key: PublicKey }

pub type OtherBits = u16 where (it & revoke_bit) == 0
pub data Flags { is_revoked: Bool, other_bits: OtherBits }

pub fn Flags.parse(bits: u16) -> Flags {
  // The revoke bit is the one that's worth 128, and it has no effect on the others.
  claim result.is_revoked == (bits / 128 % 2 == 1)
  claim result.other_bits == if result.is_revoked { bits - 128 } else { bits }
  claim result.bits() == bits

  Flags { is_revoked: (bits & revoke_bit) != 0, other_bits: bits & ~revoke_bit }
}

pub fn Flags.bits(self) -> u16 {
  if @is_revoked { @other_bits | revoke_bit } else { @other_bits }
}

// Only a zone key that's a secure entry point can be a trust anchor.
pub fn Flags.is_key_signing(self) -> Bool {
  claim result == (@other_bits / 256 % 2 == 1 and @other_bits % 2 == 1)

  (@other_bits & zone_key_bit) != 0 and (@other_bits & entry_point_bit) != 0
}

pub data Dnskey { flags: Flags, id: KeyId }

// The key tag of RFC 4034, appendix B. It covers the revoke bit, so revoking a key changes its tag.
pub fn Dnskey.tag(self) -> u16 {
  spec record = wire_format(self)
  claim if @id.algorithm == 1 {
    result == record[record.size - 3] * 256 + record[record.size - 2]
  } else {
    result == (sum_of_words(record) + sum_of_words(record) / 65_536) % 65_536
  }

  header = [u8(@flags.bits() >> 8), u8.wrap(@flags.bits()), protocol, @id.algorithm]
  var bytes: List<u8> = copy header[..]
  bytes.extend(@id.public_key)
  if @id.algorithm == rsa_md5 {
    return u16(bytes[bytes.size - 3]) * 256 + bytes[bytes.size - 2]
  }

  var sum = 0
  for at, byte in bytes {
    invariant sum == sum_of_words(bytes[..at])

    sum += if at % 2 == 0 { Int(byte) << 8 } else { Int(byte) }
  }

  u16.wrap(sum + (sum >> 16))
}

spec fn wire_format(key: Dnskey) -> [u8] {
  [u8(key.flags.bits() / 256), u8(key.flags.bits() % 256), 3, key.id.algorithm] + key.id.public_key
}

// Adds up the bytes as big-endian 16-bit words. An odd byte at the end is the high half of a word.
spec fn sum_of_words(bytes: [u8]) -> Int {
  claim 0 <= result <= bytes.size * 65_280

  last = bytes.last() else return 0
  sum_of_words(bytes[..bytes.size - 1]) + if bytes.size % 2 == 1 { last * 256 } else { last }
}
