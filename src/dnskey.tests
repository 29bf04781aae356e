import codec

fn tag_of(flags: u16, algorithm: u8, base64: Str) -> u16 {
  public_key = codec.from_base64(base64) else panic("the test's key is base64")
  Dnskey { flags: Flags.parse(flags), id: KeyId { algorithm, public_key } }.tag()
}

const root_key_2017 = """
  AwEAAaz/tAm8yTn4Mfeh5eyI96WSVexTBAvkMgJzkKTOiW1vkIbzxeF3+/4RgWOq7HrxRixHlFlExOLAJr5emLvN7SWX
  gnLh4+B5xQlNVz8Og8kvArMtNROxVQuCaSnIDdD5LKyWbRd2n9WGe2R8PzgCmr3EgVLrjyBxWezF0jLHwVN8efS3rCj/
  EWgvIWgb9tarpVUDK/b58Da+sqqls3eNbuv7pr+eoZG+SrDK6nWeL3c6H5Apxz7LjVc1uTIdsIXxuOLYA4/ilBmSVIzu
  DWfdRUfhHdY6+cn8HFRm+2hM8AnXGXws9555KrUB5qihylGa8subX2Nn6UwNR1AkUTV74bU=
  """

const rfc_4034_key = """
  AQOeiiR0GOMYkDshWoSKz9XzfwJr1AYtsmx3TGkJaNXVbfi/2pHm822aJ5iI9BMzNXxeYCmZDRD99WYwYqUSdjMmmAph
  XdvxegXd/M5+X7OrzKBaMbCVdFLUUh6DhweJBjEVv5f2wwjM9XzcnOf+EPbtG9DMBmADjFDc2w/rljwvFw==
  """

test "published keys have their published tags" {
  expect tag_of(257, 8, root_key_2017) == 20326
  expect tag_of(256, 5, rfc_4034_key) == 60485

  // These two are from RFC 8080.
  expect tag_of(257, 15, "l02Woi0iS8Aa25FQkUd9RMzZHJpBoRQwAQEX1SxZJA4=") == 3613
  expect tag_of(257, 15, "zPnZ/QwEe7S8C5SPz2OfS5RR40ATk2/rYnE9xHIEijs=") == 35217
}

test "revoking a key changes its tag" { expect tag_of(385, 8, root_key_2017) == 20454 }

test "an odd byte at the end is the high half of a word" {
  expect tag_of(257, 8, codec.base64([0x10])) == 0x0101 + 0x0308 + 0x1000
}

test "the carry is added only once" {
  // The words add up to 0x1ffff, so adding the carry carries again.
  expect tag_of(0xffff, 8, codec.base64([0xfc, 0xf8])) == 0
}

test "an RSA/MD5 tag comes from the end of the modulus" {
  expect tag_of(257, 1, codec.base64([1, 3, 0xaa, 0x12, 0x34, 0x56])) == 0x1234
}

test "the revoke bit is read apart from the others" {
  expect Flags.parse(257) == Flags { is_revoked: false, other_bits: 257 }
  expect Flags.parse(385) == Flags { is_revoked: true, other_bits: 257 }
  expect Flags.parse(0xffff) == Flags { is_revoked: true, other_bits: 0xff7f }
  expect Flags.parse(each(257, 385, 0x8101)).is_key_signing()
  expect not Flags.parse(each(0, 1, 256, 384)).is_key_signing()
}
