import codec
import time
import ./dnskey { Dnskey, Flags, KeyId }

const seen_line = "seen 2027-01-07T09:00:00Z"

fn with_key_line(line: Str) -> Observation { parse("{seen_line}\n{line}\nend\n") }

test "a file has a time and keys" {
  observation = with_key_line("257 8 AQID\n384 13 BA==")
  expect time.format(observation.seen) == "2027-01-07T09:00:00.000Z"
  expect observation.keys == [
    Dnskey { flags: Flags.parse(257), id: KeyId { algorithm: 8, public_key: [1, 2, 3] } },
    Dnskey { flags: Flags.parse(384), id: KeyId { algorithm: 13, public_key: [4] } },
  ]
}

test "comments, blank lines, CR LF, time zones and spaces in a key make no difference" {
  untidy = "; root\r\nseen 2027-01-07T10:00:00+01:00\r\n\r\n 257\t8 AQID BA== ; new\r\nend"
  expect parse(untidy) == with_key_line("257 8 AQIDBA==")
}

test "a set may be empty" { expect with_key_line("").keys.is_empty() }

test "a file that's cut short anywhere is unfinished" {
  whole = "{seen_line}\n257 8 AQID\n257 8 BAUG\nend"
  expect parse(whole.bytes[..each(0..whole.size)]) fails :unfinished
}

test "an unfinished file has the keys of its complete lines" {
  whole = "{seen_line}\n257 8 AQIDBAUG\n257 8 BAUG\nend"
  part = whole[..each(0..whole.size)]
  match part.count("\n") {
    0 => expect parse_unfinished(part) is none
    else => expect parse_unfinished(part)
      == Observation { ..parse(whole), keys: parse(whole).keys[..part.count("\n") - 1] }
  }
}

test "a file begins with its time" {
  first_line = each("seen", "seen yesterday", "seen 2027-02-30T00:00:00Z", "257 8 AQID")
  expect parse("{first_line}\nend") fails :invalid(1, :bad_time)
  expect parse("end") fails :invalid(1, :bad_time)
}

test "a bad key is refused, with its line" {
  for line in ["65536 8 AQID", "-1 8 AQID", "99999999999999999999 8 AQID", seen_line, "end"] {
    expect with_key_line(line) fails :invalid(2, :bad_flags)
  }

  for line in ["257", "257 256 AQID", "257 RSASHA256 AQID"] {
    expect with_key_line(line) fails :invalid(2, :bad_algorithm)
  }

  for line in ["257 8", "257 8 AQI", "257 8 AQ!D"] {
    expect with_key_line(line) fails :invalid(2, :bad_public_key)
  }
}

test "a protocol field isn't mistaken for the algorithm" {
  expect with_key_line("257 3 {each(0..256)} AQID") fails :invalid(2, :bad_public_key)
}

test "a key has to fit in a record" {
  longest = codec.base64(List.filled(65_531, u8(7)))
  too_long = codec.base64(List.filled(65_532, u8(7)))
  expect with_key_line("257 8 {longest}").keys.size == 1
  expect with_key_line("257 8 {too_long}") fails :invalid(2, :bad_public_key)
}

test "any keys read back as they were written" (keys: List<Dnskey>) {
  lines = keys.map(key => {
    "{key.flags.bits()} {key.id.algorithm} {codec.base64(key.id.public_key)}"
  })

  expect with_key_line(lines.join("\n")).keys == keys
}

test "a damaged byte never causes a panic" (position: u8, byte: u8) {
  var contents = copy "{seen_line}\n257 8 AQID BA==\nend\n".bytes
  contents[Int(position) % contents.size] = byte
  _ = parse(contents) catch _ { return }
}
