import codec
import ./dnskey { Flags }
import ./samples { key, revoked }

const first_line = ". IN DNSKEY 257 3 8 AAE="

fn with_second_line(line: Str) -> List<Record> { parse(".", "{first_line}\n{line}\n") }

test "the TTL and the class are optional, and letter case and spacing make no difference" {
  zone = each("example.org.", "Example.ORG.")
  ttl = each("", "0", "86400")
  class = each("", "IN", "in")
  kind = each("DNSKEY", "dnsKey")
  line = "{zone} {ttl} {class} {kind} 257 3 8 AA E=".replace(" ", each(" ", "\t", " \t "))
  expect parse("example.org.", line) == [Record { key: key(1) }]
}

test "comments, blank lines, indents and CR LF make no difference" {
  expect parse(".", "; ours\r\n\r\n \t\n  {first_line};{first_line}\r\n") == parse(".", first_line)
  expect parse(".", concat([first_line, " ; caf", [0xe9]])) == parse(".", first_line)
  expect parse(".", each("", "; {first_line}")).is_empty()
}

test "a record is pending only if its own comment has ADDPEND" {
  expect parse(".", "{first_line} ;\{id = 1034} ;;state=1 [ ADDPEND ] ;;count=1")[0].is_pending
  expect not parse(
    ".",
    each(
      "{first_line} ; addpend",
      "; ADDPEND\n{first_line}\n; ADDPEND",
      ". DNSKEY 257 3 8 ADDPENDA",
    ),
  )[0].is_pending
}

test "a key needs the zone and SEP flags, unless it has the revoke bit" {
  expect with_second_line(". DNSKEY 385 3 8 AAI=")[1].key == revoked(2)
  expect with_second_line(". DNSKEY 128 3 8 AAI=")[1].key == key(2, 128)
  expect with_second_line(". DNSKEY {each(0, 1, 256)} 3 8 AAI=") fails BadLine {
    number: 2,
    problem: :not_key_signing,
  }
}

test "anything but a DNSKEY record is refused, with its line" {
  line = each(
    ". IN DS 20326 8 2 E06D44B8",
    ". IN CDNSKEY 257 3 8 AAI=",
    ". CH DNSKEY 257 3 8 AAI=",
    ". IN 86400 DNSKEY 257 3 8 AAI=",
    ". 1d IN DNSKEY 257 3 8 AAI=",
    ". IN DNSKEY 257 2 8 AAI=",
    ". IN DNSKEY 257 8 AAI=",
    "DNSKEY 257 3 8 AAI=",
    "$TTL 86400",
    "AAI=",
  )
  expect with_second_line(line) fails BadLine { number: 2, problem: :not_dnskey }
}

test "another zone's record is refused, even if it's revoked" {
  expect with_second_line(
    "{each("example.org.", "@", "IN")} DNSKEY {each(257, 385)} 3 8 AAI="
  ) fails BadLine { number: 2, problem: :other_zone }
  expect parse(
    "example.org.",
    "\n; ours\n{each(".", "org.", "example.org")} DNSKEY 257 3 8 AAI=",
  ) fails BadLine { number: 3, problem: :other_zone }
}

test "a bad key is refused, with its line" {
  fields = each(
    "65793 3 8 AAI=",
    "257 3",
    "257 3 264 AAI=",
    "257 3 RSASHA256 AAI=",
    "257 3 8",
    "257 3 8 !",
    "257 3 8 ( AAI= )",
  )
  expect with_second_line(". DNSKEY {fields}") fails BadLine { number: 2, problem: :bad_key(_) }
}

test "any records read back as they were written" (records: List<Record>) {
  usable = records.map(record => {
    bits = record.key.flags.bits() | if record.key.flags.is_revoked { 0 } else { 257 }
    Record { ..record, key: Dnskey { ..record.key, flags: Flags.parse(bits) } }
  })

  lines = usable.map(record => {
    Dnskey { flags, id } = record.key
    comment = if record.is_pending { "ADDPEND" } else { "VALID" }
    ". IN DNSKEY {flags.bits()} 3 {id.algorithm} {codec.base64(id.public_key)} ; {comment}"
  })

  expect parse(".", lines.join("\n")) == usable
}

test "a damaged byte or a file that's cut short never causes a panic" (position: u8, byte: u8) {
  var contents = copy ". 60 IN DNSKEY 257 3 8 AQID BA== ; ours\n".bytes
  at = Int(position) % contents.size
  if each(false, true) { contents.truncate(at) } else { contents[at] = byte }
  _ = parse(".", contents) catch _ { return }
}
