// Reads the records of an anchor file that anyone may have written, one to a line:
//
//     ZONE [TTL] [IN] DNSKEY FLAGS 3 ALGORITHM KEY ; comment
import ./anchor_file { Zone }
import ./dnskey { Dnskey }
import ./observation

pub data Record {
  key: Dnskey,
  is_pending: Bool = false,  // The resolver lists the key, but doesn't trust it yet.
}

pub type Problem = not_dnskey | other_zone | bad_key(observation.Problem) | not_key_signing

pub data BadLine { number: Int, problem: Problem }

pub BadLine is Shown {
  fn text(self) -> LogLine {
    reason: LogLine = match @problem {
      :not_dnskey => "expected `ZONE [TTL] [IN] DNSKEY FLAGS 3 ALGORITHM KEY`"
      :other_zone => "the key is for another zone"
      :bad_key(problem) => problem.message
      :not_key_signing => "a key that isn't revoked needs the zone and SEP flags"
    }

    "line {@number}: {reason}"
  }
}

pub fn parse(zone: Zone, contents: [u8]) -> List<Record> {
  claim if succeeds {
    every record in result {
      record.key.flags.is_revoked or record.key.flags.is_key_signing()
    }
  }

  var records = List<Record>(), number = 0
  for line in contents.split('\n') {
    number += 1
    (before_comment, comment) = line.cut(';')
    words = before_comment.words().list()
    if words.is_empty() { continue }
    key = parse_key(zone, words) catch problem { fail BadLine { number, problem } }
    records.push(Record { key, is_pending: comment is some(text) and text.contains("ADDPEND") })
  }

  records
}

fn parse_key(zone: Zone, words: [[u8]]) -> Dnskey {
  var fields = words[1..]
  if fields.first() is some(ttl) and ttl.all(byte => byte.is_digit()) { fields = fields[1..] }
  if fields.first() is some(class) and class.equals_no_case_ascii("IN") { fields = fields[1..] }

  [kind, flags, protocol, ..] = fields else fail Problem.not_dnskey
  if not kind.equals_no_case_ascii("DNSKEY") or protocol != "3" { fail Problem.not_dnskey }
  if not words[0].equals_no_case_ascii(zone) { fail Problem.other_zone }

  key = observation.parse_key([flags] + fields[3..]) catch problem { fail Problem.bad_key(problem) }
  if not key.flags.is_revoked and not key.flags.is_key_signing() { fail Problem.not_key_signing }
  key
}
