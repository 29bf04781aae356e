// The file in which the resolver reports one key set:
//
//     seen 2027-01-07T09:00:00Z
//     257 15 l02Woi0iS8Aa25FQkUd9RMzZHJpBoRQwAQEX1SxZJA4=
//     end
//
// Without the last line, a file that was cut short would pass for a set with fewer keys.
import codec
import time
import ./dnskey { Dnskey, Flags, KeyId, PublicKey }

pub data Observation { seen: Moment, keys: List<Dnskey> }

pub table Problem | message: LogLine {
  bad_time        | "expected `seen` and an RFC 3339 time"
  bad_flags       | "expected flags from 0 to 65535"
  bad_algorithm   | "expected an algorithm from 0 to 255"
  bad_public_key  | "expected a public key of 1 to 65531 bytes, in base64"
}

pub type ParseError = unfinished | invalid(line_number: Int, problem: Problem)

pub ParseError is Shown {
  fn text(self) -> LogLine {
    match self {
      :unfinished => "its last line isn't `end`"
      :invalid(line_number, problem) => "line {line_number}: {problem.message}"
    }
  }
}

// A line that isn't blank or a comment.
data Line { number: Int, words: List<[u8]> }

pub fn parse(contents: [u8]) -> Observation {
  var lines = split_lines(contents)
  last = lines.pop() else fail ParseError.unfinished
  if last.words.size != 1 or last.words[0] != "end" { fail ParseError.unfinished }

  first = lines.first() else fail ParseError.invalid(last.number, :bad_time)
  parse_lines(first, lines[1..])
}

// What a file with no `end` says so far, in the lines that are complete. The last line may yet
// grow, so it can count against a key but never for it.
pub fn parse_unfinished(contents: [u8]) -> Observation? {
  (complete, last) = contents.cut_last('\n')
  growing = split_lines(try last)
  lines = split_lines(complete)
  var so_far = parse_lines(try lines.first(), lines[1..]) catch _ { return none }
  for line in growing {
    key = parse_key(line.words) catch _ { continue }
    if key.flags.is_revoked { so_far.keys.push(key) }
  }

  so_far
}

fn parse_lines(first: Line, rest: [Line]) -> Observation {
  seen = parse_seen(first.words) else fail ParseError.invalid(first.number, :bad_time)
  var keys = List<Dnskey>()
  for line in rest {
    keys.push(parse_key(line.words) catch problem { fail ParseError.invalid(line.number, problem) })
  }

  Observation { seen, keys }
}

fn split_lines(contents: [u8]) -> List<Line> {
  var lines = List<Line>(), number = 0
  for line in contents.split('\n') {
    number += 1
    (before_comment, _) = line.cut(';')
    words = before_comment.words().list()
    if not words.is_empty() { lines.push(Line { number, words }) }
  }

  lines
}

fn parse_seen(words: [[u8]]) -> Moment? {
  [keyword, timestamp] = words else return none
  if keyword == "seen" { time.parse(timestamp) } else { none }
}

// The words are the flags, the algorithm and the public key.
pub fn parse_key(words: [[u8]]) -> Dnskey {
  bits = u16.of(number_at(words, 0) else fail Problem.bad_flags) else fail Problem.bad_flags
  number = number_at(words, 1) else fail Problem.bad_algorithm
  algorithm = u8.of(number) else fail Problem.bad_algorithm
  public_key = parse_public_key(words[2..]) else fail Problem.bad_public_key
  Dnskey { flags: Flags.parse(bits), id: KeyId { algorithm, public_key } }
}

fn number_at(words: [[u8]], index: Int) -> Int? { (try words.get(index)).parse_digits(10) }

// As in a zone file, spaces may break up the key.
fn parse_public_key(words: [[u8]]) -> PublicKey? {
  var base64 = List<u8>()
  for word in words { base64.extend(word) }
  PublicKey.of(try codec.from_base64_exact(base64, codec.base64_standard))
}
