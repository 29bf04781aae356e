import ./dnskey { Flags }
import ./observation
import ./samples { after_hold_down, key, on_day, policy, revoked, see }

test "valid and missing keys get records, and the others only get comments" {
  var tracker = Tracker.new()
  _ = tracker.observe(on_day(0, [key(1), key(2), key(3), revoked(4)]), policy)
  see(edit tracker, 1, 3, [key(1), key(2), key(3)])
  _ = tracker.observe(on_day(4, [key(1), revoked(3), key(5)]), policy)
  expect render("example.", tracker) == """
    ; Written by holddown. Edits will be lost.
    ; key 1034: valid
    ; key 1035: missing
    ; key 1036: revoked
    ; key 1037: removed
    ; key 1038: add_pending since 2020-01-05T00:00:00.000Z
    example. IN DNSKEY 257 3 8 AAE= ; key 1034
    example. IN DNSKEY 257 3 8 AAI= ; key 1035

    """
}

test "an adopted key's comment says so for as long as it's trusted" {
  var tracker = after_hold_down([key(1)])
  for number in 1..=4 { _ = tracker.adopt(key(u8(number))) }
  _ = tracker.observe(on_day(4, [key(1), key(2), revoked(4)]), policy)
  expect render_comments(tracker) == """
    ; key 1034: valid
    ; key 1035: valid (adopted)
    ; key 1036: missing (adopted)
    ; key 1037: revoked

    """
}

test "a forgotten key has neither a record nor a comment" {
  var tracker = after_hold_down([key(1), key(2), revoked(3)])
  for number in 2..=3 { _ = tracker.forget(key(u8(number)).id) }
  expect render(".", tracker) == """
    ; Written by holddown. Edits will be lost.
    ; key 1034: valid
    . IN DNSKEY 257 3 8 AAE= ; key 1034

    """
}

test "a comment has the key's digest if its tag could mislead" {
  var tracker = Tracker.new()
  _ = tracker.observe(on_day(0, [revoked(1), revoked(3), key(4, 259)]), policy)
  _ = tracker.forget(key(1).id)
  expect render_comments(tracker) == """
    ; key 1036: revoked
    ;   sha256 6db30e2fb7935c220d3f694d4a9346fcb7a962e5b9510b39d64fd5d510097d94
    ; key 1039: add_pending since 2020-01-01T00:00:00.000Z
    ;   sha256 1659a8497af68ec24a9edc76e6b523df0cb3baaad2c2a138bd0d99420a578e0d

    """
}

test "there's no file without a trusted key" {
  var tracker = Tracker.new()
  expect render(".", tracker) is none
  _ = tracker.observe(on_day(0, [key(1), revoked(2)]), policy)
  expect render(".", tracker) is none
}

// Reads the records as a resolver would, skipping the comments.
fn keys_in(text: Str) -> List<Dnskey> {
  lines = text.lines().filter(line => not line.starts_with(";")).map(line => {
    ["example.", "IN", "DNSKEY", flags, "3", algorithm, public_key, ";", ..] = line.words()
        .list() else {
      panic("{line} isn't a record")
    }

    "{flags} {algorithm} {public_key}\n"
  })

  observation.parse("seen 2020-01-01T00:00:00Z\n{lines.join("")}end").keys
}

test "whatever the state, the file reads back as just the trusted keys" (tracker: Tracker) {
  var trusted = List<Dnskey>()
  for id, entry in tracker.keys {
    if entry.state is :valid | :missing {
      trusted.push(Dnskey { flags: Flags.parse(entry.flags), id })
    }
  }

  text = render("example.", tracker)
  expect (text is none) == trusted.is_empty()
  expect keys_in(text else "") == trusted
}

test "a zone's name can't break the file's syntax" {
  expect is_zone(each(".", "example.", "xn--p1ai.", "_a.example.org."))
  expect not is_zone(each("", "example", "..", ".org.", "a..b.", "a b.", "a;.", "a\n.", "Org."))
}

test "a zone's name has DNS's limits" {
  label = "a".repeat(63)
  expect is_zone("{label}.") and not is_zone("{label}a.")
  expect is_zone("{label}.{label}.{label}.{"a".repeat(61)}.")
  expect not is_zone("{label}.{label}.{label}.{"a".repeat(62)}.")
}
