import ./dnskey { Dnskey, KeyId }
import ./samples { key, on_day, policy, revoked }

const twin = Dnskey { ..key(1), id: KeyId { algorithm: 8, public_key: [0, 0, 0, 1] } }

fn after_hold_down(keys: List<Dnskey>) -> Tracker {
  var tracker = Tracker.new()
  for number in 0..=3 { _ = tracker.observe(on_day(number, keys), policy) }
  tracker
}

test "a revoked key goes by the tag in its comment, and only until it's forgotten" {
  var tracker = after_hold_down([key(1), revoked(2)])
  expect apply(edit tracker, revoked(2).tag()) fails :unknown_tag
  expect apply(edit tracker, 1035).key == key(2)
  expect apply(edit tracker, 1035) fails :unknown_tag
}

test "a tag that two keys share is refused, even if one is revoked" {
  var tracker = after_hold_down([each(key(1), revoked(1)), twin, key(2)])
  expect apply(edit tracker, 1034) fails :shared_tag
}

test "a revoked key that was forgotten shares its tag with no other" {
  var tracker = after_hold_down([revoked(1), key(2)])
  _ = apply(edit tracker, 1034)
  _ = tracker.adopt(twin)
  expect apply(edit tracker, 1034).key == twin
}

test "some other key has to be trusted, though it may be missing" {
  var tracker = after_hold_down([key(1), revoked(2)])
  _ = tracker.observe(on_day(4, [key(3), key(4)]), policy)
  expect apply(edit tracker, 1034) fails :none_trusted
  expect apply(edit tracker, 1037).key == key(4)

  _ = tracker.revoke([revoked(1)])
  expect apply(edit tracker, u16(each(1034..=1036))) fails :none_trusted
}
