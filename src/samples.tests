// Keys, observations and trackers for the tests.
import ./dnskey { Dnskey, Flags, KeyId }
import ./observation { Observation }
import ./rollover { Policy }
import ./tracker { Tracker }

pub const policy = Policy { hold_down: 72h, query_interval: 24h }

// Day 0 is the first of January 2020.
pub fn day(number: Int) -> Moment { Moment.from_seconds(1_577_836_800) + 24h * number }

pub fn on_day(number: Int, keys: List<Dnskey>) -> Observation {
  Observation { seen: day(number), keys }
}

// The tag of `key(n)` is 1033 + n.
pub fn key(number: u8, flags: u16 = 257) -> Dnskey {
  Dnskey { flags: Flags.parse(flags), id: KeyId { algorithm: 8, public_key: [0, number] } }
}

pub fn revoked(number: u8) -> Dnskey { key(number, 385) }

// Another key with the tag of `key(1)`.
pub const twin = Dnskey { ..key(1), id: KeyId { algorithm: 8, public_key: [0, 0, 0, 1] } }

// Shows the tracker these keys once a day.
pub fn see(edit tracker: Tracker, first_day: Int, last_day: Int, keys: List<Dnskey>) {
  for number in first_day..=last_day { _ = tracker.observe(on_day(number, keys), policy) }
}

// A tracker that has seen these keys on days 0 to 3.
pub fn after_hold_down(keys: List<Dnskey>) -> Tracker {
  var tracker = Tracker.new()
  see(edit tracker, 0, 3, keys)
  tracker
}

// On day 6, key 1 is valid, 2 is missing, 3 is revoked, 4 is removed, 5 is waiting, 6 was adopted,
// and any other is unknown.
pub fn in_every_state() -> Tracker {
  var tracker = after_hold_down([key(1), key(2), revoked(4)])
  see(edit tracker, 4, 6, [key(1), revoked(3), key(5)])
  _ = tracker.adopt(key(6))
  tracker
}
