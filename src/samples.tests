// Keys and observations for the tests.
import ./dnskey { Dnskey, Flags, KeyId }
import ./observation { Observation }
import ./rollover { Policy }

pub const policy = Policy { hold_down: 72h, query_interval: 24h }

// Day 0 is the first of January 2020.
pub fn day(number: Int) -> Moment { Moment.from_seconds(1_577_836_800) + 24h * number }

pub fn on_day(number: Int, keys: List<Dnskey>) -> Observation {
  Observation { seen: day(number), keys }
}

// The tag of `key(n)` is 1033 + n.
pub fn key(number: u8, flags: u16 = 257) -> Dnskey {
  Dnskey { flags: Flags.parse(flags), id: KeyId { algorithm: 8, public_key: [0, number] } }
}

pub fn revoked(number: u8) -> Dnskey { key(number, 385) }
