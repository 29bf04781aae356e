// Generates trackers with three keys whose tags are easily confused, for trying a state from one
// time with an anchor file from another.
import ./anchor_file
import ./dnskey { Dnskey, KeyId }
import ./samples { key, on_day, policy, twin }
import ./tracker { Tracker }

// The first two share the tag 1034, and under flags 259 they have the third's, 1036.
pub const confusable_ids: List<KeyId> = [key(1).id, twin.id, key(3).id]

pub type Which = Int where 0 <= it < 3

pub table Act        | flags: u16 = 257 {
  see                | 257
  see_with_odd_flags | 259
  revoke             | 385
  revoke_with_odd    | 387
  adopt              | 257
  forget             | _
}

pub data Step { act: Act, which: Which }
pub type Steps = List<Step> where it.size <= 8

// The tracker after each step. A fourth key is trusted all along, so each has an anchor file.
pub fn trackers_after(steps: [Step]) -> List<Tracker> {
  var tracker = Tracker.new()
  _ = tracker.adopt(key(9))
  var all: List<Tracker> = [tracker]
  for number, step in steps {
    record = Dnskey { ..key(0, step.act.flags), id: confusable_ids[step.which] }
    match step.act {
      :adopt => _ = tracker.adopt(record)
      :forget => if tracker.keys.has(record.id) { _ = tracker.forget(record.id) }
      else => _ = tracker.observe(on_day(number, [record]), policy)
    }

    all.push(tracker)
  }

  all
}

pub fn anchors_of(tracker: Tracker) -> Text {
  anchor_file.render(".", tracker) else panic("a key is always trusted")
}
