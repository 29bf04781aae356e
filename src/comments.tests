import ./samples { revoked }
import ./tracker_generator { Step, Steps, anchors_of, confusable_ids, trackers_after }

// As earlier releases wrote it.
fn without_digests(tracker: Tracker) -> Text {
  anchors_of(tracker).lines().filter(line => not line.contains("sha256")).join("\n")
}

test "a revocation isn't taken for that of another key with the same tag" {
  twins = trackers_after([Step { act: :adopt, which: 0 }, Step { act: :adopt, which: 1 }])
  var first = copy twins[2], second = copy twins[2]
  _ = first.revoke([Dnskey { ..revoked(0), id: confusable_ids[0] }])
  _ = second.revoke([Dnskey { ..revoked(0), id: confusable_ids[1] }])
  expect lost_revocations(anchors_of(first), second) == [1034]
}

test "a file with no digests fits the state that it was made from, and none that revokes nothing" (
  steps: Steps,
) {
  trackers = trackers_after(steps)
  for tracker in trackers {
    text = without_digests(tracker)
    expect lost_revocations(text, tracker).is_empty()
    expect lost_revocations(text, trackers[0]).is_empty() == not text.contains(": re")
  }
}

test "a file with no digests fits its state, even if one key has the tag that another used to" {
  steps = [Step { act: :revoke_with_odd, which: 2 }, Step { act: :revoke_with_odd, which: 0 }]
  tracker = trackers_after(steps)[2]
  expect lost_revocations(without_digests(tracker), tracker).is_empty()
}

test "a file with no digests fits a later state, in which a revoked key's flags have changed" {
  steps = [Step { act: :revoke, which: 0 }, Step { act: :see_with_odd_flags, which: 0 }]
  trackers = trackers_after(steps)
  expect lost_revocations(without_digests(trackers[1]), trackers[2]).is_empty()
}
