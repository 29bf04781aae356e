// A state that was lost, or that's from another time than the anchor file.
import io
import server/scenarios { read_file, write_file }
import ../main { on_machine }
import ./machine {
  adopt_keys, anchor_text, anchors, apply_day, daily, every_mode, expect_adoption, expect_refusal,
  key_a, key_a_revoked, key_b, key_d, observe_day, remove_first_line, start, start_on_day_3,
  state_text, stop,
}

const too_old =
  "the state is older than the anchor file: state/state.json lacks the revocation of key 5152"

test "if the state is lost, it won't start until the operator chooses to start afresh"
    with scenarios {
  on_machine(() => {
    first = start_on_day_3()
    observe_day(4, [key_a, key_b])
    observe_day(5, [key_a_revoked, key_b])
    stop(first)
    written = anchor_text()
    io.remove_tree("state")
    for number in 6..=8 { observe_day(number, [key_a, key_b]) }

    for _ in 0..2 {
      refused = start(daily)
      expect refused.exit_code() == 1
      for words in ["is missing", "; Written by holddown", "afresh", "forgets every revocation"] {
        expect refused.stderr().contains(words)
      }

      expect read_file("state/state.json") is none
      expect io.list_names("in") == ["README", "day6.keys", "day7.keys", "day8.keys"]
      expect read_file("anchors") == written and anchors() == [key_b]
    }

    remove_first_line()
    log = start(daily).stderr()
    expect log.contains("warn: there's no saved state") and log.contains("--adopt")
    expect anchors() == [key_a, key_b]
  })
}

test "a state from before a revocation is refused, until the operator starts afresh"
    with scenarios {
  on_machine(() => {
    adopt_keys([key_a, key_b])
    backup = state_text()
    apply_day(0, [key_a_revoked, key_b])
    write_file("state/state.json", backup)
    observe_day(1, [key_b])
    for mode in every_mode { expect_refusal(mode, too_old) }

    io.remove_tree("state")
    remove_first_line()
    expect_adoption(["key 9264: adopted"])
  })
}

test "so is one in which the revoked key is waiting or unknown" with scenarios {
  on_machine(() => {
    adopt_keys([key_b])
    apply_day(0, each([key_a, key_b], [key_b]))
    backup = state_text()
    apply_day(1, [key_a_revoked, key_b])
    if each(false, true) { apply_day(3, [key_b]) }  // It's then shown as removed.
    write_file("state/state.json", backup)
    for mode in every_mode { expect_refusal(mode, too_old) }
  })
}

test "a state that's ahead isn't refused, even if a revoked key's tag has changed" with scenarios {
  on_machine(() => {
    adopt_keys([key_a, key_b, key_d])
    apply_day(0, [key_a_revoked, key_b, key_d])
    behind = anchor_text()
    apply_day(1, [key_a.replace("257", "259"), key_b, key_d])
    write_file("anchors", behind)
    expect start(daily).exit_code() is none and anchors() == [key_b, key_d]
  })
}
