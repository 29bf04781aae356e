// A state that was lost, or that's from another time than the anchor file.
import io
import server/scenarios { read_file, write_file }
import ../main { on_machine }
import ./machine {
  add_line, adopt_keys, anchor_text, anchors, apply_day, daily, every_mode, expect_adoption,
  expect_refusal, has_comment, key_a, key_a_revoked, key_b, key_c, key_c_revoked, key_d,
  observe_day, record, remove_first_line, start, start_on_day_3, state_text, stop,
}

const too_old =
  "the state is older than the anchor file: state/state.json lacks the revocation of key 5152"

test "if the state is lost, it won't start until the operator chooses to start afresh"
    with scenarios {
  on_machine(() => {
    first = start_on_day_3()
    observe_day(4, [key_a, key_b])
    observe_day(5, [key_a_revoked, key_b])
    stop(first)
    written = anchor_text()
    io.remove_tree("state")
    for number in 6..=8 { observe_day(number, [key_a, key_b]) }

    for _ in 0..2 {
      refused = start(daily)
      expect refused.exit_code() == 1
      for words in ["is missing", "; Written by holddown", "afresh", "forgets every revocation"] {
        expect refused.stderr().contains(words)
      }

      expect read_file("state/state.json") is none
      expect io.list_names("in") == ["README", "day6.keys", "day7.keys", "day8.keys"]
      expect read_file("anchors") == written and anchors() == [key_b]
    }

    remove_first_line()
    log = start(daily).stderr()
    expect log.contains("warn: there's no saved state") and log.contains("--adopt")
    expect anchors() == [key_a, key_b]
  })
}

test "a state from before a revocation is refused, until the operator starts afresh"
    with scenarios {
  on_machine(() => {
    adopt_keys([key_a, key_b])
    backup = state_text()
    apply_day(0, [key_a_revoked, key_b])
    write_file("state/state.json", backup)
    observe_day(1, [key_b])
    for mode in every_mode { expect_refusal(mode, too_old) }

    io.remove_tree("state")
    remove_first_line()
    expect_adoption(["key 9264: adopted"])
  })
}

test "so is one in which the revoked key is waiting or unknown" with scenarios {
  on_machine(() => {
    adopt_keys([key_b])
    apply_day(0, each([key_a, key_b], [key_b]))
    backup = state_text()
    apply_day(1, [key_a_revoked, key_b])
    if each(false, true) { apply_day(3, [key_b]) }  // It's then shown as removed.
    write_file("state/state.json", backup)
    for mode in every_mode { expect_refusal(mode, too_old) }
  })
}

test "starting afresh keeps a revocation whose record is put back with the bit" with scenarios {
  on_machine(() => {
    adopt_keys([key_a, key_b, key_c])
    backup = state_text()
    apply_day(0, [key_a_revoked, key_b, key_c_revoked])
    write_file("state/state.json", backup)
    expect_refusal("", "lacks the revocation of key 5152, key 13376")

    io.remove("state/state.json")
    remove_first_line()
    add_line("\n{record(key_a_revoked)}")
    expect_adoption(["key 9264: adopted", "key 5152: revoked"])
    for number in 1..=3 { apply_day(number, [key_a, key_b, key_c]) }
    expect anchors() == [key_b, key_c] and has_comment("key 5152: revoked")
  })
}

test "a digest follows each comment whose tag could mislead a later start" with scenarios {
  on_machine(() => {
    adopt_keys([key_a, key_b, key_d])
    apply_day(0, [key_a_revoked, key_b.replace("257", "259"), key_d])
    expect anchor_text() == """
      ; Written by holddown. Edits will be lost.
      ; key 5152: revoked
      ;   sha256 44e928c9cda5e086d629ee27b2e78922267a08a33917f9c80de2a8192635e27a
      ; key 9266: valid (adopted)
      ;   sha256 944e80a1fb621dafaf9157206936672ce44844be646ba4a72da2b90a33f4c222
      ; key 5152: valid (adopted)
      . IN DNSKEY 259 3 15 AgICAgICAgICAgICAgICAgICAgICAgICAgICAgICAgI= ; key 9266
      . IN DNSKEY 257 3 15 AgEAAQEBAQEBAQEBAQEBAQEBAQEBAQEBAQEBAQEBAQE= ; key 5152

      """
  })
}

test "a state that's ahead isn't refused, even if a revoked key's tag has changed" with scenarios {
  on_machine(() => {
    adopt_keys([key_a, key_b, key_d])
    apply_day(0, [key_a_revoked, key_b, key_d])
    behind = anchor_text()
    apply_day(1, [key_a.replace("257", "259"), key_b, key_d])
    write_file("anchors", behind)
    expect start(daily).exit_code() is none and anchors() == [key_b, key_d]
  })
}
