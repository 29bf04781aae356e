// Noticing a new observation, and noticing that its folder has been replaced.
import file_details
import io
import sim
import server/scenarios { read_file, wait }
import ../main { on_machine }
import ./machine {
  anchors, date, drop_observation, hourly, key_set, new_key, observe_hourly, old_key,
  old_key_revoked, start, stop,
}

type Replacement = remade | moved_away | renamed_over | parent_moved | link_repointed

// `in` is a link to `spool/keys`. Afterward it leads to another folder.
fn replace_inbox(replacement: Replacement) {
  match replacement {
    :remade => io.remove("spool/keys")
    :moved_away => io.rename("spool/keys", "spool/old")
    :renamed_over => {
      io.make_folders("spool/new")
      io.rename("spool/new", "spool/keys")
    }
    :parent_moved => io.rename("spool", "old")
    :link_repointed => {
      io.make_folders("other")
      io.remove("in")
      file_details.make_symlink("other", "in")
    }
  }

  io.make_folders("spool/keys")
}

test "an observation that arrives at any point of a round is taken" with scenarios {
  on_machine(() => {
    observe_hourly(3, [old_key])
    operation = each(1..=80)
    (_, dropped) = sim.pause_at_file_operation(
      operation,
      1m,
      () => {
        process = start(hourly)
        wait(5s)  // This ends before the recheck, which would make up for a missed event.
        stop(process)
      },
      _ => drop_observation([old_key]),
    )

    // The last choice is past the end, so no operation is left out.
    if operation == 80 { expect dropped is none }
    if dropped is some(path) { expect read_file(path) is none and anchors() == [old_key] }
  })
}

test "it stops if the empty folder is removed and made again" with scenarios {
  on_machine(() => {
    process = start(hourly)
    observe_hourly(4, [old_key, new_key])
    io.remove("in/README")
    wait(1s)
    io.remove("in")
    io.make_folders("in")
    _ = drop_observation([old_key_revoked, new_key])
    expect process.wait_for_exit(1m) == 1
    _ = start(hourly)
    expect anchors() == [new_key]
  })
}

test "however the folder is replaced, it soon stops, and a restart misses nothing" with scenarios {
  on_machine(() => {
    observe_hourly(4, [old_key, new_key])
    io.remove("in/README")
    io.make_folders("spool")
    io.rename("in", "spool/keys")
    file_details.make_symlink("spool/keys", "in")
    process = start(hourly)
    wait(each(0s, 9s, 1h))
    expect process.exit_code() is none

    replace_inbox(each(Replacement.all))
    io.save("in/last.keys", key_set(date(), [old_key_revoked, new_key]))
    expect process.wait_for_exit(11s) == 1
    _ = start(hourly)
    expect anchors() == [new_key]
  })
}
