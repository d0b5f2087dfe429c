// What a deal leaves if its disk fails, the power goes or it gets a signal.
import tasks
import server/scenarios {
  power_loss, read_file, run_command, set_disk_fault, start_command, write_file,
}
import ../main { clean_samples, with_tool }
import ./helpers/deals { deal_args, expect_whole_folder, held_back_line }
import ./helpers/machine { expect_refusal, files_below, has_folder }

// A small deal has fewer syncs than this, as the test that uses it checks.
const syncs = 30

fn expect_originals() {
  expect files_below("in/") == clean_samples + ["in/b/2.jpg"]
  for path in clean_samples { expect read_file(path) == "picture {path}" }
}

test "whatever fails, a reviewer's folder is whole and has its key, or isn't there" with scenarios {
  with_tool(() => {
    run = simulate(() => run_command(deal_args(repeats: 1)))
    power_loss()
    for reviewer in ["ann", "bob"] {
      if run.exit_code == 0 or has_folder("out/{reviewer}") { expect_whole_folder(reviewer) }
    }

    expect_originals()
  })
}

test "a deal whose key can't be saved leaves nothing" with scenarios {
  with_tool(() => {
    expect_refusal(
      deal_args(key: "missing/key.csv", repeats: 1),
      "no such file",
      stdout: held_back_line,
    )
  })
}

// A slow sync stands in for the time that it takes to remove a large deal.
test "an interrupted deal leaves nothing, even if its copies are slow to remove" with scenarios {
  with_tool(() => {
    set_disk_fault(:slow(each(10s, 2m)))
    deal = start_command(deal_args(repeats: 1))
    while not has_folder("out/.unfinished/ann") { _ = tasks.sleep(1s) }
    deal.signal(:int)
    expect deal.wait_for_exit(24h) == 130
    expect not has_folder("out") and read_file("key.csv") is none
  })
}

test "a signal at any point on a slow disk leaves the whole deal or nothing" with scenarios {
  with_tool(() => {
    (delay, sync) = (each(10s, 2m), each(0..=syncs))
    set_disk_fault(:slow(delay))
    deal = start_command(deal_args(repeats: 1))
    _ = tasks.sleep(delay * sync + 1s)
    if sync == syncs { expect deal.exit_code() == 0 }
    deal.signal(:term)
    expect deal.wait_for_exit(24h) is some(0 | 143)
    if read_file("key.csv") is none {
      expect not has_folder("out")
    } else {
      for reviewer in ["ann", "bob"] { expect_whole_folder(reviewer) }
      expect not has_folder("out/.unfinished")
    }
  })
}

test "what a killed deal left is recognized" with scenarios {
  with_tool(() => {
    write_file("out/.unfinished/ann/BBBBBBBB.jpg", "")
    expect_refusal(deal_args(repeats: 1), "hasn't finished")
  })
}
