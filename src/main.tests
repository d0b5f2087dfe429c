// These tests run the real main on a simulated machine.
import codec
import sha256
import tasks
import server/scenarios {
  CommandResult, main_host, power_loss, read_file, run_command, set_disk_fault, start_command,
  write_file,
}
import ./scenes/helpers/deals { deal_args, expect_whole_set, held_back_line, picture_at, saved_key }
import ./scenes/helpers/machine { expect_refusal, files_below, has_folder, make_link, run_paused }
import ./scenes/helpers/studies { scope_tiff, write_scope_tablets, write_tablets, write_week_one }

pub const clean_samples: List<Text> = ["in/a/1.jpg", "in/a/2.jpg", "in/b/1.JPG"]

pub fn with_tool(scene: fn()) {
  scenarios.run(main, autostart: false, () => {
    for path in clean_samples { write_file(path, "picture {path}") }
    write_file("in/b/2.jpg", "picture of PLACEBO")
    write_file("labels", "placebo\n")
    scene()
  })
}

fn expect_originals() {
  expect files_below("in/") == clean_samples + ["in/b/2.jpg"]
  for path in clean_samples { expect read_file(path) == "picture {path}" }
}

test "whatever fails, a reviewer's folder is whole and has its key, or isn't there" with scenarios {
  with_tool(() => {
    run = simulate(() => run_command(deal_args(repeats: 1)))
    power_loss()
    for reviewer in ["ann", "bob"] {
      if run.exit_code == 0 or has_folder("out/{reviewer}") { expect_whole_set(reviewer) }
    }

    expect_originals()
  })
}

test "a deal whose key can't be saved leaves nothing" with scenarios {
  with_tool(() => {
    expect_refusal(
      deal_args(key: "missing/key.csv", repeats: 1),
      "no such file",
      stdout: held_back_line,
    )
  })
}

// A slow sync stands in for the time that it takes to remove a large deal.
test "an interrupted deal leaves nothing, even if its copies are slow to remove" with scenarios {
  with_tool(() => {
    set_disk_fault(:slow(each(10s, 2m)))
    deal = start_command(deal_args(repeats: 1))
    while not has_folder("out/.unfinished/ann") { _ = tasks.sleep(1s) }
    deal.signal(:int)
    expect deal.wait_for_exit(24h) == 130
    expect not has_folder("out") and read_file("key.csv") is none
  })
}

// A small deal has fewer syncs than this, as the test checks.
const syncs = 30

test "a signal at any point on a slow disk leaves the whole deal or nothing" with scenarios {
  with_tool(() => {
    (delay, sync) = (each(10s, 2m), each(0..=syncs))
    set_disk_fault(:slow(delay))
    deal = start_command(deal_args(repeats: 1))
    _ = tasks.sleep(delay * sync + 1s)
    if sync == syncs { expect deal.exit_code() == 0 }
    deal.signal(:term)
    expect deal.wait_for_exit(24h) is some(0 | 143)
    if read_file("key.csv") is none {
      expect not has_folder("out")
    } else {
      for reviewer in ["ann", "bob"] { expect_whole_set(reviewer) }
      expect not has_folder("out/.unfinished")
    }
  })
}

test "what a killed deal left is recognized" with scenarios {
  with_tool(() => {
    write_file("out/.unfinished/ann/BBBBBBBB.jpg", "")
    expect_refusal(deal_args(repeats: 1), "hasn't finished")
  })
}

test "a sample that gains a label during the deal is never handed out" with scenarios {
  with_tool(() => {
    (run, _) =
      run_paused(deal_args(repeats: 1), () => write_file("in/a/1.jpg", "picture of placebo"))

    if run.exit_code == 0 {
      for reviewer in ["ann", "bob"] { expect_whole_set(reviewer) }
    } else {
      expect run.stderr.contains("changed") and not has_folder("out")
    }
  })
}

test "if a sample is swapped during the deal, its copies all match the key" with scenarios {
  with_tool(() => {
    (run, _) = run_paused(
      deal_args(reviews: 2, repeats: 1),
      () => write_file("in/a/1.jpg", "picture in/a/9.jpg"),  // It's the same size, with no label.
    )

    if run.exit_code == 0 {
      for row in saved_key() {
        picture = picture_at("out/{row.reviewer}/{row.code}.jpg")
        expect codec.hex(sha256.sha256(picture)) == row.sha256
      }
    } else {
      expect run.stderr.contains("changed") and not has_folder("out")
      expect read_file("key.csv") is none
    }
  })
}

// Points `link` where `turned` does, and returns whether the deal had yet to begin Bob's set.
fn turn_link() -> Bool {
  main_host().edit_disk(disk => {
    with Fs, Disk, FileInfo, FileControl = edit disk {
      expect Fs.rename(:path("turned"), :path("link")) is :done
    }
  })

  not has_folder("now/out/.unfinished/bob") and not has_folder("now/out/bob")
}

test "a link that's turned toward an earlier deal can't get that deal changed" with scenarios {
  with_tool(() => {
    write_file("earlier/out/ann/BBBBBBBB.jpg", "picture")
    write_file("now/notes", "")
    make_link("now", "link")
    make_link("earlier", "turned")
    (run, was_early) = run_paused(deal_args(out: "link/out", repeats: 1), () => turn_link())
    if was_early == true { expect run.exit_code == 1 }
    expect files_below("earlier/") == ["earlier/out/ann/BBBBBBBB.jpg"]
    if run.exit_code == 0 {
      for row in saved_key() {
        expect picture_at("now/out/{row.reviewer}/{row.code}.jpg") == "picture in/{row.sample}"
      }
    } else {
      expect files_below("now/") == ["now/notes"] and read_file("key.csv") is none
    }
  })
}

test "of two deals at once that share a folder or a key, just one succeeds" with scenarios {
  with_tool(() => {
    rival_out = each("out", "other")
    rival = deal_args(out: rival_out, repeats: 1)
    (first, meanwhile) = run_paused(deal_args(repeats: 1), () => run_command(rival))
    second = meanwhile else return
    expect [first.exit_code, second.exit_code].sorted() == [0, 1]
    winner = if first.exit_code == 0 { "out" } else { rival_out }
    expect has_folder("out") != has_folder("other")
    for row in saved_key() {
      expect picture_at("{winner}/{row.reviewer}/{row.code}.jpg") == "picture in/{row.sample}"
    }
  })
}

test "of two deals at once, neither leaves anything in the other's reviewers' folders"
    with scenarios {
  with_tool(() => {
    write_tablets(".jpg")
    place = "out/{each("ann", ".unfinished/ann")}/new"
    rival = each(
      deal_args("tablets", out: "other", key: place),
      deal_args("tablets", out: place, key: "other.csv"),
    )
    deal = deal_args(repeats: 1)
    (paused, meanwhile) = each((deal, rival), (rival, deal))
    (_, second) = run_paused(paused, () => run_command(meanwhile))
    if second is not none { expect_whole_set("ann") }
    expect not has_folder("other") and read_file("other.csv") is none and not has_folder(place)
  })
}

test "grades that were given by looking at the copies come back to their samples" with scenarios {
  with_tool(() => {
    expect run_command(deal_args(reviewers: "ann,bob,cy", reviews: 2, repeats: 1)).exit_code == 0
    for reviewer in ["ann", "bob", "cy"] {
      var sheet = "code,grade\n"
      for line in (read_file("out/{reviewer}/grades.csv") else "").lines()[1..] {
        code = line.trim_suffix(",")
        sheet.add("{code},{reviewer} saw {picture_at("out/{reviewer}/{code}.jpg")}\n")
      }

      write_file("{reviewer}.csv", sheet)
    }

    run = run_command("unblind key.csv cy.csv ann.csv bob.csv")
    expect run.exit_code == 0 and run.stdout.lines().size == 10
    expect run.stderr.count("3 of 3 graded, and 1 of 1 repeats agree") == 3
    for line in run.stdout.lines()[1..] {
      [sample, reviewer, _, _, grade] = line.split(',').list()[..] else panic("bad row: {line}")
      expect grade == "{reviewer} saw picture in/{sample}"
    }
  })
}

const small_key = "code,reviewer,sample,repeat_of,sha256\nB,ann,b/1,,\nC,ann,a/1,,\nD,ann,b/1,B,\n"

test "missing grades are reported, and a formula is defused" with scenarios {
  with_tool(() => {
    write_file("key.csv", small_key)
    write_file("sheet", "code,grade\nD,=1+1\nB,-1\n")
    expect run_command("unblind key.csv sheet") == CommandResult {
      exit_code: 3,
      stdout: """
        sample,reviewer,code,repeat_of,grade
        a/1,ann,C,,
        "b/1","ann","B","","-1"
        "b/1","ann","D","B","'=1+1"

        """,
      stderr: "ann: 2 of 3 graded, and 0 of 1 repeats agree\nblind: some copies have no grade\n",
    }
  })
}

test "nothing is printed for a sheet or a key that doesn't fit" with scenarios {
  with_tool(() => {
    write_file("key.csv", small_key)
    write_file("sheet", "code,grade\nB,1\nX,2\n")
    expect run_command("unblind key.csv sheet")
      == CommandResult { exit_code: 1, stderr: "blind: the code X isn't in this key\n" }
    write_file("first", "code,grade\nB,1\n")
    write_file("second", "code,grade\nB,2\n")
    expect run_command("unblind key.csv {"first ".repeat(20)}second")
      == CommandResult { exit_code: 1, stderr: "blind: the code B has two different grades\n" }
    write_file("damaged.csv", "{small_key}B,bob,a/1,,\n")
    expect_refusal("unblind damaged.csv first", "it has the code B twice")
    expect_refusal("unblind sheet key.csv", "isn't a key")
    expect_refusal("unblind key.csv key.csv", "no column named grade")
    expect_refusal("unblind key.csv", "SHEETS", exit_code: 2)
  })
}

test "a sample whose notes change during a stripped deal stops it" with scenarios {
  with_tool(() => {
    write_scope_tablets()
    changed = scope_tiff("abcd", description: "Scope 3")
    (run, change) = run_paused(deal_args("tablets", options: "--strip"), () => {
      write_file("tablets/active/1.tif", changed)
      has_folder("out") and files_below("out/").is_empty()  // It's surveyed, and not yet copied.
    })

    if change == true or run.exit_code != 0 {
      expect run.stderr.contains("changed") and not has_folder("out")
      expect read_file("key.csv") is none
    }
  })
}

test "of two deals at once, neither takes the other's copies for samples" with scenarios {
  with_tool(() => {
    write_week_one()
    inner = deal_args(out: "study/round1", repeats: 1)
    outer = deal_args("study", out: "round2", key: "key2.csv", reviews: 2)
    (paused, meanwhile) = each((inner, outer), (outer, inner))
    _ = run_paused(paused, () => run_command(meanwhile))
    if read_file("key2.csv") is some(rows) { expect not rows.contains("round1/") }
  })
}
