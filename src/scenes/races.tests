// Deals during which a sample or a link is changed, or another deal runs.
import codec
import sha256
import server/scenarios { main_host, read_file, run_command, write_file }
import ../main { with_tool }
import ./helpers/deals { deal_args, expect_whole_folder, picture_at, saved_key }
import ./helpers/machine { files_below, has_folder, make_link, run_paused }
import ./helpers/studies { scope_tiff, write_scope_tablets, write_tablets, write_week_one }

// Points `link` where `turned` does, and returns whether the deal had yet to begin Bob's folder.
fn turn_link() -> Bool {
  main_host().edit_disk(disk => {
    with Fs, Disk, FileInfo, FileControl = edit disk {
      expect Fs.rename(:path("turned"), :path("link")) is :done
    }
  })

  not has_folder("now/out/.unfinished/bob") and not has_folder("now/out/bob")
}

test "a sample that gains a label during the deal is never handed out" with scenarios {
  with_tool(() => {
    (run, _) =
      run_paused(deal_args(repeats: 1), () => write_file("in/a/1.jpg", "picture of placebo"))

    if run.exit_code == 0 {
      for reviewer in ["ann", "bob"] { expect_whole_folder(reviewer) }
    } else {
      expect run.stderr.contains("changed") and not has_folder("out")
    }
  })
}

test "if a sample is swapped during the deal, its copies all match the key" with scenarios {
  with_tool(() => {
    (run, _) = run_paused(
      deal_args(reviews: 2, repeats: 1),
      () => write_file("in/a/1.jpg", "picture in/a/9.jpg"),  // It's the same size, with no label.
    )

    if run.exit_code == 0 {
      for row in saved_key() {
        picture = picture_at("out/{row.reviewer}/{row.code}.jpg")
        expect codec.hex(sha256.sha256(picture)) == row.sha256
      }
    } else {
      expect run.stderr.contains("changed") and not has_folder("out")
      expect read_file("key.csv") is none
    }
  })
}

test "a sample whose notes change during a stripped deal stops it" with scenarios {
  with_tool(() => {
    write_scope_tablets()
    changed = scope_tiff("abcd", description: "Scope 3")
    (run, change) = run_paused(deal_args("tablets", options: "--strip"), () => {
      write_file("tablets/active/1.tif", changed)
      has_folder("out") and files_below("out/").is_empty()  // It's surveyed, and not yet copied.
    })

    if change == true or run.exit_code != 0 {
      expect run.stderr.contains("changed") and not has_folder("out")
      expect read_file("key.csv") is none
    }
  })
}

test "a link that's turned toward an earlier deal can't get that deal changed" with scenarios {
  with_tool(() => {
    write_file("earlier/out/ann/BBBBBBBB.jpg", "picture")
    write_file("now/notes", "")
    make_link("now", "link")
    make_link("earlier", "turned")
    (run, was_early) = run_paused(deal_args(out: "link/out", repeats: 1), () => turn_link())
    if was_early == true { expect run.exit_code == 1 }
    expect files_below("earlier/") == ["earlier/out/ann/BBBBBBBB.jpg"]
    if run.exit_code == 0 {
      for row in saved_key() {
        expect picture_at("now/out/{row.reviewer}/{row.code}.jpg") == "picture in/{row.sample}"
      }
    } else {
      expect files_below("now/") == ["now/notes"] and read_file("key.csv") is none
    }
  })
}

test "of two deals at once that share a folder or a key, just one succeeds" with scenarios {
  with_tool(() => {
    rival_out = each("out", "other")
    rival = deal_args(out: rival_out, repeats: 1)
    (first, meanwhile) = run_paused(deal_args(repeats: 1), () => run_command(rival))
    second = meanwhile else return
    expect [first.exit_code, second.exit_code].sorted() == [0, 1]
    winner = if first.exit_code == 0 { "out" } else { rival_out }
    expect has_folder("out") != has_folder("other")
    for row in saved_key() {
      expect picture_at("{winner}/{row.reviewer}/{row.code}.jpg") == "picture in/{row.sample}"
    }
  })
}

test "of two deals at once, neither leaves anything in the other's reviewers' folders"
    with scenarios {
  with_tool(() => {
    write_tablets(".jpg")
    place = "out/{each("ann", ".unfinished/ann")}/new"
    rival = each(
      deal_args("tablets", out: "other", key: place),
      deal_args("tablets", out: place, key: "other.csv"),
    )
    deal = deal_args(repeats: 1)
    (paused, meanwhile) = each((deal, rival), (rival, deal))
    (_, second) = run_paused(paused, () => run_command(meanwhile))
    if second is not none { expect_whole_folder("ann") }
    expect not has_folder("other") and read_file("other.csv") is none and not has_folder(place)
  })
}

test "of two deals at once, neither takes the other's copies for samples" with scenarios {
  with_tool(() => {
    write_week_one()
    inner = deal_args(out: "study/round1", repeats: 1)
    outer = deal_args("study", out: "round2", key: "key2.csv", reviews: 2)
    (paused, meanwhile) = each((inner, outer), (outer, inner))
    _ = run_paused(paused, () => run_command(meanwhile))
    if read_file("key2.csv") is some(rows) { expect not rows.contains("round1/") }
  })
}
