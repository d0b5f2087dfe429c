// Where --out, --key and the labeled tree may be.
import system
import server/scenarios { CommandResult, run_command, write_file }
import ../main { with_tool }
import ./helpers/deals { deal_args, expect_whole_folder, held_back_line, two_each }
import ./helpers/machine { expect_refusal, make_link, set_mode }
import ./helpers/studies { write_tablets, write_week_one }

fn expect_kept_out(arguments: Str, folder: Str) {
  expect_refusal(arguments, "/{folder}, which is a reviewer's folder")
}

// Returns a deal that puts either its key or its folders in this folder.
fn each_deal_into(folder: Str) -> Text {
  each(deal_args(key: "{folder}/new"), deal_args(out: "{folder}/new"))
}

test "a deal replaces nothing, and keeps its key and its folders apart" with scenarios {
  with_tool(() => {
    expect_refusal(deal_args(key: "out/key.csv"), "inside --out")
    expect_refusal(deal_args(key: "in/key.csv"), "inside the labeled tree")
    expect_refusal(deal_args(out: "in/a/out"), "inside the labeled tree")
    expect run_command(deal_args(reviewers: "ann,bob,cy", reviews: 2, repeats: 1)).exit_code == 0
    expect_refusal(deal_args(key: "other.csv"), "exists")
    expect_refusal(deal_args(out: "other"), "exists")
  })
}

test "a link into a folder that the deal will make can't put the key there" with scenarios {
  with_tool(() => {
    (target, key_path) = each(
      ("out", "later/key.csv"),
      ("out", "later/.unfinished/ann/key.csv"),
      ("out/.unfinished/ann", "later/key.csv"),
    )
    make_link(system.any_path(target), "later")
    expect_refusal(deal_args(key: key_path), "inside --out", stdout: held_back_line)
  })
}

test "a link can't put the key or the copies in the labeled tree, or in each other" with scenarios {
  with_tool(() => {
    make_link("in/a", "inner")
    make_link(".", "here")
    expect_refusal(deal_args(key: "inner/key.csv"), "inside the labeled tree")
    expect_refusal(deal_args(out: "inner/out"), "inside the labeled tree")
    expect_refusal(deal_args(key: "here/out/key.csv"), "inside --out")
    expect_refusal(deal_args("inner", key: "in/a/key.csv"), "inside the labeled tree")
  })
}

test "--out and --key aren't new if they're links, even to nothing" with scenarios {
  with_tool(() => {
    make_link("elsewhere", each("out", "key.csv"))
    expect_refusal(deal_args(), "exists")
  })
}

test "--out and --key may be reached through a link" with scenarios {
  with_tool(() => {
    make_link(".", "here")
    linked = deal_args(
      out: "here/out",
      key: "here/key.csv",
      reviewers: "ann,bob,cy",
      reviews: 2,
      repeats: 1,
    )
    expect run_command(linked).exit_code == 0
    for reviewer in ["ann", "bob", "cy"] { expect_whole_folder(reviewer) }
  })
}

test "a key or a deal can be in the top of an earlier deal, but not below it" with scenarios {
  with_tool(() => {
    write_tablets(".jpg")
    write_file("round1/ann/KMSLZTSN.jpg", "old")
    write_file("round1/ann/grades.csv", "code,grade\nKMSLZTSN,\n")
    write_file("round1/ann/more/notes.txt", "mine\n")
    write_file("round1/grades.csv", "code,grade\nKMSLZTSN,2\n")
    expect_kept_out(deal_args("tablets", out: "round2", key: "round1/ann/key2.csv"), "round1/ann")
    expect_kept_out(
      deal_args("tablets", out: "round1/ann/more/round2", key: "key2.csv"),
      "round1/ann",
    )
    expect run_command(deal_args("tablets", out: "round2", key: "round1/key2.csv"))
      == CommandResult {
        stdout: "2 samples dealt, 0 held back, 0 skipped\nann: 1 copy\nbob: 1 copy\n",
      }

    expect_kept_out(deal_args("tablets", out: "round3", key: "round2/bob/key3.csv"), "round2/bob")
    expect run_command(deal_args("tablets", out: "round2/round3", key: "key3.csv")).exit_code == 0
  })
}

test "however a place in a dealt folder is named, nothing is put there" with scenarios {
  with_tool(() => {
    write_tablets(each(".jpg", ".txt", ""))
    expect run_command(deal_args("tablets", out: "round1", key: "key1.csv")).exit_code == 0
    write_file("round1/ann/more/deeper/notes", "")
    make_link("round1", "top")
    make_link("round1/ann/more/deeper", "inner")
    folder = each(
      "round1/ann",
      "round1/ann/more/deeper",
      "round1/ann/missing/deeper",
      "./round1/bob/../ann/.",
      "/here/top/ann",
      "inner",
      "inner/..",
    )
    expect_kept_out(each_deal_into(folder), "round1/ann")
  })
}

test "a folder is a reviewer's just if it directly holds a sheet and a copy" with scenarios {
  with_tool(() => {
    (sheet, is_sheet) = each(
      ("grades.csv", true),
      ("notes.csv", false),
      ("more/grades.csv", false),
      ("grades.csv/notes", false),
    )
    (name, is_copy) = each(
      ("BCDFGHJK", true),
      ("LMNPQRST.jpg", true),
      ("VWXZVWXZ.nef", true),
      ("BCDFGHJ.jpg", false),
      ("BCDFGHJKL.jpg", false),
      ("BCDFGHJA.jpg", false),
      ("bcdfghjk.jpg", false),
      ("BCDFGHJK/1.jpg", false),
    )
    for path in [sheet, name] { write_file("place/{path}", "") }
    deal = each(each_deal_into("place"), deal_args("place", reviews: 2))
    if is_sheet and is_copy {
      expect_kept_out(deal, "place")
    } else {
      expect run_command(deal).exit_code == 0
    }
  })
}

test "a folder that can't be listed doesn't stop a deal, or hide one above it" with scenarios {
  with_tool(() => {
    for path in ["grades.csv", "open/notes"] { write_file("place/closed/{path}", "") }
    set_mode("place/closed", 0o300)
    deal = each_deal_into("place/closed/open")
    if each(false, true) {
      for name in ["grades.csv", "KMSLZTSN.jpg"] { write_file("place/{name}", "") }
      expect_kept_out(deal, "place")
    } else {
      expect run_command(deal).exit_code == 0
    }
  })
}

test "a tree that holds a reviewer's folder is refused, unless that's hidden" with scenarios {
  with_tool(() => {
    write_week_one()
    write_file("study/.DS_Store", "x")
    write_file("study/round1/ann/KMSLZTSN.jpg", "one")
    write_file("study/round1/ann/grades.csv", "code,grade\nKMSLZTSN,\n")
    write_file("study/week1/F1/grades.csv", "batch,grade\n1,A\n")
    write_file("study/week1/.old/bob/BCDFGHJK.jpg", "two")
    write_file("study/week1/.old/bob/grades.csv", "code,grade\nBCDFGHJK,\n")
    expect_kept_out(deal_args("study", reviews: 2), "study/round1/ann")
    expect run_command(deal_args("study/week1", reviews: 2, options: "--exact")) == CommandResult {
      stdout: "skipped .old: it's hidden\n3 samples dealt, 0 held back, 1 skipped\n"
        + "ann: 3 copies\nbob: 3 copies\n",
      stderr: "blind: the samples' extensions would give them away, so the copies have none\n",
    }
  })
}

test "however a tree that is or holds a dealt folder is named, it isn't dealt" with scenarios {
  with_tool(() => {
    write_tablets(each(".jpg", ""))
    write_file("study/old/notes", "")
    expect run_command(
      deal_args("tablets", out: "study/old/round1", key: "key1.csv", reviewers: "ann")
    ).exit_code == 0
    make_link("study/old/round1/ann", "inner")
    tree = each("study", "study/old/round1/", "study/old/round1/ann", "inner", "inner/..")
    option = each("", "--exact", "--strip")
    expect_kept_out(deal_args(tree, reviews: 2, options: option), "study/old/round1/ann")
  })
}

test "a folder that a deal hasn't finished isn't dealt, though it has no sheet" with scenarios {
  with_tool(() => {
    write_file("round1/.unfinished/ann/KMSLZTSN.jpg", "one")
    make_link("round1/.unfinished/ann", "inner")
    tree = each("round1/.unfinished", "round1/.unfinished/ann", "inner")
    expect_kept_out(deal_args(tree, reviews: 2), "round1/.unfinished/ann")
  })
}

test "a link to a reviewer's folder is just skipped" with scenarios {
  with_tool(() => {
    write_week_one()
    expect run_command(deal_args(reviewers: "ann,bob,cy", reviews: 2, repeats: 1)).exit_code == 0
    make_link("../out/ann", "study/ann")
    expect run_command(deal_args("study", out: "round2", key: "key2.csv", reviews: 2))
      == CommandResult {
        stdout: "skipped ann: it isn't a regular file\n2 samples dealt, 0 held back, 1 skipped\n"
          + two_each,
      }
  })
}
