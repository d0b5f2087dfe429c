// Deals with --instructions.
import server/scenarios { CommandResult, power_loss, read_file, run_command, write_file }
import ../main { with_tool }
import ./helpers/deals {
  deal_args, expect_files, expect_stripped, expect_whole_folder, unstrippable,
}
import ./helpers/machine { expect_refusal, has_folder, make_link, run_paused, set_mode }
import ./helpers/studies { scope_tiff, write_scope_tablets, write_tablets }

const scale = "chipped\ncracked\n"

// This deal holds a file back, so it would have something to print before it copies.
fn expect_unusable(path: Str, reason: Str) {
  for message in [path, reason] {
    expect_refusal(deal_args(options: "--instructions '{path}'"), message)
  }
}

test "each reviewer gets the instructions, beside just the copies and the sheet" with scenarios {
  with_tool(() => {
    write_tablets(".jpg")
    write_file("docs/scale.txt", scale)
    deal = deal_args("tablets", repeats: 1, options: "--instructions docs/scale.txt")
    expect run_command(deal) == CommandResult {
      stdout: "2 samples dealt, 0 held back, 0 skipped\nann: 2 copies\nbob: 2 copies\n"
        + "each folder also has scale.txt\n",
    }

    for reviewer in ["ann", "bob"] { expect_files(reviewer, ("scale.txt", scale)) }

    write_file("later/1.jpg", "a cracked one")
    write_file("later/2.jpg", "a whole one")
    later = deal_args(
      "later",
      out: "round2",
      key: "key2.csv",
      labels: "out/bob/scale.txt",
      reviewers: "cy",
    )
    expect run_command(later) == CommandResult {
      stdout: "held back 1.jpg: it has cracked at byte 2\n"
        + "1 sample dealt, 1 held back, 0 skipped\ncy: 1 copy\n",
    }
  })
}

test "the instructions aren't stripped or padded, and have no say in the copies" with scenarios {
  with_tool(() => {
    write_scope_tablets()
    write_file("tablets/Thumbs.db", "x")
    (name, contents) = each(
      ("How-to-grade.TXT", concat(["Grade each tablet from 1 (whole) to 4 (broken).\n"])),
      ("chart.tif", scope_tiff("wxyz", description: "A chart. ".repeat(1000))),
    )
    write_file(name, contents)
    options = "--strip --pad --instructions {name}"
    expect run_command(deal_args("tablets", reviews: 2, repeats: 1, options: options))
      == CommandResult {
        stdout: "held back Thumbs.db: {unstrippable}\n2 samples dealt, 1 held back, 0 skipped\n"
          + "ann: 3 copies\nbob: 3 copies\neach folder also has {name}\n",
      }

    expect_stripped()
    for reviewer in ["ann", "bob"] { expect_files(reviewer, (name, contents), ".tif") }
  })
}

test "an exact deal has the instructions too" with scenarios {
  with_tool(() => {
    write_tablets(".jpg")
    write_file("tablets/.DS_Store", "x")
    write_file("docs/scale.txt", scale)
    deal = deal_args("tablets", reviewers: "ann", options: "--exact --instructions docs/scale.txt")
    expect run_command(deal) == CommandResult {
      stdout: "skipped .DS_Store: it's hidden\n2 samples dealt, 0 held back, 1 skipped\n"
        + "ann: 2 copies\neach folder also has scale.txt\n",
    }

    expect_files("ann", ("scale.txt", scale))
  })
}

test "a reviewer with no copies gets the instructions, whose notes bring no warning"
    with scenarios {
  with_tool(() => {
    write_tablets(".jpg")
    write_file("chart.tif", scope_tiff("wxyz"))
    deal = deal_args("tablets", reviewers: "ann,bob,cy", options: "--instructions chart.tif")
    run = run_command(deal)
    expect run.exit_code == 0 and run.stderr == "" and run.stdout.contains(": 0 copies")
    for reviewer in ["ann", "bob", "cy"] {
      expect_files(reviewer, ("chart.tif", scope_tiff("wxyz")))
    }
  })
}

test "the instructions keep the name that they're given by, and may be empty" with scenarios {
  with_tool(() => {
    name = each("README", ".scale", "Échelle de 1 à 4.pdf", "grades.csv.txt", "KMSLZTSNS.jpg")
    contents = each("", scale)
    write_file("docs/third-draft", contents)
    make_link("third-draft", "docs/{name}")
    run = run_command(deal_args(repeats: 1, options: "--instructions 'docs/{name}'"))
    expect run.exit_code == 0 and run.stdout.ends_with("\neach folder also has {name}\n")
    for reviewer in ["ann", "bob"] { expect_whole_folder(reviewer, (name, contents)) }
  })
}

test "instructions that can't be read are refused before anything is printed" with scenarios {
  with_tool(() => {
    write_file("docs/scale.txt", scale)
    make_link("nowhere", "broken.txt")
    for path in ["missing.txt", "broken.txt"] { expect_unusable(path, "no such file") }
    for path in ["docs", "docs/", "docs/.."] { expect_unusable(path, "it isn't a regular file") }
    set_mode("docs/scale.txt", 0o200)
    expect_unusable("docs/scale.txt", "denied")
  })
}

test "the instructions can't be named like the sheet or a copy" with scenarios {
  with_tool(() => {
    for name in ["grades.csv", "Grades.CSV", "GRADES.CSV", "grades.csv ", "gradeſ.csv"] {
      write_file("docs/{name}", scale)
      expect_unusable("docs/{name}", "it has the sheet's name")
    }

    for name in ["KMSLZTSN.txt", "KMSLZTSN.jpg", "KMSLZTSN", "KMSLZTSN.tar.gz", "kmslztsn.JPG"] {
      write_file("docs/{name}", scale)
      expect_unusable("docs/{name}", "its name could be taken for a copy's")
    }
  })
}

test "instructions with a label reach no reviewer" with scenarios {
  with_tool(() => {
    write_file("scale.txt", "The Placebo often chips.")
    expect_unusable("scale.txt", "it has placebo at byte 4")
    write_file("wide.txt", "p\0l\0a\0c\0e\0b\0o\0")
    expect_unusable("wide.txt", "it has placebo at byte 0")
    expect_unusable("labels", "it has placebo at byte 0")
    write_file("PLACEBO-scale.txt", scale)
    expect_unusable("PLACEBO-scale.txt", "its name has placebo")

    // No reviewer sees the name of the folder that they came from.
    write_file("placebo-study/scale.txt", scale)
    expect run_command(
      deal_args(repeats: 1, options: "--instructions placebo-study/scale.txt")
    ).exit_code == 0
    expect_whole_folder("ann", ("scale.txt", scale))
  })
}

test "instructions with a label that's escaped by number reach no reviewer" with scenarios {
  with_tool(() => {
    write_file("scale.html", "<p>Grade each pl&#97;cebo from 1 to 5.</p>")
    expect_unusable("scale.html", "it has placebo at byte 14")
  })
}

test "a sample can't reach every reviewer as the instructions" with scenarios {
  with_tool(() => {
    write_file("in/scale.txt", scale)
    write_file("in/.notes", "b is the dummy")
    make_link("in/a", "inner")
    make_link("in/a/1.jpg", "linked.jpg")
    for path in ["in/a/1.jpg", "in/scale.txt", "in/.notes", "inner/1.jpg", "linked.jpg"] {
      expect_unusable(path, "it's inside the labeled tree")
    }

    write_file("example.jpg", "picture in/a/2.jpg")
    expect_unusable("example.jpg", "it has the same bytes as the sample a/2.jpg")
  })
}

test "an earlier deal's key or results can't be the instructions" with scenarios {
  with_tool(() => {
    earlier =
      deal_args(out: "round1", key: "key1.csv", reviewers: "ann,bob,cy", reviews: 2, repeats: 1)
    expect run_command(earlier).exit_code == 0
    write_file("results.csv", run_command("unblind key1.csv round1/ann/grades.csv").stdout)
    for path in ["key1.csv", "results.csv"] { expect_unusable(path, "it's a key") }
  })
}

// In the tree, such a file is held back for its label.
test "instructions that are a key with a label are refused as a key" with scenarios {
  with_tool(() => {
    write_file("old.csv", "code,reviewer,sample,repeat_of,sha256\nBKRTWZDL,ann,placebo/1.jpg,,\n")
    expect_unusable("old.csv", "it's a key, or has a key's columns")
  })
}

test "whatever fails, a reviewer's folder has all of the instructions, or isn't there"
    with scenarios {
  with_tool(() => {
    write_file("scale.txt", scale)
    run = simulate(() => run_command(deal_args(repeats: 1, options: "--instructions scale.txt")))
    power_loss()
    for reviewer in ["ann", "bob"] {
      if run.exit_code == 0 or has_folder("out/{reviewer}") {
        expect_whole_folder(reviewer, ("scale.txt", scale))
      }
    }

    expect read_file("scale.txt") == scale
  })
}

test "if the instructions change during the deal, all reviewers get one version, with no label"
    with scenarios {
  with_tool(() => {
    write_file("scale.txt", scale)
    changed = each("whole\nchipped\ncracked\n", "a placebo chips\n")
    (run, _) = run_paused(
      deal_args(repeats: 1, options: "--instructions scale.txt"),
      () => write_file("scale.txt", changed),
    )

    if run.exit_code == 0 {
      given = read_file("out/ann/scale.txt") else panic("Ann has no instructions")
      expect (given == scale or given == changed) and not given.contains("placebo")
      for reviewer in ["ann", "bob"] { expect_whole_folder(reviewer, ("scale.txt", given)) }
    } else {
      expect run.stderr.contains("it has placebo") and run.stdout == "" and not has_folder("out")
    }
  })
}
