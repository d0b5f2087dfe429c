// The unblind command.
import server/scenarios { CommandResult, read_file, run_command, write_file }
import ../main { with_tool }
import ./helpers/deals { deal_args, picture_at }
import ./helpers/machine { expect_refusal }

const small_key = "code,reviewer,sample,repeat_of,sha256\nB,ann,b/1,,\nC,ann,a/1,,\nD,ann,b/1,B,\n"

// A whole deal's key: Ann and Bob each have both samples, and a repeat of one.
const full_key = """
  code,reviewer,sample,repeat_of,sha256
  BKRTWZDL,ann,placebo/1.jpg,,3fc4ccfe745870e2c0d99f71f30ff0656c8dedd41cc1d7d3d376b0dbe685e2f3
  DMXSHPLC,ann,active/1.jpg,,7692c3ad3540bb803c020b3aee66cd8887123234ea0c6e7143c0add73ff431ed
  KMSLZTSN,ann,placebo/1.jpg,BKRTWZDL,3fc4ccfe745870e2c0d99f71f30ff0656c8dedd41cc1d7d3d376b0dbe685e2f3
  CVNQGJTR,bob,active/1.jpg,,7692c3ad3540bb803c020b3aee66cd8887123234ea0c6e7143c0add73ff431ed
  FHWZBLPS,bob,placebo/1.jpg,,3fc4ccfe745870e2c0d99f71f30ff0656c8dedd41cc1d7d3d376b0dbe685e2f3
  TRGDXCNM,bob,active/1.jpg,CVNQGJTR,7692c3ad3540bb803c020b3aee66cd8887123234ea0c6e7143c0add73ff431ed

  """

const anns_sheet = "code,grade\nBKRTWZDL,whole\nDMXSHPLC,chipped\nKMSLZTSN,Whole\n"

fn write_graded_deal() {
  write_file("key.csv", full_key)
  write_file("ann.csv", anns_sheet)
  write_file("bob.csv", "code,grade\nCVNQGJTR,chipped\nFHWZBLPS,whole\nTRGDXCNM,cracked\n")
}

test "grades that were given by looking at the copies come back to their samples" with scenarios {
  with_tool(() => {
    expect run_command(deal_args(reviewers: "ann,bob,cy", reviews: 2, repeats: 1)).exit_code == 0
    for reviewer in ["ann", "bob", "cy"] {
      var sheet = "code,grade\n"
      for line in (read_file("out/{reviewer}/grades.csv") else "").lines()[1..] {
        code = line.trim_suffix(",")
        sheet.add("{code},{reviewer} saw {picture_at("out/{reviewer}/{code}.jpg")}\n")
      }

      write_file("{reviewer}.csv", sheet)
    }

    run = run_command("unblind key.csv cy.csv ann.csv bob.csv")
    expect run.exit_code == 0 and run.stdout.lines().size == 10
    expect run.stderr.count("3 of 3 graded, and 1 of 1 repeats agree") == 3
    for line in run.stdout.lines()[1..] {
      [sample, reviewer, _, _, grade] = line.split(',').list()[..] else panic("bad row: {line}")
      expect grade == "{reviewer} saw picture in/{sample}"
    }
  })
}

test "the results are in the samples' order, and a repeat agrees in another case" with scenarios {
  with_tool(() => {
    write_graded_deal()
    expect run_command("unblind key.csv bob.csv ann.csv") == CommandResult {
      stdout: """
        sample,reviewer,code,repeat_of,grade
        active/1.jpg,ann,DMXSHPLC,,chipped
        active/1.jpg,bob,CVNQGJTR,,chipped
        active/1.jpg,bob,TRGDXCNM,CVNQGJTR,cracked
        placebo/1.jpg,ann,BKRTWZDL,,whole
        placebo/1.jpg,ann,KMSLZTSN,BKRTWZDL,Whole
        placebo/1.jpg,bob,FHWZBLPS,,whole

        """,
      stderr: "ann: 3 of 3 graded, and 1 of 1 repeats agree\n"
        + "bob: 3 of 3 graded, and 0 of 1 repeats agree\n",
    }
  })
}

test "a sheet that a spreadsheet has saved is read, and may be given twice" with scenarios {
  with_tool(() => {
    write_file("key.csv", full_key)
    write_file(
      "bob.csv",
      "\u{feff}Notes;Grade;CODE\r\ndull; 3 ;trgdxcnm\r\n;;\r\n;;FHWZBLPS\r\n;2;CVNQGJTR\r\n",
    )
    expect run_command("unblind key.csv bob.csv bob.csv") == CommandResult {
      exit_code: 3,
      stdout: """
        sample,reviewer,code,repeat_of,grade
        active/1.jpg,ann,DMXSHPLC,,
        active/1.jpg,bob,CVNQGJTR,,2
        active/1.jpg,bob,TRGDXCNM,CVNQGJTR,3
        placebo/1.jpg,ann,BKRTWZDL,,
        placebo/1.jpg,ann,KMSLZTSN,BKRTWZDL,
        placebo/1.jpg,bob,FHWZBLPS,,

        """,
      stderr: "ann: 0 of 3 graded, and 0 of 0 repeats agree\n"
        + "bob: 2 of 3 graded, and 0 of 1 repeats agree\nblind: some copies have no grade\n",
    }
  })
}

test "just the row that has a formula is quoted" with scenarios {
  with_tool(() => {
    write_file("key.csv", full_key.lines()[..3].join("\n") + "\n")
    write_file("ann.csv", "code,grade\nBKRTWZDL,=1+1\nDMXSHPLC,2\n")
    expect run_command("unblind key.csv ann.csv") == CommandResult {
      stdout: """
        sample,reviewer,code,repeat_of,grade
        active/1.jpg,ann,DMXSHPLC,,2
        "placebo/1.jpg","ann","BKRTWZDL","","'=1+1"

        """,
      stderr: "ann: 2 of 2 graded, and 0 of 0 repeats agree\n",
    }
  })
}

test "missing grades are reported, and a formula is defused" with scenarios {
  with_tool(() => {
    write_file("key.csv", small_key)
    write_file("sheet", "code,grade\nD,=1+1\nB,-1\n")
    expect run_command("unblind key.csv sheet") == CommandResult {
      exit_code: 3,
      stdout: """
        sample,reviewer,code,repeat_of,grade
        a/1,ann,C,,
        "b/1","ann","B","","-1"
        "b/1","ann","D","B","'=1+1"

        """,
      stderr: "ann: 2 of 3 graded, and 0 of 1 repeats agree\nblind: some copies have no grade\n",
    }
  })
}

test "nothing is printed for a sheet or a key that doesn't fit" with scenarios {
  with_tool(() => {
    write_file("key.csv", small_key)
    write_file("sheet", "code,grade\nB,1\nX,2\n")
    expect run_command("unblind key.csv sheet")
      == CommandResult { exit_code: 1, stderr: "blind: the code X isn't in this key\n" }
    write_file("first", "code,grade\nB,1\n")
    write_file("second", "code,grade\nB,2\n")
    expect run_command("unblind key.csv {"first ".repeat(20)}second")
      == CommandResult { exit_code: 1, stderr: "blind: the code B has two different grades\n" }
    write_file("damaged.csv", "{small_key}B,bob,a/1,,\n")
    expect_refusal("unblind damaged.csv first", "it has the code B twice")
    expect_refusal("unblind sheet key.csv", "isn't a key")
    expect_refusal("unblind key.csv key.csv", "no column named grade")
    expect_refusal("unblind key.csv", "SHEETS", exit_code: 2)
  })
}

test "one changed grade or unknown code stops results that were complete" with scenarios {
  with_tool(() => {
    write_graded_deal()
    write_file("late.csv", "code,grade\nBKRTWZDL,whole\nDMXSHPLC,cracked\n")
    expect_refusal("unblind key.csv ann.csv bob.csv late.csv", "DMXSHPLC has two different grades")
    write_file("ann.csv", "{anns_sheet}ZZZZZZZZ,whole\n")
    expect_refusal("unblind key.csv ann.csv bob.csv", "ZZZZZZZZ isn't in this key")
  })
}
