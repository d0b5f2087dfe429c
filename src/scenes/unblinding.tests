// The unblind command.
import server/scenarios { CommandResult, read_file, run_command, write_file }
import ../main { with_tool }
import ./helpers/deals { deal_args, picture_at }
import ./helpers/machine { expect_refusal }

const small_key = "code,reviewer,sample,repeat_of,sha256\nB,ann,b/1,,\nC,ann,a/1,,\nD,ann,b/1,B,\n"

test "grades that were given by looking at the copies come back to their samples" with scenarios {
  with_tool(() => {
    expect run_command(deal_args(reviewers: "ann,bob,cy", reviews: 2, repeats: 1)).exit_code == 0
    for reviewer in ["ann", "bob", "cy"] {
      var sheet = "code,grade\n"
      for line in (read_file("out/{reviewer}/grades.csv") else "").lines()[1..] {
        code = line.trim_suffix(",")
        sheet.add("{code},{reviewer} saw {picture_at("out/{reviewer}/{code}.jpg")}\n")
      }

      write_file("{reviewer}.csv", sheet)
    }

    run = run_command("unblind key.csv cy.csv ann.csv bob.csv")
    expect run.exit_code == 0 and run.stdout.lines().size == 10
    expect run.stderr.count("3 of 3 graded, and 1 of 1 repeats agree") == 3
    for line in run.stdout.lines()[1..] {
      [sample, reviewer, _, _, grade] = line.split(',').list()[..] else panic("bad row: {line}")
      expect grade == "{reviewer} saw picture in/{sample}"
    }
  })
}

test "missing grades are reported, and a formula is defused" with scenarios {
  with_tool(() => {
    write_file("key.csv", small_key)
    write_file("sheet", "code,grade\nD,=1+1\nB,-1\n")
    expect run_command("unblind key.csv sheet") == CommandResult {
      exit_code: 3,
      stdout: """
        sample,reviewer,code,repeat_of,grade
        a/1,ann,C,,
        "b/1","ann","B","","-1"
        "b/1","ann","D","B","'=1+1"

        """,
      stderr: "ann: 2 of 3 graded, and 0 of 1 repeats agree\nblind: some copies have no grade\n",
    }
  })
}

test "nothing is printed for a sheet or a key that doesn't fit" with scenarios {
  with_tool(() => {
    write_file("key.csv", small_key)
    write_file("sheet", "code,grade\nB,1\nX,2\n")
    expect run_command("unblind key.csv sheet")
      == CommandResult { exit_code: 1, stderr: "blind: the code X isn't in this key\n" }
    write_file("first", "code,grade\nB,1\n")
    write_file("second", "code,grade\nB,2\n")
    expect run_command("unblind key.csv {"first ".repeat(20)}second")
      == CommandResult { exit_code: 1, stderr: "blind: the code B has two different grades\n" }
    write_file("damaged.csv", "{small_key}B,bob,a/1,,\n")
    expect_refusal("unblind damaged.csv first", "it has the code B twice")
    expect_refusal("unblind sheet key.csv", "isn't a key")
    expect_refusal("unblind key.csv key.csv", "no column named grade")
    expect_refusal("unblind key.csv", "SHEETS", exit_code: 2)
  })
}
