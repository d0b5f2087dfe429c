// Options and lists of labels that a deal refuses.
import server/scenarios { write_file }
import ../main { with_tool }
import ./helpers/deals { deal_args, held_back_line }
import ./helpers/machine { expect_refusal }
import ./helpers/studies { write_scope_tablets }

test "a deal that can't be made is refused" with scenarios {
  with_tool(() => {
    expect_refusal(deal_args(reviews: 3), "more than the number", exit_code: 2)
    expect_refusal(deal_args(reviews: 0), "--reviews", exit_code: 2)
    expect_refusal(deal_args(reviewers: "ann, Ann", reviews: 2), "someone twice", exit_code: 2)
    for name in ["", "..", "a/b"] {
      expect_refusal(deal_args(reviewers: "ann,{name}"), "a reviewer's name", exit_code: 2)
    }

    expect_refusal(deal_args(repeats: none), "gets only 1 of", stdout: held_back_line)
    write_file("labels", "picture")
    held = ["a/1.jpg", "a/2.jpg", "b/1.JPG", "b/2.jpg"].map(
      path => "held back {path}: it has picture at byte 0\n"
    )
    expect_refusal(deal_args(), "no sample to deal", stdout: held.join(""))
    write_file("labels", "")
    expect_refusal(deal_args(), "lists no label")
  })
}

test "an option that's given twice is refused, so that neither is ignored" with scenarios {
  with_tool(() => {
    write_file("more", "formula-a\n")
    again = each("--labels more", "--reviewers dee,eve", "--reviews 1", "--key other.csv")
    expect_refusal(deal_args(options: again), "was given twice", exit_code: 2)
  })
}

test "copies can't be both padded and exact" with scenarios {
  with_tool(() => {
    expect_refusal(deal_args(options: "--pad --exact"), "--pad and --exact", exit_code: 2)
  })
}

test "copies can't be both stripped and exact" with scenarios {
  with_tool(() => {
    write_scope_tablets()
    expect_refusal(
      deal_args("tablets", options: "--strip --exact"),
      "--strip and --exact",
      exit_code: 2,
    )
  })
}

test "a list of labels in the wrong form stops the deal, at its first such line" with scenarios {
  with_tool(() => {
    write_file("in/.DS_Store", "x")
    (list, line) = each(
      ("Formula A\n\nplacebo, active\nsugar;starch\n", 3),
      ("2,4-DNP\t\n \"placebo\"\n", 2),
      ("placebo,\nactive,\n", 1),
      ("placebo\tF1\n", 1),
      ("\{\\rtf1\\ansi\r\nplacebo\\par\r\n}\r\n\0", 1),  // WordPad ends its files with a zero.
    )
    write_file("labels", list)
    expect_refusal(deal_args(), "line {line} isn't a plain label. Put one plain label on each line")
  })
}
