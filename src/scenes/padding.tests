// The copies' extensions, sizes and filler.
import server/scenarios { CommandResult, read_file, read_file_bytes, run_command, write_file }
import ../main { with_tool }
import ./helpers/deals { deal_args, dealt_copies, held_back_line, saved_key }
import ./helpers/machine { expect_refusal }
import ./helpers/studies { write_tablets }

test "mixed extensions are dropped" with scenarios {
  with_tool(() => {
    write_file("in/b/3.png", "picture")
    expect run_command(deal_args(reviewers: "ann,bob,cy", reviews: 2, repeats: 1)).stderr
      .contains("the copies have none")
    for row in saved_key() {
      expect read_file("out/{row.reviewer}/{row.code}") is not none
    }
  })
}

test "a mix of kinds is dealt with two warnings, and reported in the reviewers' own order"
    with scenarios {
  with_tool(() => {
    write_file("tablets/active/1.jpg", "one")
    write_file("tablets/active/2.JPEG", "two")
    write_file("tablets/placebo/1.png", "three")
    deal = deal_args("tablets", reviewers: "cy, ann,bob", reviews: 2, repeats: none)
    expect run_command(deal) == CommandResult {
      stdout: "3 samples dealt, 0 held back, 0 skipped\n"
        + "cy: 4 copies\nann: 4 copies\nbob: 4 copies\n",
      stderr: "blind: the samples' extensions would give them away, so the copies have none\n"
        + "blind: these samples can't be padded, so the copies' sizes can give repeats away\n",
    }
  })
}

test "padded copies are all one size, and no two are alike" with scenarios {
  with_tool(() => {
    write_file("in/b/3.jpg", "picture in/b/3.jpg".pad_end(100))
    expect run_command(
      deal_args(reviewers: "ann,bob,cy", reviews: 2, repeats: 1, options: "--pad")
    ).exit_code == 0
    var seen = Set<List<u8>>()
    for row in saved_key() {
      bytes = read_file_bytes("out/{row.reviewer}/{row.code}.jpg") else panic("a copy is missing")
      expect bytes.size == 4221 and bytes.starts_with("picture in/{row.sample}")
      seen.add(bytes)
    }

    expect seen.size == 11
  })
}

table Shoot | one: Str | other: Str | can_pad: Bool {
  jpeg      | ".jpg"   | ".JPEG"    | true
  png       | ".png"   | ".png"     | true
  tiff      | ".tiff"  | ".tif"     | true
  mixed     | ".jpg"   | ".png"     | false
  text      | ".txt"   | ".txt"     | false
  bare      | ""       | ""         | false
}

test "copies are one size and all differ, unless they're exact by request or with a warning"
    with scenarios {
  with_tool(() => {
    (shoot, option, repeats) = (each(Shoot.all), each("", "--pad", "--exact"), each(0..=2))
    write_file("study/a/1{shoot.one}", "one")
    write_file("study/b/1{shoot.other}", "second")
    deal = deal_args("study", reviews: 2, repeats: repeats, options: option)
    if option == "--pad" and not shoot.can_pad {
      expect_refusal(deal, "--pad needs")
      return
    }

    run = run_command(deal)
    expect run.exit_code == 0
    expect run.stderr.contains("sizes") == (option == "" and not shoot.can_pad)

    // A folder lists its copies in the order of the key's rows.
    copies = dealt_copies("out/")
    is_padded = shoot.can_pad and option != "--exact"
    for at, row in saved_key() {
      sample = read_file_bytes("study/{row.sample}") else panic("a sample is missing")
      expect copies[at].starts_with(sample) and (copies[at].size > sample.size) == is_padded
    }

    if is_padded {
      expect Set.of(copies.map(bytes => bytes.size)).size == 1
      expect Set.of(copies).size == 2 * (2 + repeats)
    }
  })
}

test "filler doesn't finish a label that a sample ends with the start of" with scenarios {
  with_tool(() => {
    write_tablets(".jpg")
    write_file("labels", "Lot7\n")
    write_file("tablets/active/1.jpg", "L\0o\0t\07")
    write_file("tablets/placebo/1.jpg", "a longer picture")
    expect run_command(deal_args("tablets", out: "round1")).exit_code == 0
    for bytes in dealt_copies("round1/") { expect not bytes.contains("L\0o\0t\07\0") }
  })
}

test "only pictures are padded" with scenarios {
  with_tool(() => {
    write_file("in/b/3.csv", "1,2")
    expect_refusal(deal_args(options: "--pad"), "--pad needs", stdout: held_back_line)
  })
}

test "what's held back is listed before --pad refuses the rest" with scenarios {
  with_tool(() => {
    write_file("weights/active/1.txt", "250")
    write_file("weights/placebo/1.txt", "251")
    write_file("weights/placebo/2.txt", "249, Placebo")
    expect_refusal(
      deal_args("weights", reviewers: "ann", repeats: none, options: "--pad"),
      "--pad needs",
      stdout: "held back placebo/2.txt: it has placebo at byte 5\n",
    )
  })
}
