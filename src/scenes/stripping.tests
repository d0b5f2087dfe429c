// Deals with --strip, and the warning of notes without it.
import server/scenarios { CommandResult, read_file_bytes, run_command, write_file }
import ../main { with_tool }
import ../pictures/examples {
  ascii, baseline, chunk, gray_tiff, longs, png_header, png_of, segment, shorts,
}
import ./helpers/deals {
  deal_args, dealt_copies, expect_stripped, one_each, saved_key, unstrippable,
}
import ./helpers/machine { expect_refusal }
import ./helpers/studies { scope_tiff, write_scope_tablets }

const notes_warning = "notes, such as dates, that can give clues. --strip removes them\n"

fn gray_png(notes: [u8]) -> List<u8> {
  png_of([png_header(color: 0), chunk("IDAT", "pixels"), notes, chunk("IEND", "")])
}

test "--strip deals padded pictures without their notes" with scenarios {
  with_tool(() => {
    write_scope_tablets()
    deal = deal_args("tablets", reviews: 2, repeats: 1, options: "--strip")
    expect run_command(deal) == CommandResult {
      stdout: "2 samples dealt, 0 held back, 0 skipped\nann: 3 copies\nbob: 3 copies\n",
    }

    expect_stripped()
    expect Set.of(dealt_copies("out/")).size == 6
  })
}

test "a stray file has no say in a stripped deal's extension or padding" with scenarios {
  with_tool(() => {
    write_scope_tablets()
    write_file("tablets/active/Thumbs.db", "thumbnails".repeat(100))
    write_file("tablets/.DS_Store", "x")
    expect run_command(deal_args("tablets", options: "--strip --pad")) == CommandResult {
      stdout: "held back active/Thumbs.db: {unstrippable}\nskipped .DS_Store: it's hidden\n"
        + "2 samples dealt, 1 held back, 1 skipped\n{one_each}",
    }

    expect_stripped()
  })
}

test "a label holds a file back if it's in a note, or appears once the notes are out"
    with scenarios {
  with_tool(() => {
    write_scope_tablets()
    write_file("tablets/placebo/2.tif", scope_tiff("ijkl", description: "Scope 2, placebo"))
    write_file("tablets/placebo/3.txt", "a list")
    write_file("tablets/placebo/4.txt", "the Placebo lot")
    strips = [shorts(257, [4]), longs(273, [8, 16]), longs(279, [4, 4])]
    write_file("tablets/placebo/5.tif", gray_tiff(strips, "plac2027ebo!", :little))
    expect run_command(deal_args("tablets", options: "--strip")).stdout == """
      held back placebo/2.tif: it has placebo at byte 41
      held back placebo/3.txt: {unstrippable}
      held back placebo/4.txt: it has placebo at byte 4
      held back placebo/5.tif: it has placebo once stripped
      2 samples dealt, 4 held back, 0 skipped
      {one_each}
      """
    expect_stripped()
  })
}

test "damaged and misnamed pictures are held back, and the rest are dealt" with scenarios {
  with_tool(() => {
    whole = scope_tiff("abcd")
    second_page = examples.directory_at(whole.size, examples.gray_tags(), :little)
    write_file("tablets/active/1.TIFF", scope_tiff("abcd", orientation: 8, order: :big))
    write_file("tablets/active/2.tif", whole[..whole.size - 40])
    write_file("tablets/active/3.tif", scope_tiff("mnop", next: whole.size) + second_page)
    write_file("tablets/active/4.tif", scope_tiff("qrst", next: 48))
    write_file("tablets/active/5.tif", gray_tiff([longs(273, [4096])], "uvwx", :little))
    write_file("tablets/active/6.jpg", whole)
    write_file("tablets/active/7.tif", "")
    write_file("tablets/placebo/1.tif", scope_tiff("efgh", orientation: 6))
    held = ["2.tif", "3.tif", "4.tif", "5.tif", "6.jpg", "7.tif"]
    expect run_command(deal_args("tablets", options: "--strip --pad")) == CommandResult {
      stdout: held.map(name => "held back active/{name}: {unstrippable}\n").join("")
        + "2 samples dealt, 6 held back, 0 skipped\n{one_each}",
    }

    expect_stripped(gray_tiff([shorts(274, [8])], order: :big))
  })
}

test "a deal is refused if too few of its files can be stripped" with scenarios {
  with_tool(() => {
    write_file("tablets/active/1.jpg", "one")
    write_file("tablets/placebo/1.png", "second")
    held = "held back active/1.jpg: {unstrippable}\nheld back placebo/1.png: {unstrippable}\n"
    expect run_command(deal_args("tablets", options: "--strip"))
      == CommandResult { exit_code: 1, stdout: held, stderr: "blind: there's no sample to deal\n" }

    write_scope_tablets()
    run = run_command(deal_args("tablets", reviewers: "ann", repeats: 3, options: "--strip"))
    expect run.exit_code == 1
      and run.stdout == held
      and run.stderr.contains("--repeats is too high")
  })
}

test "a mix of kinds is stripped, but has no extension and isn't padded" with scenarios {
  with_tool(() => {
    write_file("tablets/1.JPEG", baseline(segment(0xfe, "Scope 2")))
    write_file("tablets/2.png", gray_png(chunk("tEXt", "Source\0Scope 2")))
    write_file("tablets/3.tiff", gray_tiff([ascii(272, "Scope 2")], "abcd", :little))
    expect_refusal(deal_args("tablets", options: "--strip --pad"), "--pad needs")

    run = run_command(deal_args("tablets", options: "--strip"))
    expect run.exit_code == 0 and run.stderr.contains("have none") and run.stderr.contains("sizes")
    expect saved_key()
        .sorted_by(row => row.sample)
        .filter_map(row => read_file_bytes("out/{row.reviewer}/{row.code}"))
      == [baseline(""), gray_png(""), gray_tiff(order: :little)]
  })
}

test "a deal that's neither stripped nor exact warns of notes, and leaves them in" with scenarios {
  with_tool(() => {
    write_scope_tablets()
    option = each("", "--pad", "--exact")
    expect run_command(deal_args("tablets", options: option)) == CommandResult {
      stdout: "2 samples dealt, 0 held back, 0 skipped\n{one_each}",
      stderr: if option == "--exact" { "" } else { "blind: 2 samples have {notes_warning}" },
    }

    for at, row in saved_key() {
      original = read_file_bytes("tablets/{row.sample}") else panic("a sample is missing")
      expect dealt_copies("out/")[at].starts_with(original)
    }
  })
}

test "the warning counts just the dealt samples that --strip would take a note from"
    with scenarios {
  with_tool(() => {
    write_file("tablets/clean.tif", gray_tiff([shorts(274, [each(1, 6)])], "abcd", :little))
    write_file("tablets/damaged.tif", scope_tiff("abcd")[..100])
    write_file("tablets/labeled.tif", scope_tiff("abcd", description: "placebo"))
    write_file("tablets/.hidden.tif", scope_tiff("abcd"))
    expect run_command(deal_args("tablets", out: "round1", key: "key1.csv")).stderr == ""

    write_file("tablets/dated.tif", scope_tiff("abcd"))
    expect run_command(deal_args("tablets", out: "round2", key: "key2.csv")).stderr
      == "blind: 1 sample has {notes_warning}"
  })
}
