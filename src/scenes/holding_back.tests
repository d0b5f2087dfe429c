// The files in a tree that aren't dealt: those with labels, keys, and what's skipped.
import server/scenarios { CommandResult, read_file, run_command, write_file }
import ../main { with_tool }
import ../pictures/examples { gray_tiff }
import ./helpers/deals { deal_args, dealt_copies, expect_whole_folder, saved_key, two_each }
import ./helpers/machine { files_below, make_link }
import ./helpers/studies { write_tablets, write_week_one }

const key_rows = "code,reviewer,sample,repeat_of,sha256\nKMSLZTSN,ann,F1/1.jpg,,"
  + "7692c3ad3540bb803c020b3aee66cd8887123234ea0c6e7143c0add73ff431ed\n"

const is_key = "it's a key, or has a key's columns"

test "a file with a label in Windows-1252 is held back" with scenarios {
  with_tool(() => {
    write_tablets(".jpg")
    write_file("labels", "Formula–A\nŒstradiol\n")
    write_file("tablets/active/2.jpg", "\u{8c}stradiol")  // Its bytes begin C2 8C.
    write_file("tablets/active/3.jpg", concat(["Formula", [0x96], "A"]))
    expect run_command(deal_args("tablets", options: "--exact")) == CommandResult {
      stdout: """
        held back active/2.jpg: it has "Œstradiol" at byte 1
        held back active/3.jpg: it has "Formula–A" at byte 0
        2 samples dealt, 2 held back, 0 skipped
        ann: 1 copy
        bob: 1 copy

        """,
    }
  })
}

test "a label that's escaped by number holds a file back" with scenarios {
  with_tool(() => {
    pictures = [
      "<x>plac&#233;bo</x>",
      "&#65;&amp; PLAC&#xC9;BO",
      "<x>&#112;lac&#x00e9;b&#0111;</x>",
      "<x>R&#38;D&gt;lot</x>",
      "<x>R&amp;D>lot</x>",
      "with 2,4-dnp",
      "<x>plac&#234;bo plac&#233bo</x>",
      "&#99999999999999999999;&#xD800;&#;&#x",
    ]
    for at, picture in pictures { write_file("tablets/F1/{at + 1}.jpg", picture) }
    write_file("labels", "placébo\nR&D>lot\n2,4-DNP\t\n")
    expect run_command(deal_args("tablets", reviews: 2)) == CommandResult {
      stdout: """
        held back F1/1.jpg: it has "placébo" at byte 3
        held back F1/2.jpg: it has "placébo" at byte 11
        held back F1/3.jpg: it has "placébo" at byte 3
        held back F1/4.jpg: it has "R&D>lot" at byte 3
        held back F1/5.jpg: it has "R&D>lot" at byte 3
        held back F1/6.jpg: it has "2,4-DNP" at byte 5
        2 samples dealt, 6 held back, 0 skipped
        {two_each}
        """,
    }
  })
}

test "what's skipped is reported, and reaches no reviewer" with scenarios {
  with_tool(() => {
    write_file("in/a/.notes", "a is the placebo")
    make_link("labels", "in/link.jpg")
    expect run_command(deal_args(reviewers: "ann,bob,cy", reviews: 2, repeats: 1)).stdout
        .lines()[1..4]
      == [
        "skipped a/.notes: it's hidden",
        "skipped link.jpg: it isn't a regular file",
        "3 samples dealt, 1 held back, 2 skipped",
      ]
    for reviewer in ["ann", "bob", "cy"] { expect_whole_folder(reviewer) }
  })
}

test "a key in the labeled tree is held back, and has no say in the copies" with scenarios {
  with_tool(() => {
    write_week_one()
    write_file("study/key0.csv", key_rows.replace("F1", "placebo"))
    write_file("study/key1.csv", key_rows)
    write_file(
      "study/results.txt",
      "sample,reviewer,code,repeat_of,grade\nF1/1.jpg,ann,KMSLZTSN,,3\n",
    )
    expect run_command(deal_args("study", reviews: 2)) == CommandResult {
      stdout: "held back key0.csv: it has placebo at byte 51\nheld back key1.csv: {is_key}\n"
        + "held back results.txt: {is_key}\n2 samples dealt, 3 held back, 0 skipped\n{two_each}",
    }

    for folder in ["out/ann/", "out/bob/"] {
      expect files_below(folder).map(path => path.ends_with(".jpg")) == [true, true, false]
      expect dealt_copies(folder).map(bytes => bytes.size) == [4099, 4099]
    }
  })
}

test "a key is held back from among other tables" with scenarios {
  with_tool(() => {
    write_file("weights/F1/1.csv", "code,sample,weight\nA,1,250\n")
    write_file("weights/F2/1.csv", "code,sample,weight\nA,1,251\n")
    write_file("weights/F2/old.csv", key_rows.replace(",", ";"))
    expect run_command(deal_args("weights", reviews: 2, options: "--exact")) == CommandResult {
      stdout: "held back F2/old.csv: {is_key}\n2 samples dealt, 1 held back, 0 skipped\n{two_each}",
    }
  })
}

// Returns a table as it was written, or as a spreadsheet may save it again.
fn each_way_saved(rows: Str) -> Text {
  each(
    Text(rows),
    "\u{feff}" + rows.replace(",", ";").replace("\n", "\r\n"),
    "\n" + rows.replace(",", "\t"),
  )
}

test "wherever a round's key or results are kept, the next round's reviewers see none of its codes"
    with scenarios {
  with_tool(() => {
    write_file("tablets/F1/1.tif", gray_tiff(order: :little))
    write_file("tablets/F2/1.tif", gray_tiff([], "efgh", :little))
    expect run_command(deal_args("tablets")).exit_code == 0
    rows = each(
      read_file("key.csv") else panic("there's no key"),
      run_command("unblind key.csv out/ann/grades.csv").stdout,
    )
    path = each("key.csv", "F1/2.tif", "F2/old/notes")
    write_file("tablets/{path}", each_way_saved(rows))

    option = each("", "--pad", "--exact", "--strip")
    run = run_command(
      deal_args("tablets", out: "round2", key: "key2.csv", reviews: 2, options: option)
    )
    for bytes in dealt_copies("round2/") {
      expect saved_key().all(row => not bytes.contains(row.code))
    }

    expect run == CommandResult {
      stdout: "held back {path}: {is_key}\n2 samples dealt, 1 held back, 0 skipped\n{two_each}",
    }
  })
}
