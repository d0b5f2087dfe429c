fn sample_at(path: Str) -> Sample { Sample { path, size: 1, digest: [0xab; 32] } }

fn set_of(copies: [(Str, Int)]) -> ReviewSet {
  copies.map(((code, sample)) => CodedCopy { code, sample })
}

test "a repeat names the first showing of its sample" {
  rows =
    rows_for("ann", set_of([("B", 1), ("C", 0), ("D", 1)]), [sample_at("a/1"), sample_at("b/2")])
  digest = "ab".repeat(32)
  expect encode(rows).lines() == [
    "code,reviewer,sample,repeat_of,sha256",
    "B,ann,b/2,,{digest}",
    "C,ann,a/1,,{digest}",
    "D,ann,b/2,B,{digest}",
  ]
}

test "any name reads back from the key as it was" (reviewer: Text, path: Text) {
  rows = rows_for(reviewer, set_of([("B", 0), ("C", 0)]), [sample_at(path)])
  expect decode(encode(rows)) == rows
}

test "a key is recognized by its columns" (reviewer: Text, path: Text) {
  saved = encode(rows_for(reviewer, set_of([("B", 0)]), [sample_at(path)]))
  expect is_like_key(saved)
  expect is_like_key("\u{feff}" + saved.replace(",", ";").replace("\n", "\r\n"))
}

expect not is_like_key("")
expect not is_like_key("code,grade\nKMSLZTSN,2\n")
expect not is_like_key("Each reviewer grades each sample, and writes that beside its code.\n")
