// Searches a file's bytes for the labels that would reveal a sample's formula.
import extra/multi_search
import ./escapes
import ./label_list { BadList }
import ./spellings { forms_of, spellings_of }

// One run of bytes that a label may be stored as.
data Spelling { label: Text, bytes: List<u8> }

type Search { spellings: List<Spelling>, longest: Int, searcher: multi_search.Searcher }

// One search is of a file's bytes as they're stored, and the other of what its escapes stand for.
pub type Labels { stored: Search, unescaped: Search }

// A label, and where in a file's bytes it starts and ends.
pub data Finding { label: Text, start: Int, end: Int }

// Reads a list of labels, and gets ready to search for them.
pub fn Labels.parse(list: [u8]) -> Labels { Labels.of(label_list.parse(list)) }

fn Labels.of(listed: [Text]) -> Labels {
  var stored = List<Spelling>(), unescaped = List<Spelling>()
  for label in listed {
    forms = forms_of(label)
    for bytes in spellings_of(forms) { stored.push(Spelling { label, bytes }) }
    for form in forms { unescaped.push(Spelling { label, bytes: form.bytes }) }
  }

  Labels { stored: Search.of(stored), unescaped: Search.of(unescaped) }
}

fn Search.of(take spellings: List<Spelling>) -> Search {
  needles = spellings.map(spelling => spelling.bytes[..])
  searcher = multi_search.compile(needles, :first, ignore_case: true) else fail BadList.too_large
  longest = needles.map(needle => needle.size).max() else 0
  Search { spellings, longest, searcher }
}

fn Search.find(self, contents: [u8], from: Int) -> Finding? {
  found = try @searcher.find(contents, from)
  Finding { label: @spellings[found.index].label, start: found.start, end: found.end }
}

// Returns the first label in the bytes, if there is one.
pub fn Labels.find(self, contents: [u8]) -> Finding? { @find_from(contents, 0) }

// Returns the first label, for bytes in which none ends by `checked`.
//
// Such a label may still start before `checked`, by nearly the length of its spelling. Each needle
// of the unescaped search is also a stored spelling, so the stored search's longest covers both.
// `back_up` goes at least that far, whether the bytes are counted as they're stored or unescaped.
pub fn Labels.find_after(self, contents: [u8], checked: Int) -> Finding? {
  @find_from(contents, escapes.back_up(contents, checked, @stored.longest))
}

fn Labels.find_from(self, contents: [u8], from: Int) -> Finding? {
  stored = @stored.find(contents, from)
  @find_escaped(contents, from, before: stored?.start else contents.size) else stored
}

// Returns the first label with an escape in it that starts in from..before. A file may be huge and
// seldom has an escape, so this unescapes just a small part around each.
//
// The parts can't miss a label. One has only plain bytes before its first escape, and fewer than
// `longest` of them. So that escape comes before `before + longest`, and no label starts further
// back than `longest` from the next escape. A part has `longest` bytes beyond its first `step`, so
// it holds all of a label that starts in those, and the search goes on from just where they end.
fn Labels.find_escaped(self, contents: [u8], from: Int, before: Int) -> Finding? {
  longest = @unescaped.longest
  step = longest + 256  // A part is for the labels that start in this many of its bytes.
  var at = from
  while escapes.find(contents, at, min(before + longest, contents.size)) is some(escape) {
    part = escapes.unescape(contents, max(escape - longest, at), step + longest)
    if @unescaped.find(part.bytes, 0) is some(found) and found.start < step {
      (start, end) = (part.offsets[found.start], part.offsets[found.end])
      return if start < before { Finding { ..found, start, end } } else { none }
    }

    at = try part.offsets.get(step)
  }

  none
}
