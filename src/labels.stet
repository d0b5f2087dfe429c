// Searches a file's bytes for the labels that would reveal a sample's formula.
import extra/multi_search
import ./escapes
import ./label_list { BadList }
import ./spellings { forms_of, spellings_of }

// One run of bytes that a label may be stored as.
data Spelling { label: Text, bytes: List<u8> }

type Search { spellings: List<Spelling>, longest: Int, searcher: multi_search.Searcher }

// One search is of a file's bytes as they're stored, and the other of what its escapes stand for.
pub type Labels { stored: Search, unescaped: Search }

data Match { label: Text, start: Int, end: Int }

// A label, and the offset in a file at which it starts.
pub data Finding { label: Text, offset: Int }

// Reads a list of labels, and gets ready to search for them.
pub fn Labels.parse(list: [u8]) -> Labels { Labels.of(label_list.parse(list)) }

fn Labels.of(listed: [Text]) -> Labels {
  var stored = List<Spelling>(), unescaped = List<Spelling>()
  for label in listed {
    forms = forms_of(label)
    for bytes in spellings_of(forms) { stored.push(Spelling { label, bytes }) }
    for form in forms { unescaped.push(Spelling { label, bytes: form.bytes }) }
  }

  Labels { stored: Search.of(stored), unescaped: Search.of(unescaped) }
}

fn Search.of(take spellings: List<Spelling>) -> Search {
  needles = spellings.map(spelling => spelling.bytes[..])
  searcher = multi_search.compile(needles, :first, ignore_case: true) else fail BadList.too_large
  longest = needles.map(needle => needle.size).max() else 0
  Search { spellings, longest, searcher }
}

fn Search.find(self, contents: [u8], from: Int) -> Match? {
  found = try @searcher.find(contents, from)
  Match { label: @spellings[found.index].label, start: found.start, end: found.end }
}

// Returns the first label in the bytes, if there is one.
pub fn Labels.find(self, contents: [u8]) -> Finding? {
  found = try @find_from(contents, 0)
  Finding { label: found.label, offset: found.start }
}

// Returns where the first label starts and ends, for bytes in which none ends by `checked`.
pub fn Labels.find_after(self, contents: [u8], checked: Int) -> (Int, Int)? {
  found = try @find_from(contents, escapes.back_up(contents, checked, @stored.longest))
  (found.start, found.end)
}

fn Labels.find_from(self, contents: [u8], from: Int) -> Match? {
  stored = @stored.find(contents, from)
  @find_escaped(contents, from, before: stored?.start else contents.size) else stored
}

// Returns the first label with an escape in it that starts in from..before. A file may be huge and
// seldom has an escape, so this unescapes just a small part around each.
fn Labels.find_escaped(self, contents: [u8], from: Int, before: Int) -> Match? {
  longest = @unescaped.longest
  step = longest + 256  // A part is for the labels that start in this many of its bytes.
  var at = from
  while escapes.find(contents, at, min(before + longest, contents.size)) is some(escape) {
    part = escapes.unescape(contents, max(escape - longest, at), step + longest)
    if @unescaped.find(part.bytes, 0) is some(found) and found.start < step {
      (start, end) = (part.offsets[found.start], part.offsets[found.end])
      return if start < before { Match { ..found, start, end } } else { none }
    }

    at = try part.offsets.get(step)
  }

  none
}
