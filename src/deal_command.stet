// The deal command, which turns a labeled tree into reviewers' folders and a key.
import cli
import error
import io
import system
import unicode
import ./folders { Source }
import ./instructions
import ./label_list { BadList }
import ./labels { Labels }
import ./padding { Padding }
import ./places
import ./samples { Notes, Survey }
import ./saving
import ./sets { TooFewToRepeat }

type Reviews = Int where it >= 1

pub data Options {
  out: cli.File,  // the new folder that gets a folder for each reviewer
  key: cli.File,  // the new file that says which sample each code stands for
  labels: cli.File,  // a file that lists the revealing labels, one on each line
  reviewers: Text,  // the reviewers' names, with commas between them
  reviews: Reviews,  // how many different reviewers get each sample
  repeats: Size = 2,  // how many samples each reviewer gets a second time
  pad: Bool,  // refuse samples that can't be padded to one size, as pictures are by default
  exact: Bool,  // make byte-for-byte copies, though their sizes can give the repeats away
  strip: Bool,  // take the notes, such as dates and cameras, out of the pictures
  instructions: cli.File?,  // a file, such as a grading scale, that every reviewer also gets
}
  where are_folder_names(names_in(reviewers)),
    "a reviewer's name can't be blank, start with a dot, or have a slash or a control character",
    are_different(names_in(reviewers)), "--reviewers names someone twice",
    reviews <= names_in(reviewers).size, "--reviews is more than the number of reviewers",
    not (pad and exact), "--pad and --exact can't both be given",
    not (strip and exact), "--strip and --exact can't both be given"

pub Options is cli.Cli {
  out as "--out FOLDER"
  key as "--key FILE"
  labels as "--labels FILE"
  reviewers as "--reviewers NAMES"
  instructions as "--instructions FILE"
}

fn names_in(list: Str) -> List<Text> { list.split(',').map(name => Text(unicode.trim(name))) }

fn are_folder_names(names: [Text]) -> Bool {
  names.all(name => {
    is_plain = name.char_list().all(c => c != '/' and not c.is_unsafe_to_print())
    is_plain and not name.is_empty() and not name.starts_with(".")
  })
}

fn are_different(names: [Text]) -> Bool {
  Set.of(names.map(name => unicode.name_key(name))).size == names.size
}

pub fn run(tree_path: Path, options: Options) {
  // The folders get instructions just if they're asked for, and only ones that passed the checks.
  claim before saving.save_deal(_, _, _, _, used) {
    (used.instructions is none) == (options.instructions is none)
      and if used.instructions is some(instructions) {
        instructions.gives_nothing_away(used.labels, used.samples)
      }
  }

  (out, key_path) = (options.out.path(), options.key.path())
  places.check_destinations(tree_path, out, key_path)
  labels = read_labels(options.labels.path())
  tree = io.Folder.open_to_read(tree_path)

  // The tree is listed just once, so a reviewer's folder that appears after the check isn't dealt.
  entries = samples.list(tree)
  places.check_tree(tree_path, tree, samples.folders_in(entries))
  notes: Notes = if options.strip { :strip } else if options.exact { :keep } else { :warn }
  survey = samples.survey(tree, entries, labels, notes)
  checked_instructions = options.instructions.map(
    file => instructions.read(file.path(), tree_path, labels, survey.samples)
  )
  report_left_out(survey)
  if survey.samples.is_empty() { fail error.other("there's no sample to deal") }

  names = names_in(options.reviewers)
  paths = survey.samples.map(sample => sample.path)
  planned = sets.plan(paths, names.size, options.reviews, options.repeats) catch TooFewToRepeat(e) {
    fail error.other("--repeats is too high, since a reviewer gets only {e.samples} of the samples")
  }

  extension = choose_extension(paths, labels)
  padding = choose_padding(survey, extension, options)
  warn_of_notes(survey.with_notes)
  source = Source {
    tree,
    samples: survey.samples,
    labels,
    extension,
    notes,
    padding,
    instructions: checked_instructions,
  }

  saving.save_deal(out, key_path, names, planned, source)

  Console.print(
    "{paths.size.with_noun("sample", "samples")} dealt, {survey.held_back.size} held back, "
      + "{survey.skipped.size} skipped"
  )
  for reviewer, name in names {
    Console.print("{name}: {planned[reviewer].size.with_noun("copy", "copies")}")
  }

  if source.instructions is some(instructions) {
    Console.line("each folder also has {system.unquoted_line(instructions.name)}")
  }
}

fn read_labels(path: Path) -> Labels {
  Labels.parse(io.read(path)) catch BadList(problem) { fail error.other("{path}: {problem}") }
}

fn report_left_out(survey: Survey) {
  for file in survey.held_back {
    Console.line("held back {file.path}: {file.reason.message()}")
  }

  for file in survey.skipped { Console.line("skipped {file.path}: {file.reason.message}") }
}

fn warn_of_notes(count: Size) {
  if count == 0 { return }
  subject = system.unquoted_line(count.with_noun("sample has", "samples have"))
  Log.line("blind: {subject} notes, such as dates, that can give clues. --strip removes them")
}

fn choose_extension(paths: [Text], labels: Labels) -> Text {
  samples.shared_extension(paths, labels) else {
    Log.line("blind: the samples' extensions would give them away, so the copies have none")
    return ""
  }
}

// Returns none if the copies aren't to be padded.
fn choose_padding(survey: Survey, extension: Str, options: Options) -> Padding? {
  if options.exact { return none }
  if padding.suits(extension) { return padding.for_samples(survey.samples) }
  if options.pad {
    fail error.other("--pad needs the samples to be all JPEG, all PNG or all TIFF")
  }

  Log.line("blind: these samples can't be padded, so the copies' sizes can give repeats away")
  none
}
