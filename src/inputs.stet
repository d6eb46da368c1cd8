// Finds the payout files that the command line names, and reads them in the order to parse them.
import cli
import file_details
import io
import ./failure { Exit, Failure }
import ./payout_file { Unparsed }

pub type Argument =
  | file(cli.File)     // a payout file, or a settlement of held lines
  | earlier(cli.File)  // an earlier file, or a folder of them. More may follow

pub Argument is cli.Cli { file as "FILE", earlier as "-e --earlier PATH" }

// `shown` is the path as messages give it.
pub data NamedFile { path: Path, shown: Text }

pub fn NamedFile.new(file: cli.File) -> NamedFile {
  NamedFile { path: file.path(), shown: file.text() }
}

pub fn NamedFile.failure(self, exit: Exit, reason: Str) -> Failure {
  Failure { exit, message: "{@shown}: {reason}" }
}

pub fn NamedFile.read(self, if_not_utf8: Exit) -> Text {
  bytes = io.read(@path) catch e { fail @failure(:file_error, "{e.reason}") }
  bytes.into_text() else fail @failure(if_not_utf8, "the file isn't UTF-8")
}

// A payout file. `argument` counts the FILEs and PATHs before its own. If that's a folder,
// `own_name` is the file's name without any subfolders.
pub data Input { file: NamedFile, gets_entry: Bool, argument: Size, own_name: Text = "" }

pub fn find(arguments: [Argument], wants_entries: Bool) -> List<Input> {
  // A shell turns `--earlier old/*.csv` into one option and many FILEs, which mustn't be posted
  // again. But a run needs something to post, so a lone FILE may stand anywhere.
  first_earlier = arguments.find_where(argument => argument is :earlier(_)) else arguments.size
  has_lone_file = arguments.count(argument => argument is :file(_)) == 1

  var inputs = List<Input>()
  for at, argument in arguments {
    match argument {
      :file(file) if at < first_earlier or has_lone_file =>
        inputs.push(Input { file: NamedFile(file), gets_entry: wants_entries, argument: at })
      :file(file) | :earlier(file) => {
        earlier = NamedFile(file)
        found = find_earlier(earlier, at) catch io.Error(e) {
          fail earlier.failure(:file_error, "{e.reason}")
        }

        inputs.append(found)
      }
    }
  }

  if not wants_entries and arguments.is_empty() {
    fail Failure { exit: :file_error, message: "name the payout files to report on (see --help)" }
  }

  if wants_entries and not inputs.any(input => input.gets_entry) {
    fail Failure {
      exit: :file_error,
      message: "name the payout files to post, before any --earlier (see --help)",
    }
  }

  inputs
}

fn find_earlier(earlier: NamedFile, argument: Size) -> List<Input> {
  if not leads_to_folder(earlier.path) {
    return [Input { file: earlier, gets_entry: false, argument }]
  }

  // io.walk would look up hidden names too, and stop at one that it can't.
  var inputs = List<Input>(), to_visit = list_backward(earlier.path, subfolder: "")
  while to_visit.pop() is some(listed) {
    if listed.name.starts_with(".") { continue }
    below = "{listed.subfolder}{listed.name}"
    file = NamedFile {
      path: earlier.path.inside(below) else panic("a listing's names stay in their folder"),
      shown: "{earlier.shown.trim_suffix("/")}/{below}",
    }

    {
      if file_details.metadata(file.path, follow: false)?.kind is some(:folder) {
        to_visit.append(list_backward(file.path, subfolder: "{below}/"))
      } else if has_csv_ending(listed.name) and not leads_to_folder(file.path) {
        inputs.push(Input { file, gets_entry: false, argument, own_name: listed.name })
      }
    } catch e {
      fail file.failure(:file_error, "{e.reason}")
    }
  }

  inputs
}

// A name somewhere in an --earlier folder. `subfolder` leads to it, as "2027/march/" or "" does.
data Listed { subfolder: Text, name: Text }

// Lists a folder backward, so that popping visits its names in order.
fn list_backward(folder: Path, subfolder: Str) -> List<Listed> {
  io.list_names(folder).reversed().map(name => Listed { subfolder, name })
}

fn leads_to_folder(path: Path) -> Bool { io.stat(path)?.kind is some(:folder) }

pub fn has_csv_ending(name: Str) -> Bool { name.lower_ascii().ends_with(".csv") }

pub data Loaded { input: Input, contents: Unparsed }

// The oldest is parsed first, so that with no list a fund keeps its spelling as newer files arrive.
pub fn load_oldest_first(inputs: [Input]) -> List<Loaded> {
  var files = inputs.map(input => Loaded {
    input,
    contents: Unparsed(input.file.read(if_not_utf8: :bad_input)),
  })

  files.sort_with((first, second) => first.is_before(second))
  files
}

// One with no header comes first, since it's about to be refused.
fn Loaded.is_before(self, other: Loaded) -> Bool {
  theirs = other.contents.header else return false
  ours = @contents.header else return true
  if ours.sort_key() != theirs.sort_key() { return ours.sort_key() < theirs.sort_key() }
  @rank_among_copies() < other.rank_among_copies()
}

// The first copy of a payout may be what spells a fund, so its subfolder mustn't decide which that
// is.
fn Loaded.rank_among_copies(self) -> (Size, Str, Str) {
  (@input.argument, @input.own_name, @contents.text)
}
