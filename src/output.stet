// Writes the journal or the report, and keeps --out from replacing a file that the user needs.
import cli
import io
import ./failure { Failure }
import ./inputs { NamedFile }

// With no `path`, it's standard output.
pub type Output { path: Path? }

// With the journal's name forgotten, a shell turns `-o payouts/*.csv` into a payout file to
// replace.
pub fn Output.new(out: cli.File?) -> Output {
  if out is some(file) and inputs.has_csv_ending(file.text()) {
    fail NamedFile(file)
      .failure(:file_error, "--out can't end in .csv, since it could replace a payout file")
  }

  Output { path: out?.path() }
}

fn Output.refuse_to_replace(self, files_read: [NamedFile]) {
  path = @path else return
  for file in files_read {
    if io.is_same_file(path, file.path) {
      fail file.failure(:file_error, "--out would overwrite this input")
    }
  }
}

// `title` is what a message calls the text.
pub fn Output.write(self, text: Str, title: Str, files_read: [NamedFile]) {
  {
    @refuse_to_replace(files_read)
    io.save_or_print(@path, add => add(text))
  } catch io.Error(e) {
    fail Failure { exit: :file_error, message: "can't write the {title}: {e.reason}" }
  }
}
