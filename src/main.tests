// Helpers for running the real main on a simulated machine. The tests that do so are in
// end_to_end/, which has a file for each subject.
import server/scenarios { CommandResult, write_file }
import ./helpers { file_of }

// Plays the scene on a machine that has the program, and these payout files by name.
pub fn with_payouts(files: [(Str, Str)], scene: fn()) {
  scenarios.run(main, autostart: false, () => {
    for (name, lines) in files { write_payout(name, lines) }
    scene()
  })
}

// Writes a payout file that has these lines below its headings.
pub fn write_payout(name: Str, lines: Str) { write_file(name, file_of(lines)) }

// The entries are written with | for a tab.
pub fn journal_of(entries: [Str]) -> Text {
  columns = "TRNSTYPE|DATE|ACCNT|CLASS|AMOUNT|DOCNUM|MEMO"
  "!TRNS|{columns}\n!SPL|{columns}\n!ENDTRNS\n{entries.join("\n")}\n".replace("|", "\t")
}

pub fn refusal(exit_code: u8, message: Str) -> CommandResult {
  CommandResult { exit_code, stderr: "payout-journal: {message}\n" }
}

// The warning that the entry of `header`, such as "deposit mar", may be out of date.
pub fn post_again(header: Str, line: Str, posted: Str) -> Text {
  id = header.cut(' ').1 else panic("expected a type and an id")
  "payout-journal: {header}: {line} depends on {posted}. "
    + "If it was posted without {posted}'s file, post {id} again and replace its entry\n"
}
