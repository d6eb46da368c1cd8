// --out, and the files that it must never replace.
import server/scenarios {
  CommandResult, check_all_or_nothing, check_concurrent, read_file, run_command, write_file,
}
import ../helpers { file_of }
import ../main { journal_of, refusal, with_payouts, write_payout }
import ./fixtures {
  f7_is_held, february_file, first_gift, gift_to, held_files, january, january_entry, january_file,
  r1_is_held, three_funds,
}

fn csv_refusal(name: Str) -> CommandResult {
  refusal(2, "{name}: --out can't end in .csv, since it could replace a payout file")
}

test "--out saves the journal, and a run that's refused leaves it alone" with scenarios {
  with_payouts([january_file, february_file], () => {
    expect run_command("in/jan.csv --out j.iif") == CommandResult {}
    expect read_file("j.iif") == journal_of([january_entry])
    write_file("empty.csv", "")
    expect run_command("in/feb.csv empty.csv -o j.iif").exit_code == 1
    expect read_file("j.iif") == journal_of([january_entry])
    expect run_command("in/jan.csv -o gone/j.iif")
      == refusal(2, "can't write the journal: no such file or folder")
  })
}

test "--out saves the report, but never over an input" with scenarios {
  with_payouts(held_files, () => {
    expect run_command("--held -e old -o held.txt") == CommandResult { exit_code: 3 }
    expect read_file("held.txt") == "{r1_is_held}{f7_is_held}total: -45.01\n"
    expect run_command("--held -e old -o old/a.csv") == csv_refusal("old/a.csv")
    write_payout("a.txt", first_gift)
    expect run_command("--held -e a.txt -o a.txt")
      == refusal(2, "a.txt: --out would overwrite this input")
    expect run_command("--held -e old -o gone/held.txt")
      == refusal(2, "can't write the report: no such file or folder")
  })
}

test "--out is refused for its name before any file is read, and as an input only after all are"
    with scenarios {
  with_payouts([("jan.txt", january)], () => {
    expect run_command("gone.csv --funds gone.txt -o j.csv") == csv_refusal("j.csv")
    write_file("empty.csv", "")
    expect run_command("jan.txt empty.csv -o jan.txt")
      == refusal(1, "empty.csv: there's no column named type")
  })
}

test "--out never replaces an input" with scenarios {
  with_payouts([january_file, february_file, ("jan.txt", january)], () => {
    expect run_command(each("jan.txt -o ./jan.txt", "in/feb.csv -e jan.txt -o jan.txt"))
      == refusal(2, "jan.txt: --out would overwrite this input")
    expect read_file("jan.txt") == file_of(january)

    expect run_command("in/jan.csv -o ./in/jan.csv") == csv_refusal("./in/jan.csv")
    expect run_command("in/feb.csv -e in -o in/jan.csv") == csv_refusal("in/jan.csv")
    expect read_file("in/jan.csv") == file_of(january)
  })
}

test "--out never replaces the list of funds" with scenarios {
  with_payouts([("a.csv", gift_to("Water"))], () => {
    write_file("funds.txt", three_funds)
    expect run_command("a.csv --funds funds.txt --out {each("funds.txt", "./funds.txt")}")
      == refusal(2, "funds.txt: --out would overwrite this input")
    expect read_file("funds.txt") == three_funds
  })
}

test "--out can't end in .csv, as it does when the journal's name is forgotten" with scenarios {
  (name, mode) = (each("in/jan.csv", "new.csv", "NEW.Csv"), each("", "--held"))
  with_payouts([january_file, february_file], () => {
    had = read_file(name)
    expect run_command("{mode} -o {name} in/feb.csv") == csv_refusal(name)
    expect run_command("{mode} -o {name}") == csv_refusal(name)
    expect read_file(name) == had
  })
}

// The files that a bookkeeper keeps, and the ways that a command line can name one.
table Kept    | name: Str   | contents: Str {
  payout      | "a.csv"     | "deposit,a,2027-01-08,0,,,"
  in_capitals | "B.CSV"     | "deposit,b,2027-01-08,0,,,"
  misnamed    | "c.txt"     | "deposit,c,2027-01-08,0,,,"
  list        | "one.txt"   | "General"
  other_list  | "two.txt"   | "GENERAL"
  journal     | "j.csv.iif" | "an old journal"
}

fn Kept.text(self) -> Text {
  if @contents.starts_with("deposit") { file_of(@contents) } else { @contents }
}

type Use = posted(Kept) | earlier(Kept) | list(Kept, is_joined: Bool) | held
type Uses = List<Use> where it.size <= 4

fn Use.typed(self) -> Text {
  match self {
    :posted(file) => file.name
    :earlier(file) => "-e {file.name}"
    :list(file, is_joined) => "--funds{if is_joined { "=" } else { " " }}{file.name}"
    :held => "--held"
  }
}

test "a run replaces no .csv file, and none that its command line names for another use" (
  options: Uses,
) with scenarios {
  command = "a.csv {options.map(option => option.typed()).join(" ")}"
  with_payouts([], () => {
    for out in Kept.all {
      for file in Kept.all { write_file(file.name, file.text()) }

      printed = run_command(command)
      saved = run_command("{command} -o {out.name}")
      may_replace = out is not :payout | :in_capitals and not command.contains(out.name)
      is_written = may_replace and printed.exit_code == 0
      expect (saved.exit_code == 0) == is_written
      for file in Kept.all {
        expect read_file(file.name)
          == if is_written and file == out { printed.stdout } else { file.text() }
      }
    }
  })
}

test "whatever fails, the saved journal is the old one or the new one" with scenarios {
  with_payouts([january_file, february_file], () => {
    expect run_command("in/jan.csv -o j.iif") == CommandResult {}
    check_all_or_nothing("in/feb.csv -e in -o j.iif")
  })
}

test "two runs that save at once leave one whole journal" with scenarios {
  with_payouts(
    [january_file, february_file],
    () => check_concurrent("in/jan.csv -o j.iif", "in/feb.csv -e in -o j.iif"),
  )
}
