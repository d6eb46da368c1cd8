// How funds are spelled and checked, without a list and then with --funds.
import server/scenarios { CommandResult, read_file, run_command, write_file }
import ../main { journal_of, refusal, with_payouts, write_payout }
import ../model { FundList, Plans, Settlings }
import ./fixtures { february, gift_to, january_file, three_funds }
import ./model_runs { paths_of, write_modeled }

test "a refund's fund is spelled as its gift's was" with scenarios {
  with_payouts([january_file], () => {
    write_payout("in/feb.csv", february.replace("-15", "-10") + "\ngift,g3,,5,,WATER,")
    expect run_command("in/jan.csv").stdout.contains("Donations\tWater")
    expect run_command("in/feb.csv -e in").stdout.contains("Donation Refunds\tWater")
  })
}

// A gift to one fund, in a deposit of its own. The file's name begins with `file`.
data TypedGift { spelling: Typing, file: u8, is_same_day: Bool }

type TypedGifts = List<TypedGift> where it.size <= 5

table Typing | text: Str {
  usual      | "École"
  lower      | "école"
  upper      | "ÉCOLE"
  two_marks  | "E\u{301}cole"
}

test "every journal spells a fund as the first did, whatever the files are named" (
  gifts: TypedGifts,
) with scenarios {
  with_payouts([], () => {
    var day = 1
    for at, gift in gifts {
      if not gift.is_same_day { day += 1 }
      file = "in/{gift.file}-{at}.csv"
      deposit = "deposit,d{9 - day}{at},2027-01-0{day},5,,,"
      write_payout(file, "gift,g{at},,5,,{gift.spelling.text},\n{deposit}")
      expect run_command("{file} -e in").stdout.contains(gifts[0].spelling.text)
    }
  })
}

test "a bad list of funds is refused before any payout file is looked at" with scenarios {
  command = "{each("good.csv", "typo.csv", "gone.csv", "good.csv -e gone")} --funds funds.txt"
  with_payouts([("good.csv", gift_to("Water")), ("typo.csv", gift_to("Watr"))], () => {
    expect run_command(command) == refusal(2, "funds.txt: no such file or folder")
    write_file("funds.txt", [0xe9])
    expect run_command(command) == refusal(2, "funds.txt: the file isn't UTF-8")
    write_file("funds.txt", "General\n=Water\n")
    expect run_command(command) == refusal(
      2,
      "funds.txt: line 2: a fund's name can't be blank, hold a control character, "
        + "or begin with =, +, - or @",
    )
    write_file("funds.txt", three_funds + "School\n")
    expect run_command(command)
      == refusal(2, "funds.txt: line 4: School is already listed, as School")
    write_file("funds.txt", "School\nWater\n")
    expect run_command(command)
      == refusal(2, "funds.txt: the general fund, General, isn't listed (see --general-fund)")
    write_file("funds.txt", three_funds)
    expect run_command("{command} --general-fund Any -o j.iif")
      == refusal(2, "funds.txt: the general fund, Any, isn't listed (see --general-fund)")
    expect read_file("j.iif") is none
  })
}

test "--funds can't be given twice" with scenarios {
  again = each("--funds two.txt", "--funds=two.txt", "--funds one.txt")
  with_payouts([january_file], () => {
    write_file("one.txt", three_funds)
    write_file("two.txt", "Food\n" + three_funds)
    expect run_command("in/jan.csv --funds one.txt {again} --out one.txt")
      == refusal(2, "--funds can be given only once")
    expect read_file("one.txt") == three_funds
  })
}

test "a mistyped fund is refused, and nothing is written" with scenarios {
  name = each("Watr", "Water 60%, School 40%", "-Water")
  with_payouts([("a.csv", gift_to("\"{name}\""))], () => {
    write_file("funds.txt", three_funds)
    refused = refusal(1, "a.csv: line 3: \"{name}\" isn't on the list of funds")
    expect run_command("a.csv --funds funds.txt") == refused
    expect run_command("a.csv --funds funds.txt --out j.iif") == refused
    expect read_file("j.iif") is none
  })
}

test "an unlisted fund is refused even in an earlier file, and with a part of zero" with scenarios {
  with_payouts([("a.csv", gift_to("Water"))], () => {
    write_file("funds.txt", three_funds)
    write_payout(
      "late.csv",
      "deposit,po_0,2027-01-02,10.00,,,\ngift,g0,,10.00,,Water=100%;Organ=0%,",
    )
    expect run_command("a.csv --funds funds.txt --earlier late.csv")
      == refusal(1, "late.csv: line 3: \"Organ\" isn't on the list of funds")
  })
}

test "with a list, an older file that turns up late doesn't respell a fund" with scenarios {
  with_payouts([("old/a.csv", gift_to("Water"))], () => {
    write_file("funds.txt", three_funds)
    write_payout("old/late.csv", "deposit,po_0,2027-01-02,10.00,,,\ngift,g0,,10.00,,WATER,")
    write_payout("b.csv", "deposit,po_2,2027-01-05,-80.00,,,\nrefund,r1,,-80.00,g1,,")
    entry = """
      TRNS|GENERAL JOURNAL|01/05/2027|Checking||-80.00|po_2|Deposit po_2
      SPL|GENERAL JOURNAL|01/05/2027|Donation Refunds|Water|80.00|po_2|Refunds
      ENDTRNS
      """
    expect run_command("b.csv --funds funds.txt --earlier old")
      == CommandResult { stdout: journal_of([entry]) }
  })
}

test "the journal spells each fund as the list does, the general fund too" with scenarios {
  lines = """
    deposit,po_1,2027-01-04,24.40,,,
    gift,g1,,10.01,,"water=50%;ROOF, EAST=50%",
    fee,f1,,-0.61,g1,,
    gift,g2,,20.00,,,
    refund,r1,,-5.00,g9,,
    """
  entry = """
    TRNS|GENERAL JOURNAL|01/04/2027|Checking||24.40|po_1|Deposit po_1
    SPL|GENERAL JOURNAL|01/04/2027|Donations|Roof, east|-5.00|po_1|Gifts
    SPL|GENERAL JOURNAL|01/04/2027|Processing Fees|Roof, east|0.30|po_1|Processing fees
    SPL|GENERAL JOURNAL|01/04/2027|Donations|Unrestricted|-20.00|po_1|Gifts
    SPL|GENERAL JOURNAL|01/04/2027|Donations|Water|-5.01|po_1|Gifts
    SPL|GENERAL JOURNAL|01/04/2027|Processing Fees|Water|0.31|po_1|Processing fees
    SPL|GENERAL JOURNAL|01/04/2027|Held for Review||5.00|po_1|Held for review: refund r1 for gift g9 (no known gift)
    ENDTRNS
    """
  with_payouts([("a.csv", lines)], () => {
    write_file("funds.txt", "\u{feff}Roof, east\r\n\r\n  Water \r\nSchool\r\nUnrestricted")
    expect run_command("a.csv --funds funds.txt --general-fund unrestricted") == CommandResult {
      exit_code: 3,
      stdout: journal_of([entry]),
      stderr: "payout-journal: deposit po_1: -5.00 held for review: refund r1 for gift g9 (no known gift)\n",
    }

    write_payout("fees.csv", "deposit,po_2,2027-01-05,-1,,,\nfee,f2,,-1,,,")
    expect run_command("fees.csv --funds funds.txt --general-fund unrestricted").stdout
      .contains("Processing Fees\tUnrestricted\t1.00")
  })
}

test "the funds come in order of their listed names, and not in the list's order" with scenarios {
  with_payouts([("a.csv", gift_to("école=25;Île=25;WATER=25;School=25"))], () => {
    write_file("funds.txt", "Île\nWater\nÉcole\nGeneral\nschool\n")
    lines = run_command("a.csv --funds funds.txt").stdout.lines()
    expect lines[4..8].map(line => line.split('\t').list()[4]).join(" ") == "school Water École Île"
  })
}

test "every journal spells a fund as the list does, in whatever order the files arrive" (
  listed: Typing,
  gifts: TypedGifts,
) with scenarios {
  with_payouts([], () => {
    write_file("funds.txt", "General\n{listed.text}\n")
    for at, gift in gifts {
      deposit = "deposit,d{at},2027-01-0{1 + gift.file % 9},5,,,"
      write_payout("in/{at}.csv", "gift,g{at},,5,,{gift.spelling.text},\n{deposit}")
      expect run_command("in/{at}.csv -e in --funds funds.txt").stdout.contains("\t{listed.text}\t")
    }
  })
}

test "a name with a dotless or a dotted i matches itself in another case" with scenarios {
  lines = "deposit,po_1,2027-03-01,120.00,,,\ngift,g1,,100.00,,IŞIK,\ngift,g2,,20.00,g2,izmir,"
  entry = """
    TRNS|GENERAL JOURNAL|03/01/2027|Checking||120.00|po_1|Deposit po_1
    SPL|GENERAL JOURNAL|03/01/2027|Donations|Okul|-100.00|po_1|Gifts
    SPL|GENERAL JOURNAL|03/01/2027|Donations|İzmir|-20.00|po_1|Gifts
    ENDTRNS
    """
  with_payouts([("a.csv", lines)], () => {
    write_file("funds.txt", "General\nIşık\nİzmir\nOkul\n")
    expect run_command("a.csv --funds funds.txt --close 2027-03-01:Işık=Okul")
      == CommandResult { stdout: journal_of([entry]) }
    expect run_command("a.csv --close 2027-03-01:Işık=Okul").stdout.contains("\tOkul\t-100.00\t")

    write_file("funds.txt", "General\nKır\nKir\n")
    expect run_command("a.csv --funds funds.txt")
      == refusal(2, "funds.txt: line 3: Kir is already listed, as Kır")
  })
}

// Posts all the payouts but the first `earlier`, with the list and without it. The list lacks the
// fund `left_out`, if there is one.
fn check_with_list(
  plans: Plans,
  list: FundList,
  earlier: u8,
  left_out: Text? = none,
  settlings: Settlings = [],
) {
  payouts = model.payouts_for(plans, settlings)
  if payouts.is_empty() { return }
  write_modeled(payouts)

  write_file("funds.txt", list.written(left_out))

  posted = paths_of(payouts[Int(earlier) % payouts.size..])
  without = run_command("{posted} -e in")
  expect without.exit_code is 0 | 3
  faults = payouts.filter_map(payout => {
    (place, name) = try payout.first_naming(try left_out)
    "in/{payout.id}.csv: {place}: \"{name}\" isn't on the list of funds"
  })

  expect run_command("{posted} -e in --funds funds.txt")
    == if faults is [first, ..] {
      refusal(1, first)
    } else {
      CommandResult { ..without, stdout: list.respell(without.stdout) }
    }
}

test "a list changes nothing in a run but how the funds are spelled" (
  plans: Plans,
  list: FundList,
  earlier: u8,
) with scenarios {
  with_payouts([], () => check_with_list(plans, list, earlier))
}

test "a list moves no odd cent of a divided gift, or of its fees and refunds" (
  gift: model.BusyGift,
  list: FundList,
  earlier: u8,
) with scenarios {
  with_payouts([], () => check_with_list(gift.plans(), list, earlier))
}

test "a run is refused just if a gift in any of its files names an unlisted fund" (
  plans: Plans,
  list: FundList,
  earlier: u8,
) with scenarios {
  left_out = each("A", "B", "C")
  with_payouts([], () => check_with_list(plans, list, earlier, left_out))
}

test "a list spells and checks a settlement's funds, and moves none of its cents" (
  gift: model.BusyGift,
  settlings: Settlings,
  list: FundList,
  earlier: u8,
) with scenarios {
  (plans, left_out) = (gift.plans_with_held_lines(), each<Text?>(none, "C"))
  with_payouts([], () => check_with_list(plans, list, earlier, left_out, settlings))
}
