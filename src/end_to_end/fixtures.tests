// The files, and the answers to them, that several subjects' tests share.

pub const january = """
  deposit,d1,2027-01-08,139.71,,,
  gift,g1,,103.00,,Water=60%;School=40%,3.00
  fee,f1,,-3.29,g1,,
  gift,g2,,50.00,,,
  reserve,h1,,-10.00,,,
  """

pub const february = """
  deposit,d2,2027-02-08,-15.00,,,
  refund,r1,,-25.00,g1,,
  reserve,h2,,10.00,,,
  """

pub const january_file: (Str, Str) = ("in/jan.csv", january)
pub const february_file: (Str, Str) = ("in/feb.csv", february)

pub const january_entry = """
  TRNS|GENERAL JOURNAL|01/08/2027|Checking||139.71|d1|Deposit d1
  SPL|GENERAL JOURNAL|01/08/2027|Donations|General|-50.00|d1|Gifts
  SPL|GENERAL JOURNAL|01/08/2027|Donations|School|-40.00|d1|Gifts
  SPL|GENERAL JOURNAL|01/08/2027|Fees Covered by Donors|School|-1.20|d1|Added by donors to cover fees
  SPL|GENERAL JOURNAL|01/08/2027|Processing Fees|School|1.32|d1|Processing fees
  SPL|GENERAL JOURNAL|01/08/2027|Donations|Water|-60.00|d1|Gifts
  SPL|GENERAL JOURNAL|01/08/2027|Fees Covered by Donors|Water|-1.80|d1|Added by donors to cover fees
  SPL|GENERAL JOURNAL|01/08/2027|Processing Fees|Water|1.97|d1|Processing fees
  SPL|GENERAL JOURNAL|01/08/2027|Processor Reserve||10.00|d1|Processor's reserve: h1 held back
  ENDTRNS
  """

pub const february_entry = """
  TRNS|GENERAL JOURNAL|02/08/2027|Checking||-15.00|d2|Deposit d2
  SPL|GENERAL JOURNAL|02/08/2027|Donation Refunds|School|10.00|d2|Refunds
  SPL|GENERAL JOURNAL|02/08/2027|Donation Refunds|Water|15.00|d2|Refunds
  SPL|GENERAL JOURNAL|02/08/2027|Processor Reserve||-10.00|d2|Processor's reserve: h2 released
  ENDTRNS
  """

pub const three_funds = "General\nSchool\nWater\n"

// A payout with one gift of 100.00, which is on line 3.
pub fn gift_to(funds_cell: Str) -> Text {
  "deposit,po_1,2027-01-04,100.00,,,\ngift,g1,,100.00,,{funds_cell},"
}

pub const first_gift =
  "deposit,po_1,2027-01-04,103.00,,,\ngift,g1,,103.00,,Water=60%;School=40%,3.00"

pub const mistyped =
  "deposit,po_2,2027-02-01,-45.01,,,\nrefund,r1,,-30.00,G1,,\nfee,f7,,-15.01,G1,,"

pub const full_refund = "deposit,po_3,2027-03-01,-103.00,,,\nrefund,r2,,-103.00,g1,,"

// The folder `old` has a gift, and a refund and a fee that are held since they mistype its id.
pub const held_files: [(Str, Str)] = [("old/a.csv", first_gift), ("old/b.csv", mistyped)]

pub const r1_is_held =
  "deposit po_2: -30.00 held for review: refund r1 for gift G1 (no known gift)\n"

pub const f7_is_held = "deposit po_2: -15.01 held for review: fee f7 for gift G1 (no known gift)\n"
