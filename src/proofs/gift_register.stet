part of gift_register

spec fn Record.cents_refunded(self) -> Int { @given.refunded + @cover.refunded }

spec fn Record.given_back(self, at: Int) -> Int {
  (@given.stakes + @cover.stakes).get(at)?.refunded else 0
}

spec fn Record.left_in(self, fund: Str) -> Int { @given.left_in(fund) + @cover.left_in(fund) }

proof fn received_is_the_total(sum: Refundable, parts: [Share]) {
  require sum.is_of(parts)
  claim sum.received == cents_in(parts)
}

proof fn record_is_fair(record: Record, at: Int) {
  require 0 <= at < record.gift.given.size + record.gift.cover.size
  claim rules.is_fair_part(record.gift, at, record.given_back(at), record.cents_refunded())

  // The gift is a Refundable, whose own claims then give the proportions.
  received_is_the_total(record.given, record.gift.given)

  // So is its cover.
  received_is_the_total(record.cover, record.gift.cover)
}

proof fn refund_is_recorded(before: Record, after: Record, parts: [Share]) {
  require is_refunded_by(before, after, parts)
  claim rules.comes_from(before.gift, parts)
  claim every at: Int {
    after.given_back(at) == before.given_back(at) + rules.cents_at(parts, at)
  }
}

// Whether `after` differs from `before` by just what this posting refunded.
spec fn is_recorded(before: GiftRegister, after: GiftRegister, posting: Posting) -> Bool {
  (every id: Text? { after.gift(id) == before.gift(id) }) and every id: Text {
    after.cents_refunded(id) == before.cents_refunded(id) + cents_in(posting.refund_of(id))
      and every at: Int {
        after.given_back(id, at)
          == before.given_back(id, at) + rules.cents_at(posting.refund_of(id), at)
      }
  }
}

proof fn recording_keeps_up(
  past: Past,
  before: GiftRegister,
  after: GiftRegister,
  posting: Posting,
) {
  require before.reflects(past) and is_recorded(before, after, posting)
  claim after.reflects(past.then([posting]))
}
