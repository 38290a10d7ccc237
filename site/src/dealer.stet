// Where a day's storm comes from when no link names one. It's a port so that a test can be dealt
// the storms that it chooses.
import ./rules/storm { Seed, deal_seed }

pub port Dealer {
  deal() -> Seed
}

pub data RandomDealer {}

pub RandomDealer is Dealer {
  fn deal(self) -> Seed { deal_seed() }
}
