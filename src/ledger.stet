// Adds up the shares: what each crew is owed, and what it bears.
import ./charges { Charge }
import ./fault { Share }
import ./rates { Money, TooLarge }

pub data Account {
  owed: Money = 0,      // What other crews and the builder bear of this crew's visits.
  charged: Money = 0,   // What it bears of other crews' visits.
  absorbed: Money = 0,  // What it bears of its own.
}

pub fn Account.net(self) -> Money { @owed - @charged }

pub type Ledger {
  pub readonly total: Money = 0,
  pub readonly builders_part: Money = 0,
  pub readonly accounts: Map<Text, Account> = Map(),
}

pub fn Ledger.new(priced: [Charge]) -> Ledger {
  var ledger = Ledger {}
  for charge in priced {
    // Every other sum is a part of this one, so none can overflow.
    ledger.total = ledger.total.checked_add(charge.cost) else fail TooLarge {}
    for share in charge.shares { ledger.post(charge.finding.visit.crew, share) }
  }

  ledger
}

// Enters a share of one of `visitor`'s visits.
fn Ledger.post(edit self, visitor: Str, share: Share) {
  match share.bearer {
    :crew(name) if name == visitor => @account(name).absorbed += share.amount
    :crew(name) => {
      @account(visitor).owed += share.amount
      @account(name).charged += share.amount
    }
    :builder => {
      @account(visitor).owed += share.amount
      @builders_part += share.amount
    }
  }
}

fn Ledger.account(edit self, crew: Str) -> edit Account {
  @accounts.get_or_insert(crew, Account {})
}
