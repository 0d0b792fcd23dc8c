// Adds up the shares: what each crew is owed, and what it bears.
import ./charges { Charge }
import ./fault { Bearer, Share }
import ./rates { Money, TooLarge }

pub data Account {
  owed: Money = 0,      // What other crews and the builder bear of this crew's visits.
  charged: Money = 0,   // What it bears of other crews' visits.
  absorbed: Money = 0,  // What it bears of its own.
}

pub fn Account.net(self) -> Money {
  claim result.units == @owed.units - @charged.units

  @owed - @charged
}

pub type Ledger {
  pub readonly total: Money = 0,
  pub readonly builders_part: Money = 0,
  pub readonly accounts: Map<Text, Account> = Map(),
}
  // The crews' Net figures add up to what the builder bears.
  claim @accounts.values().sum(account => account.owed.units - account.charged.units)
    == @builders_part.units

type Column = owed | charged | absorbed

spec fn figure(accounts: Map<Text, Account>, crew: Str, column: Column) -> Int {
  account = accounts.get(crew) else return 0
  match column {
    :owed => account.owed.units
    :charged => account.charged.units
    :absorbed => account.absorbed.units
  }
}

// What a share of one of `visitor`'s visits adds to a crew's figure.
spec fn entry(share: Share, visitor: Str, crew: Str, column: Column) -> Int {
  bears_it = share.bearer is :crew(name) and name == crew
  counts = match column {
    :owed => visitor == crew and not bears_it
    :charged => visitor != crew and bears_it
    :absorbed => visitor == crew and bears_it
  }

  if counts { share.amount.units } else { 0 }
}

spec fn entries(priced: [Charge], crew: Str, column: Column) -> Int {
  priced.sum(
    charge => charge.shares.sum(share => entry(share, charge.finding.visit.crew, crew, column))
  )
}

pub fn Ledger.new(priced: [Charge]) -> Ledger {
  claim if succeeds {
    result.total.units == priced.sum(charge => charge.cost.units)
  }

  claim if succeeds {
    result.builders_part.units == priced.sum(charge => {
      charge.shares.sum(share => if share.bearer is :builder { share.amount.units } else { 0 })
    })
  }

  claim if succeeds {
    every crew: Text {
      every column: Column {
        figure(result.accounts, crew, column) == entries(priced, crew, column)
      }
    }
  }

  var ledger = Ledger {}
  for done, charge in priced {
    invariant every crew: Text {
      every column: Column {
        figure(ledger.accounts, crew, column) == entries(priced[..done], crew, column)
      }
    }

    // Every other sum is a part of this one, so none can overflow.
    ledger.total = ledger.total.checked_add(charge.cost) else fail TooLarge {}
    visitor = charge.finding.visit.crew
    for posted, share in charge.shares {
      invariant every crew: Text {
        every column: Column {
          figure(ledger.accounts, crew, column)
            == entries(priced[..done], crew, column)
              + charge.shares[..posted].sum(each => entry(each, visitor, crew, column))
        }
      }

      ledger.post(visitor, share)
    }
  }

  ledger
}

// Enters a share of one of `visitor`'s visits.
fn Ledger.post(edit self, visitor: Str, share: Share) {
  claim every crew: Text {
    every column: Column {
      figure(@accounts, crew, column)
        == figure(old @accounts, crew, column) + entry(share, visitor, crew, column)
    }
  }

  match share.bearer {
    :crew(name) if name == visitor => @account(name).absorbed += share.amount
    :crew(name) => {
      @account(visitor).owed += share.amount
      @account(name).charged += share.amount
    }
    :builder => {
      @account(visitor).owed += share.amount
      @builders_part += share.amount
    }
  }
}

fn Ledger.account(edit self, crew: Str) -> edit Account {
  @accounts.get_or_insert(crew, Account {})
}
