// Works out what each of several corrections adds to the net balance.
import ./amendment { Corrections }
import ./balances { list_changes, net_balance }
import ./history { History }
import ./ledger
import ./lemmas
import ./promises {
  are_right_shares, are_share_years, cannot_carry, cents_shared, filed_returns, is_amended_through,
  is_balance_through,
}
import ./ripple { Share }
import ./tax_year { Return }
import ./units { Money, Year }

// The year of each share, in order.
pub fn share_years(corrections: Corrections, is_miscalculated: Bool) -> List<Year?> {
  claim are_share_years(corrections, is_miscalculated, result)

  var years: List<Year?> = if is_miscalculated { [none] } else { [] }
  for year in corrections.map(correction => correction.year).sorted() { years.push(year) }
  years
}

// `amended` has every year's facts with all of the corrections made.
pub fn list_shares(history: History, amended: [Return], years: [Year?]) -> List<Share> {
  proved require amended.size == history.years.size
  claim never panics
  claim if succeeds { result.map(share => share.year) == years }
  claim if succeeds { are_right_shares(history, amended, result) }
  claim if fails problem {
    cannot_carry(history, filed_returns(history), problem)
      or cannot_carry(history, amended, problem)
  }

  proof lemmas.balance_is_possible(history.years, amended, history.years.size)
  var shares = List<Share>(), so_far: Money = 0
  for year in years {
    invariant so_far.units == cents_shared(shares) and are_right_shares(history, amended, shares)
    invariant lemmas.is_possible_balance(history.years, history.years.size, so_far.units)

    // The share with no year is for the miscalculations alone. Every Year is later than 0, so the
    // balance through 0 has no correction in it.
    with_this = balance_through(history, amended, year else 0)
    shares.push(Share { year, balance: with_this - so_far })
    so_far = with_this
  }

  shares
}

// The net balance with only the corrections up to the year `last`. That's never filed, so a
// credit's carryback to before the first year is no reason to refuse it.
fn balance_through(history: History, amended: [Return], last: Int) -> Money {
  proved require amended.size == history.years.size
  claim never panics
  claim if succeeds { is_balance_through(history, amended, last, result.units) }
  claim if succeeds {
    lemmas.is_possible_balance(history.years, history.years.size, result.units)
  }

  claim if fails problem {
    cannot_carry(history, filed_returns(history), problem)
      or cannot_carry(history, amended, problem)
  }

  drafts = List.filled_by(amended.size, at => if history.years[at].year <= last {
    amended[at]
  } else {
    history.years[at].filed
  })

  // Any amount that's refused here also arises in the filed returns or in the amended ones.
  proof lemmas.arises_in_one_or_the_other(history, amended, last, drafts)
  worked_out = ledger.compute(history, drafts)
  proof lemmas.balance_is_possible(history.years, worked_out.prepared, history.years.size)
  net_balance(list_changes(history.years, worked_out.prepared))
}
