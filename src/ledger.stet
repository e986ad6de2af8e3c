// Works out every year of a history, and follows each loss and credit through them.
import ./carryover { Carryover, Kind }
import ./history { History }
import ./pool { Entry, Pool }
import ./problem { Problem }
import ./tax_year { Credits, Return }
import ./units { NonNegative, Year }

// A return for each year, and the pools as they stand after the last.
pub data Ledger { prepared: List<Return>, losses: Pool, credits: Pool }

pub fn Ledger.carryovers(self) -> List<Carryover> { @losses.carryovers + @credits.carryovers }

// `drafts` has the facts for each year of `history`.
//
// One pass leaves nothing more to change, even with carrybacks. How much loss or credit arises in a
// year depends only on that year's facts, so the pools can hold every amount from the start. What a
// year uses then depends only on what the years before it left.
pub fn compute(history: History, drafts: [Return]) -> Ledger {
  require drafts.size == history.years.size
  claim if succeeds { result.prepared.size == drafts.size }
  claim if succeeds {
    is_backed(result.prepared, history.first_year(), result.losses, result.credits)
  }

  entries = all_entries(history, drafts)
  var losses = Pool(entries.filter(entry => entry.kind is :loss), history.first_year())
  var credits = Pool(entries.filter(entry => entry.kind is :credit(_)), history.first_year())
  var prepared = List<Return>()
  for at, year in history.years {
    invariant prepared.size == at
    invariant losses.next_year == history.first_year() + at
      and credits.next_year == losses.next_year
    invariant is_backed(prepared, history.first_year(), losses, credits)

    prepared.push(year.prepare(drafts[at], edit losses, edit credits))
  }

  Ledger { prepared, losses, credits }
}

// Each return claims exactly what the carried amounts record as used in its year.
spec fn is_backed(prepared: [Return], first_year: Int, losses: Pool, credits: Pool) -> Bool {
  every at, each in prepared {
    each.loss_deduction.units == losses.cents_used_in(first_year + at)
      and each.credits_used.units == credits.cents_used_in(first_year + at)
  }
}

fn all_entries(history: History, drafts: [Return]) -> List<Entry> {
  var entries = List<Entry>()
  for earlier in history.brought_forward {
    entries += entries_of_year(history, earlier.origin, earlier.loss, earlier.credits)
  }

  for at, draft in drafts {
    entries += entries_of_year(history, history.years[at].year, draft.loss(), draft.credits_earned)
  }

  entries
}

// Credits are listed by name, so that the order in which they were typed can't decide a tie.
fn entries_of_year(
  history: History,
  origin: Year,
  loss: NonNegative,
  credits: Credits,
) -> List<Entry> {
  var entries = List<Entry>()
  if loss > 0 { entries.push(entry_for(history, :loss, origin, loss)) }
  for name in credits.keys().sorted() {
    if credits[name] > 0 {
      entries.push(entry_for(history, :credit(name), origin, credits[name]))
    }
  }

  entries
}

fn entry_for(history: History, kind: Kind, origin: Year, amount: NonNegative) -> Entry {
  window = history.rules.window(kind, origin) else fail Problem.no_rule(kind, origin)

  // A year that wasn't given might use the amount first, and later years would then claim too much.
  if window.first < history.first_year() <= origin and not history.skip_earlier_years {
    fail Problem.needs_earlier_years(kind, origin, window.first)
  }

  Entry { kind, origin, window, amount }
}
