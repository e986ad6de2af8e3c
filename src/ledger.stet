// Works out every year of a history, and follows each loss and credit through them.
import ./carryover { Carryover, Kind }
import ./credits { Allowance, caps_of, place }
import ./history { History }
import ./lemmas
import ./loss_pool { LossPool }
import ./problem { Problem }
import ./promises {
  are_credits_carried, cannot_carry, caps_on_credits, cents_arisen, cents_of_kind, credits_in,
  have_same_facts, is_right_entry, is_unused_before, is_worked_out, lists_each_once, names_cut_off,
  none_is_cut_off, reaches_unknown_year, stops_carrying, times_listed,
}
import ./queue {
  Entry, cents_used, entries_of, is_by_name, is_by_priority, is_oldest_first, is_up_to_date,
  line_up,
}
import ./tax_year { Assessment, Credits, Return }
import ./units { NonNegative, Year }

// A return for each year, and each loss and then each credit as they stand after the last.
pub data Ledger { prepared: List<Return>, carryovers: List<Carryover> }

// The ledger has the facts in `drafts`, and all else in it follows from them.
pub spec fn Ledger.follows_from(self, history: History, drafts: [Return]) -> Bool {
  have_same_facts(@prepared, drafts) and is_worked_out(history, @prepared, @carryovers)
}

// As `compute`, but it also refuses a credit that would go back to a year that wasn't given.
pub fn compute_for_filing(history: History, take drafts: List<Return>) -> Ledger {
  require drafts.size == history.years.size
  claim never panics
  claim if succeeds { result.follows_from(history, old drafts) }
  claim if succeeds { none_is_cut_off(history, credits_in(result.carryovers)) }
  claim if fails problem {
    cannot_carry(history, old drafts, problem)
      or any sheets: List<Return>, carryovers: List<Carryover> {
        have_same_facts(sheets, old drafts)
          and is_worked_out(history, sheets, carryovers)
          and names_cut_off(history, credits_in(carryovers), problem)
      }
  }

  ledger = compute(history, drafts)
  check_carrybacks(history, ledger.carryovers)
  ledger
}

// `drafts` has the facts for each year of `history`. A credit's carryback passes over the years
// before the first.
//
// One pass for the losses and one for the credits leave nothing more to change. How much arises in
// a year depends only on that year's facts, and credits change no year's tax before credits.
pub fn compute(history: History, take drafts: List<Return>) -> Ledger {
  require drafts.size == history.years.size
  claim never panics
  claim if succeeds { result.follows_from(history, old drafts) }
  claim if fails problem { cannot_carry(history, old drafts, problem) }

  entries = all_entries(history, drafts)
  var losses = LossPool(entries.filter(entry => entry.kind is :loss), history.first_year())
  credit_queue = line_up(entries.filter(entry => entry.kind is :credit(_)), history.first_year())
  spec first_losses = entries_of(losses.carryovers)
  spec first_credits = entries_of(credit_queue)
  prove is_by_priority(first_losses) and is_by_priority(first_credits)
  prove is_permutation(first_losses + first_credits, entries)
  prove lists_each_once(history, drafts, first_losses + first_credits)
  proof lemmas.windows_cover_origins(history, drafts, first_losses, first_credits)

  assessments = assess_years(history, drafts, edit losses)
  var prepared = drafts
  credits = complete_returns(history, edit prepared, assessments, credit_queue)

  spec carryovers = losses.carryovers + credits
  prove every entry in first_losses { entry.kind is :loss }
  prove every entry in first_credits { entry.kind is :credit(_) }
  prove every each in losses.carryovers { each.kind is :loss }
  prove every each in credits { each.kind is :credit(_) }
  proof lemmas.kinds_come_apart(losses.carryovers, credits)
  prove identical(entries_of(carryovers), first_losses + first_credits)
  prove have_same_facts(old drafts, prepared)
  proof lemmas.only_facts_arise(history, old drafts, prepared)
  prove lists_each_once(history, prepared, entries_of(carryovers))
  Ledger { prepared, carryovers: losses.carryovers + credits }
}

// Deducts the losses, which gives each year's tax before credits.
fn assess_years(history: History, drafts: [Return], edit losses: LossPool) -> List<Assessment> {
  proved require drafts.size == history.years.size, losses.next_year == history.years[0].year
  proved require is_unused_before(losses.carryovers, history.years[0].year)
  claim never panics
  claim result.size == drafts.size and losses.next_year == history.years[0].year + drafts.size
  claim identical(entries_of(losses.carryovers), entries_of(old losses.carryovers))
  claim is_unused_before(losses.carryovers, history.years[0].year)
  claim every at, lines in result {
    history.years[at].is_assessed(drafts[at], lines, losses.carryovers)
  }

  var assessments = List<Assessment>()
  for at, year in history.years { assessments.push(year.assess(drafts[at], edit losses)) }

  assessments
}

// Fills in each return's lines, with the credits taken off its tax. Returns the credits as they
// stand after the last year.
fn complete_returns(
  history: History,
  edit sheets: List<Return>,
  assessments: [Assessment],
  queue: List<Carryover>,
) -> List<Carryover> {
  proved require sheets.size == history.years.size, assessments.size == sheets.size
  proved require is_oldest_first(queue), is_by_priority(entries_of(queue))
  proved require every each in queue {
    each.is_unused() and is_up_to_date(each, history.years[0].year)
  }

  proved require every entry in entries_of(queue) { entry.window.covers(entry.origin) }
  claim never panics
  claim identical(entries_of(result), entries_of(queue))
  claim are_credits_carried(result, caps_on_credits(history, sheets), history.years[0].year)
  claim have_same_facts(sheets, old sheets) and every at, sheet in sheets {
    sheet.loss_deduction == assessments[at].loss_deduction
      and sheet.tax.units + sheet.credits_used.units == assessments[at].tax_before_credits.units
      and sheet.credits_used.units == cents_used(result, history.years[at].year)
  }

  first_year = history.first_year()
  var allowances = List<Allowance>()
  for at, year in history.years {
    invariant allowances.size == at and every done, each in allowances {
      history.years[done].allows(each, assessments[done].tax_before_credits)
    }

    allowances.push(year.allowance_for_credits(assessments[at].tax_before_credits))
  }

  placement = place(queue, first_year, allowances)
  for at, used in placement.used {
    sheets[at].loss_deduction = assessments[at].loss_deduction
    sheets[at].credits_used = used
    sheets[at].tax = assessments[at].tax_before_credits - used
  }

  prove identical(caps_on_credits(history, sheets), caps_of(allowances))
  proof lemmas.placed_credits_are_carried(queue, placement.credits, caps_of(allowances), first_year)
  placement.credits
}

// A year that wasn't given might use what a credit's own year leaves, and later years would then
// claim too much.
fn check_carrybacks(history: History, carryovers: [Carryover]) {
  claim succeeds == none_is_cut_off(history, credits_in(carryovers))
  claim if fails problem { names_cut_off(history, credits_in(carryovers), problem) }

  for each in carryovers {
    if each.kind is :credit(_)
        and lacks_year(history, each.origin, each.window.first)
        and not each.is_spent_in_own_year() {
      fail Problem.needs_earlier_years(each.kind, each.origin, each.window.first)
    }
  }
}

// Whether a carryback from `origin` to `back_to` would reach a year that wasn't given or skipped.
fn lacks_year(history: History, origin: Year, back_to: Int) -> Bool {
  back_to < history.first_year() <= origin and not history.skip_earlier_years
}

fn all_entries(history: History, drafts: [Return]) -> List<Entry> {
  proved require drafts.size == history.years.size
  claim if fails problem { cannot_carry(history, drafts, problem) }
  claim if succeeds {
    lists_each_once(history, drafts, result) and is_by_name(result)
  }

  var entries = List<Entry>()
  for at, earlier in history.brought_forward {
    invariant is_listed_before(history, drafts, entries, next_origin(history, at))

    entries += entries_of_year(history, earlier.origin, earlier.loss, earlier.credits)
  }

  for at, draft in drafts {
    invariant is_listed_before(history, drafts, entries, history.years[0].year + at)

    entries += entries_of_year(history, history.years[at].year, draft.loss(), draft.credits_earned)
  }

  entries
}

// The year that comes next, after `done` of those that amounts are brought forward from.
spec fn next_origin(history: History, done: Int) -> Int {
  if history.brought_forward.get(done) is some(earlier) {
    earlier.origin
  } else {
    history.years[0].year
  }
}

// `lists_each_once`, for just the amounts that arose before `year`.
spec fn is_listed_before(history: History, drafts: [Return], entries: [Entry], year: Int) -> Bool {
  (every kind: Kind, origin: Int {
    times_listed(entries, kind, origin)
      == Int(origin < year and cents_arisen(history, drafts, kind, origin) > 0)
  })
    and is_by_name(entries)
    and every entry in entries {
      entry.origin < year and is_right_entry(history, drafts, entry)
    }
}

// Credits are listed by name, so that the order in which they were typed can't decide a tie.
fn entries_of_year(
  history: History,
  origin: Year,
  loss: NonNegative,
  credits: Credits,
) -> List<Entry> {
  claim if fails problem {
    any kind: Kind {
      cents_of_kind(kind, loss.units, credits) > 0
        and stops_carrying(history, problem, kind, origin)
    }
  }

  claim if succeeds { is_by_name(result) }
  claim if succeeds {
    every kind: Kind, year: Int {
      times_listed(result, kind, year)
        == Int(year == origin and cents_of_kind(kind, loss.units, credits) > 0)
    }
  }

  claim if succeeds {
    every entry in result {
      entry.origin == origin
        and entry.amount.units == cents_of_kind(entry.kind, loss.units, credits)
        and history.rules.gives(entry.kind, origin, entry.window)
        and not (entry.kind is :loss and reaches_unknown_year(history, origin, entry.window.first))
    }
  }

  var entries = List<Entry>()
  if loss > 0 { entries.push(entry_for(history, :loss, origin, loss)) }
  names = credits.keys().sorted()

  // A Map's keys all differ, so no credit is listed twice.
  prove every j in 0..names.size {
    every i in 0..j { names[i] != names[j] }
  }

  prove every j in 0..names.size {
    every i in 0..j { names[i] < names[j] }
  }

  for at, name in names {
    invariant is_by_name(entries)
    invariant every entry in entries {
      if entry.kind is :credit(other) { names[..at].has(other) }
    }

    invariant every kind: Kind, year: Int {
      is_done = if kind is :credit(other) { names[..at].has(other) } else { true }
      times_listed(entries, kind, year)
        == Int(is_done and year == origin and cents_of_kind(kind, loss.units, credits) > 0)
    }

    if credits[name] > 0 {
      entries.push(entry_for(history, :credit(name), origin, credits[name]))
    }
  }

  entries
}

fn entry_for(history: History, kind: Kind, origin: Year, amount: NonNegative) -> Entry {
  claim if fails problem { stops_carrying(history, problem, kind, origin) }

  window = history.rules.window(kind, origin) else fail Problem.no_rule(kind, origin)

  // A year that wasn't given might use the loss first, and later years would then claim too much.
  if kind is :loss and lacks_year(history, origin, window.first) {
    fail Problem.needs_earlier_years(kind, origin, window.first)
  }

  Entry { kind, origin, window, amount }
}
