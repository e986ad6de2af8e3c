// What a right answer is, in terms of the input. Only claims use these, and none of them is run.
import ./carryover { Carryover, Kind }
import ./history { History }
import ./pool { Entry, entries_of }
import ./tax_year { Credits, Return, cents_of_credit }

// Picks one kind's amount from a year's loss and credits.
pub spec fn cents_of_kind(kind: Kind, cents_lost: Int, credits: Credits) -> Int {
  match kind {
    :loss => max(cents_lost, 0)
    :credit(name) => cents_of_credit(credits, name)
  }
}

// How much of a kind arose in the year `origin`. `sheets` has one for each year of `history`.
pub spec fn cents_arisen(history: History, sheets: [Return], kind: Kind, origin: Int) -> Int {
  if sheets.get(origin - history.years[0].year) is some(sheet) {
    return cents_of_kind(kind, sheet.deductions.units - sheet.income.units, sheet.credits_earned)
  }

  earlier = history.brought_forward.first_where(each => each.origin == origin) else return 0
  cents_of_kind(kind, earlier.loss.units, earlier.credits)
}

pub spec fn times_listed(entries: [Entry], kind: Kind, origin: Int) -> Int {
  entries.count(entry => entry.kind == kind and entry.origin == origin)
}

// Each loss and credit is listed once, at its full amount and with its rule's window. Nothing else
// is.
pub spec fn lists_each_once(history: History, sheets: [Return], entries: [Entry]) -> Bool {
  (every kind: Kind, origin: Int {
    times_listed(entries, kind, origin) == Int(cents_arisen(history, sheets, kind, origin) > 0)
  })
    and every entry in entries {
      entry.amount.units == cents_arisen(history, sheets, entry.kind, entry.origin)
        and history.rules.gives(entry.kind, entry.origin, entry.window)
    }
}
