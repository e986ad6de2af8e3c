// Facts about the promises that several proofs need.
import ./amendment { Correction }
import ./carryover { Carryover, Kind }
import ./history { History }
import ./promises {
  are_equal, cents_arisen, credits_in, have_same_facts, is_amended, is_worked_out, losses_in,
}
import ./tax_year { Return }

// What arises in a year depends on its facts alone.
pub proof fn only_facts_arise(history: History, a: [Return], b: [Return]) {
  require have_same_facts(a, b)
  claim every kind: Kind, origin: Int {
    cents_arisen(history, a, kind, origin) == cents_arisen(history, b, kind, origin)
  }
}

pub proof fn kinds_come_apart(losses: [Carryover], credits: [Carryover]) {
  require every each in losses { each.kind is :loss }
  require every each in credits { each.kind is :credit(_) }
  claim identical(losses_in(losses + credits), losses)
  claim identical(credits_in(losses + credits), credits)
}

// Equal returns may still differ in the order of their credits, which makes no difference.
pub proof fn equal_returns_are_worked_out(
  history: History,
  a: [Return],
  b: [Return],
  carryovers: [Carryover],
) {
  require are_equal(a, b), is_worked_out(history, a, carryovers)
  claim is_worked_out(history, b, carryovers)

  only_facts_arise(history, a, b)
}

pub proof fn equal_returns_have_same_facts(a: [Return], b: [Return]) {
  require are_equal(a, b)
  claim have_same_facts(b, a)
}

pub proof fn same_facts_are_amended(
  history: History,
  corrections: [Correction],
  a: [Return],
  b: [Return],
) {
  require have_same_facts(b, a), is_amended(history, corrections, a)
  claim is_amended(history, corrections, b)
}
