// One year's law and return, and the arithmetic of that return.

pub module

import ./brackets { Brackets, cents_of_tax, tax_on }
import ./carryover { Carryover }
import ./credits { Allowance }
import ./loss_pool { LossPool, cents_usable, draining_uses_all, is_drained, keeps_the_past }
import ./queue { cents_used, entries_of }
import ./turns { Cap }
import ./units {
  Amount, Money, NonNegative, Rate, SignedAmount, Year, nearest_dollar, without_cents,
}

// An amount for each kind of credit, by its name.
pub type Credits = Map<Text, Amount>

// A credit that's left out is the same as none of it.
internal spec fn cents_of_credit(credits: Credits, name: Text) -> Int {
  if credits.get(name) is some(amount) { amount.units } else { 0 }
}

// The first three fields are facts about the year, and the rest are worked out from them.
pub data Return {
  income: SignedAmount,
  deductions: Amount = 0,
  credits_earned: Credits = Map(),
  loss_deduction: Amount = 0,  // losses carried in from other years
  credits_used: Amount = 0,    // from this year and others
  tax: Amount,                 // after credits
}

pub fn Return.loss(self) -> NonNegative { max(@deductions - @income, 0) }

fn Return.net_income(self) -> Amount { max(@income - @deductions, 0) }

pub fn Return.taxable_income(self) -> Amount { max(@net_income() - @loss_deduction, 0) }

pub fn Return.tax_before_credits(self) -> Money { @tax + @credits_used }

pub data TaxYear {
  year: Year,
  brackets: Brackets,
  loss_limit: Rate = 1,    // the share of net income that carried losses may offset
  credit_limit: Rate = 1,  // the share of tax that credits may offset
  // Rounds the loss deduction, the tax before credits and the credits used to the dollar.
  whole_dollars: Bool = false,
  filed: Return,
  closed_to_refunds: Bool = false,
  // Tax that was paid beyond `filed.tax`, and that earlier amendments came too late to get back.
  barred_refund: Amount = 0,
}
  where closed_to_refunds or barred_refund == 0,
    "only a year that's closed_to_refunds can have a barred_refund"

internal spec fn has_same_facts(a: Return, b: Return) -> Bool {
  a.income == b.income and a.deductions == b.deductions and a.credits_earned == b.credits_earned
}

// What a year's losses or credits are set against, and the most of that which its limit allows, in
// cents.
internal spec data Room { against: Int, limit: Int, whole_dollars: Bool }

spec fn TaxYear.room(self, against: Int, limit: Rate) -> Room {
  Room { against, limit: against * limit.units / 1_000_000, whole_dollars: @whole_dollars }
}

internal spec fn TaxYear.room_for_losses(self, sheet: Return) -> Room {
  @room(max(sheet.income.units - sheet.deductions.units, 0), @loss_limit)
}

internal spec fn TaxYear.cap_on_credits(self, sheet: Return) -> Cap {
  most = @room(sheet.tax.units + sheet.credits_used.units, @credit_limit).most()
  Cap { most, whole_dollars: @whole_dollars }
}

// The line is worked out in cents, and goes to the nearest dollar. It goes down instead if going up
// would take more than is usable, or more than it's set against.
spec fn Room.rounded_line(self, usable: Int) -> Int {
  nearest = (min(@limit, usable) + 50) / 100 * 100
  if nearest <= usable and nearest <= @against { nearest } else { nearest - 100 }
}

// All that the year could use, however much there was.
internal spec fn Room.most(self) -> Int {
  if @whole_dollars { @rounded_line(@against) } else { @limit }
}

// The year used all the losses that its limit allows, unless there were no more. In whole dollars,
// it used that figure rounded.
internal spec fn Room.is_filled(self, losses: [Carryover], year: Int) -> Bool {
  used = cents_used(losses, year)
  if @whole_dollars { return used == @rounded_line(cents_usable(losses, year)) }
  used <= @limit and (used == @limit or is_drained(losses, year))
}

// The return's tax is what the brackets give, less its credits.
internal spec fn TaxYear.adds_up(self, sheet: Return) -> Bool {
  @brackets_give(sheet, sheet.loss_deduction.units, sheet.tax.units + sheet.credits_used.units)
}

spec fn TaxYear.brackets_give(self, facts: Return, loss_deduction: Int, tax: Int) -> Bool {
  taxable = max(facts.income.units - facts.deductions.units, 0) - loss_deduction
  taxable >= 0 and tax == cents_of_tax(taxable, @brackets, @whole_dollars)
}

// The lines of a return that are known before any credit is placed.
internal data Assessment { loss_deduction: Amount, tax_before_credits: Amount }

internal spec fn TaxYear.is_assessed(
  self,
  draft: Return,
  lines: Assessment,
  losses: [Carryover],
) -> Bool {
  lines.loss_deduction.units == cents_used(losses, @year)
    and @room_for_losses(draft).is_filled(losses, @year)
    and @brackets_give(draft, lines.loss_deduction.units, lines.tax_before_credits.units)
}

// Goes from the facts in `draft` as far as the tax before credits, and takes what it deducts from
// `losses`.
internal fn TaxYear.assess(self, draft: Return, edit losses: LossPool) -> Assessment {
  require losses.next_year == @year
  claim losses.next_year == @year + 1
  claim keeps_the_past(old losses.carryovers, losses.carryovers, @year)
  claim identical(entries_of(losses.carryovers), entries_of(old losses.carryovers))
  claim @is_assessed(draft, result, losses.carryovers)

  // No loss is spent on income that isn't there.
  claim result.loss_deduction <= max(draft.income - draft.deductions, 0)
  claim result.tax_before_credits
    == tax_on(draft.net_income() - result.loss_deduction, @brackets, @whole_dollars)

  loss_deduction = @deduct_losses(draft.net_income(), edit losses)
  tax_before_credits = tax_on(draft.net_income() - loss_deduction, @brackets, @whole_dollars)
  Assessment { loss_deduction, tax_before_credits }
}

internal spec fn TaxYear.allows(self, allowance: Allowance, tax: Amount) -> Bool {
  allowance.most.units == @room(tax.units, @credit_limit).most()
    and allowance.most <= tax
    and allowance.whole_dollars == @whole_dollars
    and (not @whole_dollars or allowance.most.units % 100 == 0)
}

internal fn TaxYear.allowance_for_credits(self, tax: Amount) -> Allowance {
  claim @allows(result, tax)

  Allowance { most: @most_offset(tax, @credit_limit), whole_dollars: @whole_dollars }
}

// Draws on `losses` to offset as much of the income as the limit allows, and returns how much.
fn TaxYear.deduct_losses(self, net_income: Amount, edit losses: LossPool) -> NonNegative {
  proved require losses.next_year == @year
  claim losses.next_year == @year + 1
    and keeps_the_past(old losses.carryovers, losses.carryovers, @year)
  claim identical(entries_of(losses.carryovers), entries_of(old losses.carryovers))
  claim result.units == losses.cents_used_in(@year)
  claim @room(net_income.units, @loss_limit).is_filled(losses.carryovers, @year)

  // Rounding never offsets what isn't there, passes the limit by at most 50 cents, and holds back
  // less than a dollar.
  claim result <= net_income and result <= share_of(net_income, @loss_limit) + 0.50
  claim if @whole_dollars {
    min(share_of(net_income, @loss_limit).units, cents_usable(losses.carryovers, @year))
        - result.units
      < 100
  }

  room = @most_offset(net_income, @loss_limit)
  if not @whole_dollars { return losses.draw(@year, room) }

  // Rounding up can't use more than is left.
  drawn = losses.draw(@year, without_cents(losses.usable(room)))
  proof draining_uses_all(losses.carryovers, @year)
  drawn
}

// The most of an income or a tax that may be offset. Rounding up may pass the limit, but it can't
// offset what isn't there.
fn TaxYear.most_offset(self, amount: Amount, limit: Rate) -> Amount {
  claim result.units == @room(amount.units, limit).most()
  claim result <= amount and result <= share_of(amount, limit) + 0.50
  claim share_of(amount, limit) - result < 1

  share = share_of(amount, limit)
  if @whole_dollars { without_cents(min(nearest_dollar(share), amount)) } else { share }
}

// This rounds down to the cent.
fn share_of(amount: Amount, rate: Rate) -> Amount {
  claim result.units == amount.units * rate.units / 1_000_000
  claim result <= amount

  amount.mul(rate, :down) else panic("a share is no larger than the whole")
}
