// How far losses and credits may be carried, which depends on the law in their year of origin.

pub module

import ./carryover { Kind, Window }
import ./units { Year, max_year }

// The largest count reaches from any Year to any other.
pub type YearCount = Int where 0 <= it <= max_year

// The rule for amounts that arise in the year `from` or later, until a later rule replaces it. With
// no `expires_after`, they're carried forward without end.
pub data Rule { from: Year = 1, carry_back: YearCount = 0, expires_after: YearCount? = none }

pub type Rules = List<Rule>
  where every at in 1..it.size { it[at - 1].from < it[at].from },
    "must be in order, with each `from` later than the one before"

// `credits` has the rules for each kind of credit, by its name.
pub data CarryRules { losses: Rules = [], credits: Map<Text, Rules> = Map() }

spec fn CarryRules.rules_of(self, kind: Kind) -> [Rule] {
  match kind {
    :loss => @losses
    :credit(name) => if @credits.get(name) is some(rules) { rules } else { [] }
  }
}

internal spec fn CarryRules.has_rule(self, kind: Kind, origin: Int) -> Bool {
  any rule in @rules_of(kind) { rule.from <= origin }
}

// Whether `window` is the one given by the latest rule that had begun by the year of origin.
internal spec fn CarryRules.gives(self, kind: Kind, origin: Int, window: Window) -> Bool {
  any rule in @rules_of(kind) {
    rule.from <= origin
      and (every other in @rules_of(kind) { other.from <= rule.from or other.from > origin })
      and window.first == origin - rule.carry_back
      and match rule.expires_after {
        some(years) => window.last is some(last) and last == origin + years
        none => window.last is none
      }
  }
}

// Returns none if no rule covers such an amount.
internal fn CarryRules.window(self, kind: Kind, origin: Year) -> Window? {
  claim (result is not none) == @has_rule(kind, origin)
  claim if result is some(window) { @gives(kind, origin, window) }

  rule = try match kind {
    :loss => rule_for(@losses, origin)
    :credit(name) => rule_for(try @credits.get(name), origin)
  }

  rule.window(origin)
}

fn rule_for(rules: Rules, origin: Year) -> Rule? {
  claim (result is not none) == rules.any(rule => rule.from <= origin)
  claim if result is some(rule) {
    rules.has(rule)
      and rule.from <= origin
      and every other in rules { other.from <= rule.from or other.from > origin }
  }

  rules.last_where(rule => rule.from <= origin)
}

fn Rule.window(self, origin: Year) -> Window {
  Window { first: origin - @carry_back, last: @expires_after.map(years => origin + years) }
}
