// The reasons for refusing to give an answer.

pub module

import ./carryover { Kind }
import ./units { Money, Year }

pub type Problem =
  | no_such_year(Year)
  | miscalculated(year: Year, line: Text, filed: Money, computed: Money)
  | no_rule(kind: Kind, origin: Year)
  | needs_earlier_years(kind: Kind, origin: Year, back_to: Int)

pub Problem is Shown {
  fn text(self) -> Text {
    match self {
      :no_such_year(year) => "there's no return for {year} to amend"
      :miscalculated(year, line, filed, computed) =>
        "{year} was filed with {line} {filed}, but the figures and rules give {computed}. "
          + "Check them, or set correct_miscalculations if the return itself is wrong"
      :no_rule(kind, origin) => "no rule says how the {origin} {kind} is carried"
      :needs_earlier_years(kind, origin, back_to) =>
        "the {origin} {kind} is carried back to {back_to}, before the first year given. "
          + "Add the earlier years, or set skip_earlier_years if they can't use any of it"
    }
  }
}
