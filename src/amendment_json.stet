// How a Correction and an Amendment are written in JSON, where any figure may be null.
part of amendment

import format

// An Amendment's `Flag` is a Bool, and a Correction's is NoFlag. Flattening a correction into an
// amendment would be simpler, but a refusal would then not always give the input's first fault.
data Written<Flag: HasDefault> {
  year: Year,
  income: SignedAmount? = none,
  deductions: Amount? = none,
  credits_earned: Map<Text, Amount?>? = none,
  correct_miscalculations: Flag = Flag.by_default(),
}

pub Written<Flag: Json + HasDefault> is Json

fn Written.of(correction: Correction, take flag: Flag) -> Written<Flag> {
  var credits_earned = Map<Text, Amount?>()
  for name, amount in correction.credits_earned { credits_earned[name] = amount }

  Correction { year, income, deductions, .. } = correction
  Written { year, income, deductions, credits_earned, correct_miscalculations: flag }
}

// A null is as if it were left out.
fn Written.correction(self) -> Correction {
  var credits_earned: Credits = Map()
  if @credits_earned is some(named) {
    for name, given in named {
      if given is some(amount) { credits_earned[name] = amount }
    }
  }

  Correction { year: @year, income: @income, deductions: @deductions, credits_earned }
}

pub Correction is StandIn {
  fn stand_in(self) -> Written<NoFlag> { Written.of(self, NoFlag.by_default()) }
  fn from_stand_in(take written: Written<NoFlag>) -> Correction? { written.correction() }
}

pub Amendment is StandIn {
  fn stand_in(self) -> Written<Bool> { Written.of(@correction(), @correct_miscalculations) }

  fn from_stand_in(take written: Written<Bool>) -> Amendment? {
    Amendment.of(written.correction(), written.correct_miscalculations)
  }
}

// Flattening an empty record gives no member, so to JSON a field of this type isn't there.
type NoFlag = format.Flat<Empty>
data Empty {}

pub Empty is Json

// What a flag is when it's left out.
trait HasDefault { by_default() -> Self uses nothing }

pub Bool is HasDefault {
  fn by_default() -> Bool { false }
}

pub Empty is HasDefault {
  fn by_default() -> Empty { Empty {} }
}

pub format.Flat<T: HasDefault> is HasDefault {
  fn by_default() -> format.Flat<T> { format.Flat(T.by_default()) }
}
