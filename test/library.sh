#!/bin/sh
# Uses the library as another project would: adds it as a package, and runs README.md's example.
set -eu

project=$(cd "$(dirname "$0")/.." && pwd)

stet new app tool empty > /dev/null
cd app
stet add "$project/src" tax/ripple

sed -n '/^```stet$/,/^```$/p' "$project/README.md" | grep -v '^```' > src/main.stet
stet build --dev -o ../example
[ "$(../example)" = '2022: -800.00' ]

# A caller can name all that goes into `amend` and all that comes out, and can use JSON for both.
cat > src/main.stet <<'END'
import json
import tax/ripple { Change, Report, Share }
import tax/ripple/amendment { Amendment, Correction, MultiYearAmendment }
import tax/ripple/brackets { Bracket }
import tax/ripple/carry_rules { CarryRules, Rule }
import tax/ripple/carryover { Carryover, Kind, Use, Window }
import tax/ripple/filing { RefundTooLarge }
import tax/ripple/history { BroughtForward, History }
import tax/ripple/layout
import tax/ripple/problem { Problem }
import tax/ripple/tax_year { Return, TaxYear }
import tax/ripple/units { Money }

fn main() {
  filed = Return { income: 1_000, loss_deduction: 400, tax: 60 }
  given = History {
    rules: CarryRules { losses: [Rule { expires_after: 5 }] },
    brought_forward: [BroughtForward { origin: 2020, loss: 400 }],
    years: [TaxYear { year: 2022, brackets: [Bracket { over: 0, rate: 0.10 }], filed }],
  }

  decoded = json.decode<History>(json.encode(given))
  report: Report = ripple.amend(decoded, json.decode<Amendment>(`{"year":2022,"income":300}`))
  change: Change = report.changes[0]
  loss: Carryover = report.carryovers_after[0]
  (kind, window, use, used): (Kind, Window, Use, Money) =
    (loss.kind, loss.window, loss.uses[0], loss.used())
  Console.print("{change.corrected.taxable_income()} {kind} {window.first} {use.year} {used}")
  Console.print(layout.report_text(json.decode<Report>(json.encode(report))).lines()[1])

  _ = ripple.amend(given, Amendment { year: 2019 }) catch refusal {
    if refusal == Problem.no_such_year(2019) { Console.print("{refusal}") }
  }

  // It can also amend several years, read their shares, and get the history that results.
  later = TaxYear { ..given.years[0], year: 2023, filed: Return { income: 500, tax: 50 } }
  longer = History { ..given, years: given.years + [later] }
  corrections = [Correction { year: 2023, income: 900 }, Correction { year: 2022, income: 300 }]
  several = json.decode<MultiYearAmendment>(json.encode(MultiYearAmendment { corrections }))
  together = ripple.amend_years(longer, several)
  shares: List<Share> = together.by_correction else []
  for share in shares { Console.print("{share.year else 0}: {share.balance}") }

  next = filing.history_after(longer, together) catch RefundTooLarge(e) { panic("{e.year}") }
  Console.print("{next.years[1].filed.tax}")

  // A year can be in whole dollars, so this tax of 60.50 goes up.
  in_dollars = History { ..given, years: [TaxYear { ..given.years[0], whole_dollars: true }] }
  Console.print("{ripple.amend(in_dollars, Amendment { year: 2022, income: 1_005 }).balance}")
}
END
stet build --dev -o ../caller
../caller > ../out
diff - ../out <<'END'
0.00 loss 2020 2022 300.00
Net balance: 60.00 refund
there's no return for 2019 to amend
2022: -70.00
2023: 40.00
80.00
1.00
END
