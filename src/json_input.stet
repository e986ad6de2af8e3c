// Reads the command's two inputs from JSON, and says what's wrong with one that's invalid.
import format
import json { Json }
import ./amendment { Amendment, Correction, MultiYearAmendment, repeated_year }
import ./history { History }
import ./units { max_figure }

pub type Invalid { input: Text, reason: Text }

pub Invalid is Shown {
  fn text(self) -> Text { "in the {@input}: {@reason}" }
}

pub fn decode_history(source: [u8]) -> History { decode<History>(source, "history") }

// An amendment that has `corrections` is read as a list, and any other as the short form.
pub fn decode_amendment(source: [u8]) -> MultiYearAmendment {
  if parse_loosely(source) is some(document) and document.root().get("corrections") is not none {
    if find_clash(document.root()) is some(reason) { fail Invalid { input: "amendment", reason } }
    return decode<MultiYearAmendment>(source, "amendment")
  }

  decode<Amendment>(source, "amendment").to_multi_year()
}

fn decode<T: Json + Owned>(source: [u8], input: Str) -> T {
  json.decode_strict<T>(source) catch e { fail Invalid { input, reason: explain(e, source) } }
}

// What's wrong with malformed JSON is left for `decode` to say.
fn parse_loosely(source: [u8]) -> json.Doc? {
  options = json.Options { allow_duplicates: true, keep_deeper_raw: true }
  json.parse_with(source, options) catch _ { return none }
}

const correction_fields = format.names_of<Correction, json.Format>()

// `decode` would refuse these too, but without naming the field or the year.
fn find_clash(amendment: json.Node) -> Text? {
  for name in correction_fields {
    if amendment.get(name) is not none { return "\"{name}\": isn't allowed beside corrections" }
  }

  corrections = amendment.at("corrections").decode<List<Correction>>() catch _ { return none }
  "\"corrections\": {try repeated_year(corrections)} is given twice"
}

// The JSON reader gives an income's range itself, unless the number is too large even for a Money.
fn explain(e: json.Error, source: [u8]) -> Text {
  // In this form of the path, a credit's name or an unknown field can't pass for an income.
  path = e.logged_path()
  is_income = path == "income" or path.ends_with(".income")
  if is_income and e.cause is :invalid and e.offset is some(at) and is_huge(source[at..]) {
    most = max_figure.text().without_trailing_zeros()
    return "\"{path}\": must be -{most} to {most}"
  }

  "{e}"
}

const value_ends = ascii_set(",}")

// Whether `rest` begins with a JSON number, in quotes or not, that's beyond the largest figure.
fn is_huge(rest: [u8]) -> Bool {
  value = rest[..rest.find_in(value_ends) else rest.size].trim().trim_chars("\"").utf8_lossy()
  number = value.parse_float() catch e { return e is :too_large }
  number.abs() > F64(max_figure.units) / 100.0
}
