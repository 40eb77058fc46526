// How the text in a field becomes the planner's whole numbers.
//
// Every field is tied to text. One that's tied to a number has its own ideas of what a number is,
// and drops what it can't read.
import ../units { Cm, Kg, max_cm, max_kg, metres }

// A form's lengths have two places, and a support's position has one.
type Metres = Decimal(2)
pub type Tenths = Decimal(1)

// Why a form can't be accepted, in words for the planner.
pub data Mistake { message: Text }

// The text spells this number, plainly or with the thousands grouped.
pub spec fn spells(typed: Str, number: Int) -> Bool {
  figure = typed.trim().replace(" ", ",")
  parsed_int(figure) == number or figure.bytes == decimal_with_commas(number)
}

// Commas or spaces may group the thousands. Anywhere else a comma could be a decimal mark.
pub fn read_whole(typed: Str) -> Int? {
  claim if result is some(found) { spells(typed, found) }

  grouped = typed.trim().replace(" ", ",")
  number = try grouped.replace(",", "").parse_digits(10)
  if grouped.contains(",") and grouped != number.with_commas() { return none }
  number
}

// A Decimal's `read` would also take an exponent, or a spare zero. But 24.600 could be thousands.
fn plain_decimal(typed: Str, most_places: Int) -> Str? {
  figure = typed.trim()
  (_, places) = figure.cut('.')
  if (places?.size else 0) > most_places { return none }
  if not figure.bytes.all(byte => byte is '0'..='9' | '.' | '-') { return none }
  figure
}

// Reads a length that was typed in metres.
pub fn read_cm(typed: Str) -> Int? { Metres.read(try plain_decimal(typed, 2))?.units }

pub fn read_position(typed: Str) -> Tenths? { Tenths.read(try plain_decimal(typed, 1)) }

// What a field has in it when its form opens.
pub fn whole_text(number: Kg) -> Text {
  claim read_whole(result) == number

  "{number}"
}

pub fn length_text(length: Cm) -> Text {
  claim read_cm(result) == length

  Metres.units(length).text()
}

// `what` names the field, `how` says what it takes, and `note` follows as a sentence of its own.
fn refusal(typed: Str, what: Str, how: Str, note: Str? = none) -> Mistake {
  request = if typed.is_blank() { "Enter {what}." } else { "Enter {what} {how}." }
  Mistake { message: if note is some(more) { "{request} {more}" } else { request } }
}

pub fn weight_of(typed: Str, what: Str, least: Kg = 0) -> Kg {
  if read_whole(typed) is some(weight) and least <= weight <= max_kg { return weight }
  how = "in whole kilograms from {least} to {max_kg.with_commas()}, such as 31,500"
  fail refusal(typed, what, how)
}

pub fn count_of(typed: Str, what: Str, least: Int, most: Int) -> Int {
  if read_whole(typed) is some(count) and least <= count <= most { return count }
  fail refusal(typed, what, "as a whole number from {least} to {most}, such as 2")
}

pub fn length_of(typed: Str, what: Str) -> Cm {
  if read_cm(typed) is some(length) and 0 <= length <= max_cm { return length }
  how = "as a length from 0 to {metres(max_cm)}, with up to two places after a decimal point"
  fail refusal(typed, what, "{how}, such as 24.65")
}

pub table Tolerance | takes: Str {
  weight            | "in whole kilograms, such as 500"
  balance           | "in metres, with up to two places after a decimal point, such as 0.25"
}

// A tolerance is read like any other figure, except that a blank is zero.
pub fn read_tolerance(typed: Str, kind: Tolerance) -> Int? {
  if typed.is_blank() { return 0 }
  match kind {
    :weight => read_whole(typed)
    :balance => read_cm(typed)
  }
}

// How large a tolerance may be depends on the figure that it goes with, so that's for the caller.
pub fn tolerance_of(typed: Str, kind: Tolerance) -> Int {
  if read_tolerance(typed, kind) is some(tolerance) and tolerance >= 0 { return tolerance }
  is_negative = typed.trim().starts_with("-")
  note: Str? = if is_negative { "It's plus or minus, so it can't be negative." } else { none }
  fail refusal(typed, "the {kind.name} tolerance", kind.takes, note)
}
