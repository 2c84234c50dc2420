// Carton numbers, and runs of them such as 11-20.
import unicode
import ./typed { Refusal }

pub const max_carton_number = 999_999

pub type CartonNumber = Int where 1 <= it <= max_carton_number

// Both ends are included.
pub data Span { first: CartonNumber, last: CartonNumber } where first <= last

pub fn Span.count(self) -> Int { @last - @first + 1 }

pub fn Span.overlaps(self, other: Span) -> Bool { @first <= other.last and other.first <= @last }

pub fn Span.text(self) -> Text {
  if @first == @last { "{@first}" } else { "{@first}-{@last}" }
}

// Begins a sentence about these cartons.
pub fn Span.subject(self) -> Text {
  if @first == @last { "carton {@text()} is" } else { "cartons {@text()} are" }
}

pub fn describe(spans: [Span]) -> Text { spans.map(span => span.text()).join(", ") }

pub spec fn covers(spans: [Span], number: Int) -> Bool {
  any span in spans { span.first <= number <= span.last }
}

// Joins the spans that touch or overlap.
pub fn merged(spans: [Span]) -> List<Span> {
  claim every number: Int { covers(result, number) == covers(spans, number) }
  claim every i in 1..result.size { result[i - 1].last + 1 < result[i].first }

  var runs = List<Span>()
  in_order = spans.sorted_by(span => span.first)
  for at, span in in_order {
    invariant every number: Int { covers(runs, number) == covers(in_order[..at], number) }
    invariant runs.size == 0 or (at > 0 and runs[runs.size - 1].first <= in_order[at - 1].first)

    if runs.last() is some(previous) and span.first <= previous.last + 1 {
      runs[runs.size - 1] = Span { first: previous.first, last: max(previous.last, span.last) }
    } else {
      runs.push(span)
    }
  }

  runs
}

// Reads "1-10, 15". A dash that's pasted from a document may be an en dash.
pub fn parse(text: Str) -> List<Span> {
  var spans = List<Span>()
  plain = text.replace("–", "-")
  for part in plain.split(',') {
    (start, end) = part.cut('-')
    first = parse_number(start)
    last = parse_number(end else start)
    if first > last {
      fail Refusal { message: "The range {first}-{last} runs backward." }
    }

    spans.push(Span { first, last })
  }

  spans
}

fn parse_number(text: Str) -> CartonNumber {
  if unicode.trim(text).parse_digits(10) is some(digits)
      and CartonNumber.of(digits) is some(number) {
    return number
  }

  fail Refusal { message: "Type carton numbers from 1 to {max_carton_number}, such as 1-10, 15." }
}

expect describe(merged(parse("9, 1-5, 3, 6-7"))) == "1-7, 9"
expect describe(parse("001-010,15 , 20 – 20")) == "1-10, 15, 20"

expect parse(
  each("", "0", "5-", "-5", "9-3", "1-2-3", "1,,2", "A1", "1000000", "1 2")
) fails Refusal { .. }
