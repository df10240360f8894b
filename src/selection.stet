// Which characters a query asks for. This never looks at which of them a font has, so a missing one
// keeps its place.
import ./font { CodeRange }
import ./request { Refusal, Selection }

// Any plain list that fits in a request is within this, and so is the largest font, four times
// over.
const max_codes = 1 << 18

// `whole` is the font's first and last code.
pub fn codes_of(selection: Selection, whole: CodeRange) -> List<u16> fails Refusal {
  claim succeeds == is_allowed(selection, whole)
  claim if succeeds { result == codes_named(selection, whole) }

  match selection {
    :list(codes) => codes
    :ranges(ends) => {
      ranges = ranges_of(ends, whole)
      proof runs_are_ranges(ends, whole, ranges)
      expand(ranges)
    }
  }
}

// The characters that a client expects an answer for, in order.
pub spec fn codes_named(selection: Selection, whole: CodeRange) -> [u16] {
  match selection {
    :list(codes) => codes
    :ranges(ends) => runs_of(ends, whole, pair_count(ends))
  }
}

pub spec fn is_allowed(selection: Selection, whole: CodeRange) -> Bool {
  :ranges(ends) = selection else return true
  codes_named(selection, whole).size <= 262_144 and every i in 0..pair_count(ends) {
    whole.first <= first_of(ends, whole, i) <= last_of(ends, whole, i) <= whole.last
  }
}

spec fn pair_count(ends: [u16]) -> Int { max((ends.size + 1) / 2, 1) }

spec fn first_of(ends: [u16], whole: CodeRange, pair: Int) -> u16 {
  ends.get(2 * pair) else whole.first
}

spec fn last_of(ends: [u16], whole: CodeRange, pair: Int) -> u16 {
  ends.get(2 * pair + 1) else whole.last
}

// The codes of the first `count` pairs.
spec fn runs_of(ends: [u16], whole: CodeRange, count: Int) -> [u16] {
  if count <= 0 { return [] }
  runs_of(ends, whole, count - 1)
    + run(first_of(ends, whole, count - 1), last_of(ends, whole, count - 1))
}

spec fn run(first: u16, last: u16) -> [u16] { range_list(first, last + 1).map(code => u16(code)) }

// The ends come in pairs. A last one on its own runs to the end of the font, and none at all means
// the whole font.
fn ranges_of(ends: [u16], whole: CodeRange) -> List<CodeRange> fails Refusal {
  claim if ends.is_empty() { succeeds and result == [whole] }
  claim succeeds == every i in 0..(ends.size + 1) / 2 {
    whole.first <= ends[2 * i] <= (ends.get(2 * i + 1) else whole.last) <= whole.last
  }

  claim if succeeds and not ends.is_empty() {
    result.size == (ends.size + 1) / 2 and every i, range in result {
      range.first == ends[2 * i] and range.last == (ends.get(2 * i + 1) else whole.last)
    }
  }

  if ends.is_empty() { return [whole] }

  var ranges = List<CodeRange>()
  for i in 0..ends.size.ceil_div(2) {
    first = ends[2 * i]
    last = ends.get(2 * i + 1) else whole.last
    if not (whole.first <= first <= last <= whole.last) { fail Refusal.bad_range(first, last) }
    ranges.push(CodeRange { first, last })
  }

  ranges
}

fn expand(ranges: [CodeRange]) -> List<u16> fails Refusal {
  // Each range has every one of its codes, in order, straight after the ranges before it.
  claim succeeds == (total_size(ranges) <= max_codes)
  claim if succeeds { result == codes_in(ranges) }

  if ranges.sum(range => range.size()) > max_codes { fail Refusal.too_large }

  var codes = List<u16>()
  for done, range in ranges {
    invariant codes == codes_in(ranges[..done])

    codes.append(List.filled_by(range.size(), step => u16(range.first + step)))
  }

  codes
}

spec fn total_size(ranges: [CodeRange]) -> Int { ranges.sum(range => range.last - range.first + 1) }

spec fn codes_in(ranges: [CodeRange]) -> [u16] {
  claim result.size == total_size(ranges)

  range = ranges.last() else return []
  codes_in(ranges[..ranges.size - 1]) + run(range.first, range.last)
}

proof fn runs_are_ranges(ends: [u16], whole: CodeRange, ranges: [CodeRange]) {
  require every i, range in ranges {
    range.first == first_of(ends, whole, i) and range.last == last_of(ends, whole, i)
  }

  claim runs_of(ends, whole, ranges.size) == codes_in(ranges)

  if not ranges.is_empty() { runs_are_ranges(ends, whole, ranges[..ranges.size - 1]) }
}
