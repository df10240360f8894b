// Which characters a query asks for. This never looks at which of them a font has, so a missing one
// keeps its place.
import ./font { CodeRange }
import ./request { Refusal, Selection }

// Any plain list that fits in a request is within this, and so is the largest font, four times
// over.
const max_codes = 1 << 18

// `whole` is the font's first and last code.
pub fn codes_of(selection: Selection, whole: CodeRange) -> List<u16> fails Refusal {
  match selection {
    :list(codes) => codes
    :ranges(ends) => expand(ranges_of(ends, whole))
  }
}

// The ends come in pairs. A last one on its own runs to the end of the font, and none at all means
// the whole font.
fn ranges_of(ends: [u16], whole: CodeRange) -> List<CodeRange> fails Refusal {
  claim if ends.is_empty() { succeeds and result == [whole] }
  claim succeeds == every i in 0..(ends.size + 1) / 2 {
    whole.first <= ends[2 * i] <= (ends.get(2 * i + 1) else whole.last) <= whole.last
  }

  claim if succeeds and not ends.is_empty() {
    result.size == (ends.size + 1) / 2 and every i, range in result {
      range.first == ends[2 * i] and range.last == (ends.get(2 * i + 1) else whole.last)
    }
  }

  if ends.is_empty() { return [whole] }

  var ranges = List<CodeRange>()
  for i in 0..ends.size.ceil_div(2) {
    first = ends[2 * i]
    last = ends.get(2 * i + 1) else whole.last
    if not (whole.first <= first <= last <= whole.last) { fail Refusal.bad_range(first, last) }
    ranges.push(CodeRange { first, last })
  }

  ranges
}

fn expand(ranges: [CodeRange]) -> List<u16> fails Refusal {
  // Each range has every one of its codes, in order, straight after the ranges before it.
  claim succeeds == (total_size(ranges) <= max_codes)
  claim if succeeds {
    result.size == total_size(ranges)
      and every i, range in ranges { has_run(result, total_size(ranges[..i]), range) }
  }

  if ranges.sum(range => range.size()) > max_codes { fail Refusal.too_large }

  var codes = List<u16>()
  for done, range in ranges {
    invariant codes.size == total_size(ranges[..done])

    codes.append(List.filled_by(range.size(), step => u16(range.first + step)))
  }

  codes
}

spec fn total_size(ranges: [CodeRange]) -> Int { ranges.sum(range => range.last - range.first + 1) }

spec fn has_run(codes: [u16], start: Int, range: CodeRange) -> Bool {
  0 <= start
    and start + range.last - range.first < codes.size
    and every step in 0..range.last - range.first + 1 { codes[start + step] == range.first + step }
}
