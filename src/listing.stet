// Lists every step's part in the run as tab-separated values, in the file's order. A name has no
// tabs or line breaks, so nothing needs quoting.
import ./chains { Chains }
import ./names { Names }
import ./outcomes { Outcomes }
import ./steps { Steps }

const header = "step\toutcome\tchain_us\tworker\tstart_us\tend_us\twaited_for\n"

// Enough for everything in a line but its names, and for what `put_field` writes past the end.
const max_middle = 128

// How many steps ahead the name of what a step waited for is fetched.
const lookahead = 16

// Returns the number's eight digits as values from 0 to 9, with the first in the lowest byte.
inline fn eight_digits(number: u64) -> u64 {
  require number < 100_000_000

  // Each line splits every lane in two. The multiplications and shifts are divisions by 100 and 10.
  fours = (number / 10_000) | ((number % 10_000) << 32)
  hundreds = ((fours *% 10_486) >> 20) & 0x0000_007f_0000_007f
  twos = hundreds | ((fours -% 100 *% hundreds) <<% 16)
  tens = ((twos *% 103) >> 10) & 0x000f_000f_000f_000f
  tens | ((twos -% 10 *% tens) <<% 8)
}

// Writes the number and a tab at `at`, and returns where they end.
inline fn put_field(edit out: [u8], at: Int, number: Int) -> Int {
  if not 0 <= number < 100_000_000 { return put_text(edit out, at, "{number}\t") }
  digits = eight_digits(u64(number))
  unused_bits = (digits | (1 << 56)).trailing_zeros() & 56
  out.store_le64(at, (digits | 0x3030_3030_3030_3030) >> unused_bits)
  end = at + 8 - unused_bits / 8
  out[end] = '\t'
  end + 1
}

inline fn put_text(edit out: [u8], at: Int, text: [u8]) -> Int {
  out[at..at + text.size].copy_from(text)
  at + text.size
}

// The lines of a run of steps are `bytes[..size]`. The rest is room for more.
data Page { bytes: List<u8> = [], size: Int = 0 }

// Writes the step's name at `at`, leaves room for the middle of a line, and returns the name's end.
inline fn Page.put_name(edit self, at: Int, names: Names, step: Int) -> Int {
  (shared, rest) = names.parts(step)
  needed = at + shared.size + rest.size + max_middle
  if needed > @bytes.size { @bytes.grow_to(needed + 4096, 0) }
  if not shared.is_empty() { _ = put_text(edit @bytes, at, shared) }
  put_text(edit @bytes, at + shared.size, rest)
}

simd fn Page.fill(
  edit self,
  steps: Steps,
  chains: Chains,
  outcomes: Outcomes,
  first: Int,
  end: Int,
) {
  var at = 0
  for step in first..end {
    if step + 2 * lookahead < end {
      if outcomes.waited_for(step + 2 * lookahead) is some(other) {
        steps.names.prefetch_start(other)
      }

      if outcomes.waited_for(step + lookahead) is some(other) { steps.names.prefetch_name(other) }
    }

    at = @put_name(at, steps.names, step)
    edit out = @bytes[..]
    if outcomes.at(step) is some(span) {
      if span.worker is some(worker) {
        at = if span.succeeded {
          put_text(edit out, at, "\tsucceeded\t")
        } else {
          put_text(edit out, at, "\tfailed\t")
        }

        at = put_field(edit out, at, chains.remaining.at(step))
        at = put_field(edit out, at, Int(worker) + 1)
      } else {
        at = put_text(edit out, at, "\tcached\t")
        at = put_field(edit out, at, chains.remaining.at(step))
        at = put_text(edit out, at, "\t")
      }

      at = put_field(edit out, at, span.start)
      at = put_field(edit out, at, span.end)
    } else {
      at = put_text(edit out, at, "\tskipped\t")
      at = put_field(edit out, at, chains.remaining.at(step))
      at = put_text(edit out, at, "\t\t\t")
    }

    if outcomes.waited_for(step) is some(other) { at = @put_name(at, steps.names, other) }
    at = put_text(edit @bytes, at, "\n")
  }

  @size = at
}

const pages_at_once = 16

pub fn write<E>(
  steps: Steps,
  chains: Chains,
  outcomes: Outcomes,
  add: fn([u8]) fails E,
  steps_per_page: Size = 4096,
) {
  add(header)
  count = steps.count()
  var pages = List.filled(min(count.ceil_div(steps_per_page), pages_at_once), Page {})
  for start in 0..count by steps_per_page * pages_at_once {
    pages.parallel_each((number, edit page) => {
      first = min(start + number * steps_per_page, count)
      page.fill(steps, chains, outcomes, first, min(first + steps_per_page, count))
    })

    for page in pages { add(page.bytes[..page.size]) }
  }
}
