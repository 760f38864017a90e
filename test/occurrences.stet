// Finding a pair's occurrences has to take about as long as sorting that many, however many places
// the pair has left.
import pairseq { Pair, Sequence }
import ./timing { least_time, time_to_sort }

// Finding them may take this many times as long as sorting `count + overhead` numbers.
const allowance = 20
const overhead = 100

fn check_time(sequence: Sequence<Int>, pair: Pair) {
  count = sequence.count(pair)
  budget = time_to_sort(count + overhead) * allowance
  time = least_time(budget, () => sequence.occurrences(pair).size)
  if time > budget {
    Log.line("finding {count} occurrences took {time}, and may take {budget}")
    panic("finding a pair's occurrences is too slow")
  }
}

// Fusing `bc` in "abcd abcd … ab" takes away every `ab` but the last.
fn find_the_one_that_is_left() {
  var sequence = Sequence<Int>.new(List.filled_by(4_000_002, at => at % 4))
  sequence.fuse_all(Pair { left: 1, right: 2 })

  pair = Pair { left: 0, right: 1 }
  if sequence.occurrences(pair) != [4_000_000] { panic("only the last occurrence should be left") }
  check_time(sequence, pair)
}

fn main() { find_the_one_that_is_left() }
