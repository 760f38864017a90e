// Draws jobs that mix every kind of edit on long inputs. Whatever came before, asking for the top
// pairs has to take about as long as sorting that many, and give the pairs that a recount finds.
// An argument sets the number of jobs.
import pairseq { Sequence }
import random
import ./helpers { number_argument, recount }
import ./timing { check_time, time_to_sort }

const limits = [2, 10, 40, 300, 3000]

// Asking may take this many times as long as sorting `limit + overhead` numbers.
const allowance = 20
const overhead = 100

// A job is a few stretches, each of which repeats one of these habits.
type Habit = fuse_everywhere | fuse_at_spots | split_at_spots | split_everywhere | fence | unfence

type Job { seed: Int, rng: random.Rng, sequence: Sequence<Int> }

// The input has a few common pairs and a great many rare ones, and some of it is repeated.
fn Job.new(seed: Int) -> Job {
  var rng = random.new(seed), input = List<Int>()
  size = 200_000 >> rng.below(4)
  alphabet_bits = 8 + rng.below(12)
  while input.size < size {
    phrase = List.filled_by(1 + rng.below(20_000), _ => rng.below(2 << rng.below(alphabet_bits)))
    input.extend(phrase.repeat(1 + rng.below(3)))
  }

  Job { seed, rng, sequence: Sequence<Int>.new(input) }
}

fn Job.run_stretch(edit self, budgets: [Duration]) {
  habit = @rng.choice(Habit.all) else panic("there are habits")
  passed_over = @rng.below(1 << @rng.below(10))
  size = @sequence.input_size()
  steps = if habit is :fuse_everywhere { size / 8 } else { size - @rng.below(1 << @rng.below(14)) }

  // The positions are taken in order or scattered, and each comes up once.
  var positions = List.filled_by(size, at => at)
  if @rng.below(2) == 0 { @rng.shuffle(edit positions) }

  for step, position in positions[..steps] {
    @take_step(habit, position, passed_over)
    if step % 1000 == 0 { @check_times(budgets) }
  }

  @check_times(budgets)
  ranked = recount(@sequence)
  for limit in limits {
    if @sequence.ranked(limit) != ranked.first_items(limit) { panic("the top pairs are wrong") }
  }
}

fn Job.take_step(edit self, habit: Habit, position: Int, passed_over: Size) {
  match habit {
    :fuse_everywhere => if @sequence.ranked(passed_over + 1).get(passed_over) is some(top) {
      @sequence.fuse_all(top.pair)
    }
    :fuse_at_spots => _ = @sequence.fuse_at(position) catch _ {}
    :split_at_spots => _ = @sequence.split_at(position) catch _ {}
    :split_everywhere => if @sequence.piece_at(position) is some(piece) {
      @sequence.split_all(piece.symbol)
    }
    :fence => @sequence.add_barrier(position) catch _ {}
    :unfence => @sequence.remove_barrier(position)
  }
}

fn Job.check_times(self, budgets: [Duration]) {
  for at, limit in limits {
    check_time("job {@seed}'s top {limit}", budgets[at], () => @sequence.ranked(limit).size)
  }
}

fn main() {
  jobs = number_argument(usual: 20)

  budgets = limits.map(limit => time_to_sort(limit + overhead) * allowance)
  for seed in 0..jobs {
    var job = Job.new(seed)
    for _ in 0..6 { job.run_stretch(budgets) }
  }

  Console.print("{jobs} jobs got their top {limits} pairs within {budgets}")
}
