// Times an admissions season with the default options, and checks the final listing. It prints a
// digest of every answer, so that two versions of the package can be compared.
//
//   season [usual | tiny | wide | tied]

import random
import rankings { Applicant, Change, Ranked, Rankings }
import ../drive { Drive }
import ../simulated_disk { SimulatedDisk }

// A wide season has numbers of up to 19 digits, in clumps, and scores that seldom tie. In a tied
// one, the numbers are consecutive and there are two scores.
table Shape | size: Int | top_score: Int {
  usual     | 2_000_000 | 400
  tiny      | 2_000     | 400
  wide      | 2_000_000 | 2_000_000_000
  tied      | 2_000_000 | 1
}

// Each round has a twentieth of the single changes and the questions, and then a small batch.
const rounds = 20

type Phase = load | changes_and_questions | small_batches | large_batch | recoveries | verify | list

data UnknownShape {}
data WrongListing {}

// The applicants from `first` up to `scores.size` are listed. Their numbers are scattered, so
// whoever is first is as good as a random choice for a withdrawal.
type Season {
  shape: Shape,
  rng: random.Rng,
  scores: List<u32> = [],
  first: Size = 0,
  digest: u64 = 0,
}

fn mix(n: Int) -> u64 {
  product = u64(n) *% 0x9e37_79b9_7f4a_7c15
  (product ^ (product >> 29)) *% 0xbf58_476d_1ce4_e5b9
}

// Each step can be undone, so no two indexes get the same twelve digits.
fn scatter(index: Int) -> Int {
  high = (index / 1_000_000 + Int(mix(index % 1_000_000) >> 32)) % 900_000
  low = (index + Int(mix(high) >> 32)) % 1_000_000
  (100_000 + (high + Int(mix(low) >> 32)) % 900_000) * 1_000_000 + low
}

fn Season.number_of(self, index: Int) -> Int {
  match @shape {
    :usual | :tiny => scatter(index)
    :wide => (1 << (40 + index % 23)) + scatter(index)
    :tied => index
  }
}

fn Season.anyone(edit self) -> Int { @first + @rng.below(@scores.size - @first) }

fn Season.any_score(edit self) -> Int { @rng.below(@shape.top_score + 1) }

fn Season.any_line(edit self) -> Int { 1 + @rng.below(@scores.size - @first) }

// Out of 400, the scores have a mean of 180 and a deviation of 40.
fn Season.new_applicant(edit self) -> Applicant {
  top = @shape.top_score
  score = (F64(top) * (0.45 + 0.1 * @rng.normal()) + 0.5).to_int_clamped(0, top)
  @scores.push(u32(score))
  Applicant { number: @number_of(@scores.size - 1), score }
}

fn Season.new_correction(edit self) -> Applicant {
  index = @anyone()
  score = if @rng.below(5) == 0 {
    @any_score()
  } else {
    (Int(@scores[index]) + @rng.between(-30, 30)).clamp(0, @shape.top_score)
  }

  @scores[index] = u32(score)
  Applicant { number: @number_of(index), score }
}

fn Season.new_batch(edit self, size: Size) -> List<Change> {
  List.filled_by(size, _ => {
    Applicant { number, score } = @new_correction()
    Change.correct(number, score)
  })
}

fn Season.note(edit self, answer: Int) { @digest = @digest *% 1_000_003 +% u64.wrap(answer) }

fn Season.note_line(edit self, line: Ranked) { @note(line.number ^ (line.rank << 32) ^ line.score) }

fn Season.ask(edit self, edit office: Rankings) {
  match @rng.below(10) {
    0 => if office.applicant_at(@any_line()) is some(line) { @note_line(line) }
    1 => if office.cutoff(@any_line()) is some(found) {
      @note((found.admitted << 32) + found.score)
    }
    2 => {
      (one, other) = (@any_score(), @any_score())
      @note(office.count_between(min(one, other), max(one, other)))
    }
    3 => for line in office.listing(@any_line(), 50) { @note_line(line) }
    else => @note(office.rank_of(@number_of(@anyone())) else 0)
  }
}

// For every 20 corrections, there are 100 questions, an addition and a withdrawal.
fn Season.change_and_ask(edit self, edit office: Rankings, corrections: Size) {
  for step in 0..corrections {
    Applicant { number, score } = @new_correction()
    @note(office.correct(number, score))
    for _ in 0..5 { @ask(edit office) }
    if step % 20 == 5 {
      late = @new_applicant()
      office.add(late.number, late.score)
    } else if step % 20 == 15 {
      @note(office.withdraw(@number_of(@first)))
      @first += 1
    }
  }
}

// The lines have to be in order, with the right ranks, and to hold the applicants who are listed.
fn Season.check_listing(edit self, lines: [Ranked]) {
  var balance: u64 = 0, previous = Ranked { rank: 0, number: 0, score: rankings.max_score }
  for index in @first..@scores.size {
    balance = balance +% mix(@number_of(index)) *% mix(@scores[index] + 1)
  }

  for index, line in lines {
    rank = if line.score == previous.score { previous.rank } else { index + 1 }
    is_in_order = (-previous.score, previous.number) < (-line.score, line.number)
    if line.rank != rank or not is_in_order { fail WrongListing {} }
    balance = balance -% mix(line.number) *% mix(line.score + 1)
    @note_line(line)
    previous = line
  }

  if balance != 0 { fail WrongListing {} }
}

type Times { spent: Map<Phase, Duration> = Map() }

fn Times.measure<R, E>(edit self, phase: Phase, work: fn() -> R fails E) -> R {
  start = Clock.monotonic()
  answer = work()
  @spent.get_or_insert(phase, 0s) += Clock.monotonic() - start
  answer
}

fn Times.print(self) {
  var total = 0s
  for phase, time in @spent {
    print_time(phase.name.replace("_", " "), time)
    total += time
  }

  print_time("total", total)
}

fn print_time(name: Str, time: Duration) {
  Console.print("{name.pad_end(22)}{(time.float_seconds() * 1000.0).to_fixed(2).pad_start(9)} ms")
}

fn main() {
  shape = match Env.args() {
    [] => Shape.usual
    [name] => Shape.from_name("{name}") else fail UnknownShape {}
    else => fail UnknownShape {}
  }

  var season = Season { shape, rng: random.new(2027) }, times = Times {}, disk = SimulatedDisk.new()
  var office = with Drive = edit disk { Rankings.open() }
  with Drive = edit disk {
    applicants = List.filled_by(shape.size, _ => season.new_applicant())
    times.measure(:load, () => office.load(applicants))
  }

  for round in 1..=rounds {
    with Drive = edit disk {
      corrections = shape.size / 5 / rounds
      times.measure(:changes_and_questions, () => season.change_and_ask(edit office, corrections))
      small = season.new_batch(shape.size / 400)
      times.measure(:small_batches, () => office.apply(small))
      if round == rounds / 2 {
        large = season.new_batch(shape.size / 5)
        times.measure(:large_batch, () => office.apply(large))
      }
    }

    if round % 4 == 3 {
      office = times.measure(:recoveries, () => {
        disk.cut_power(round)
        with Drive = edit disk { Rankings.open() }
      })
    }
  }

  with Drive = edit disk {
    times.measure(:verify, () => office.verify())
    season.check_listing(times.measure(:list, () => office.listing(1, office.size())))
  }

  times.print()
  Console.print("{disk.usage}, with {disk.contents(:pages).size} bytes of pages")
  Console.print("digest {season.digest.hex(16)}")
}
