// Goes round the bundles, and makes the best move of each, until a whole round has gained nothing.
//
// Most turns gain nothing, so the cores don't wait for one turn to end before they start the next.
// When a turn does gain, the work on later ones is dropped. The answer is that of going in order.
//
// A trial takes up to three kinds of job. Its move is made and checked, the floors of any new parts
// are measured, and then it's replayed, unless those show that it can't win, or one like it has
// been replayed already.
import parallel
import ./division { Division }
import ./floors { Floor, FloorId, Floors }
import ./footprint { FirstSets, TouchedPart }
import ./grouping { Bundle }
import ./judge { Judge, Score, Scored }
import ./moves { Move }

// Each floor takes a pass over the sample, so a division with more parts is replayed without them.
const max_parts_for_floors = 64

// The footprints of a division's touched parts, and where they start.
type Placement = List<(FloorId, FirstSets)>

// What earlier trials have found. All is forgotten once there are more floors or costs than the
// capacity, so that a long search doesn't fill the memory.
data Known { capacity: Int = 4096, floors: Floors = Floors(), costs: Map<Placement, i128> = Map() }

pub type Climber {
  judging: read Judge,
  bundles: [Bundle],
  core_count: Int,
  pub readonly trials_left: Int,
  known: Known = Known {},
} where core_count > 0

pub fn Climber.new(judging: Judge, bundles: [Bundle], budget: Int, core_count: Int) -> Climber {
  Climber { judging, bundles, core_count, trials_left: budget }
}

pub fn Climber.climb(edit self, take start: Scored) -> Scored {
  var round = Round(start, first_turn: 0, @trials_left, replace(edit @known, Known {}))
  loop {
    round = parallel.work_through(
      round,
      at_once: @core_count,
      next: (edit agenda) => agenda.next_job(@judging, @bundles),
      run: (take job) => @run_job(job),
      finish: (edit agenda, take done) => agenda.finish_job(done),
    )

    if not round.start_again() { break }
  }

  @trials_left = round.trials_left
  @known = take round.known
  take round.best
}

// Which move of which turn a trial is, and the budget that's left after that turn.
data Ticket { turn: Int, move: Int, trials_left: Int }

type Job =
  | make(Ticket, from: Division, Move)
  | measure(FloorId, Division, part: Size)
  | replay(Trial, limit: i128, Floor)

type JobResult =
  | dropped
  | made(Ticket, Division, List<TouchedPart>)
  | measured(FloorId, Floor)
  | replayed(Gain, Placement)

fn Climber.run_job(self, take job: Job) -> JobResult {
  match take job {
    :make(ticket, from, move) => {
      bundle = @bundles[ticket.turn % @bundles.size]
      divided = @judging.admit(moves.apply(from, bundle, move)) else return :dropped
      has_floors = @judging.has_floors and divided.parts.size <= max_parts_for_floors
      parts = if has_floors { @judging.touched_parts(divided) } else { [] }
      :made(ticket, divided, parts)
    }
    :measure(id, divided, part) => :measured(id, @judging.floor_of(divided, part))
    :replay(trial, limit, floor) => {
      Trial { ticket, divided, placement, .. } = take trial
      scored = @judging.score(divided, limit, floor) else return :dropped
      :replayed(Gain { ticket, scored }, placement)
    }
  }
}

// A trial that's been made, but not replayed. Its lists go by touched part, or else are empty.
data Trial { ticket: Ticket, divided: Division, parts: List<Size>, placement: Placement }

data Gain { ticket: Ticket, scored: Scored }

fn Gain.order(self) -> (Int, Score, Int) { (@ticket.turn, @scored.score, @ticket.move) }

// The trials from one division, until one of them gains or every bundle has had a turn.
type Round {
  best: Scored,
  first_turn: Int,
  next_turn: Int,
  trials_left: Int,
  known: Known,
  moves: List<Move> = [],  // of the turn before the next
  next_move: Int = 0,
  waiting: List<Trial> = [],
  gain: Gain? = none,  // the best so far, in the earliest turn that has one
}

fn Round.new(take best: Scored, first_turn: Int, trials_left: Int, take known: Known) -> Round {
  if max(known.floors.count(), known.costs.size) > known.capacity {
    known = Known { capacity: known.capacity }
  }

  Round { best, first_turn, next_turn: first_turn, trials_left, known }
}

// Makes the move that gained. Returns false if none did.
fn Round.start_again(edit self) -> Bool {
  Gain { ticket, scored } = @gain.take() else return false
  self = Round(scored, ticket.turn + 1, ticket.trials_left, replace(edit @known, Known {}))
  true
}

fn Round.next_job(edit self, judging: Judge, bundles: [Bundle]) -> Job? {
  @job_for_waiting(judging) else @next_trial(bundles)
}

// Settles the trials that it can, until it finds one that needs a job.
fn Round.job_for_waiting(edit self, judging: Judge) -> Job? {
  var at = 0
  while at < @waiting.size {
    trial = @waiting[at]
    floor_ids = trial.placement.map(((id, _)) => id)
    limit = @limit_for(trial.ticket) else {
      _ = @waiting.remove(at)
      continue
    }

    if @known.floors.start_one_of(floor_ids) is some(k) {
      return :measure(floor_ids[k], trial.divided, trial.parts[k])
    }

    floor = @known.floors.total(floor_ids) else {
      at += 1
      continue
    }

    ready = @waiting.remove(at)
    if judging.least_cost(floor) > limit { continue }
    cost = @known.costs.get(ready.placement) else return :replay(ready, limit, floor)
    @offer(Gain { ticket: ready.ticket, scored: Scored(ready.divided, cost) })
  }

  none
}

fn Round.next_trial(edit self, bundles: [Bundle]) -> Job? {
  while @next_move == @moves.size {
    if @gain is not none or @next_turn - @first_turn == bundles.size or @trials_left <= 0 {
      return none
    }

    @moves = moves.moves_for(@best.divided, bundles[@next_turn % bundles.size])
    @moves.truncate(@trials_left)
    @trials_left -= @moves.size
    @next_turn += 1
    @next_move = 0
  }

  ticket = Ticket { turn: @next_turn - 1, move: @next_move, trials_left: @trials_left }
  if @limit_for(ticket) is none { return none }
  @next_move += 1
  :make(ticket, @best.divided, @moves[ticket.move])
}

// Returns the most that a trial could cost and still be chosen, or none if it has come too late.
fn Round.limit_for(self, ticket: Ticket) -> i128? {
  gain = @gain else return @best.score.cost
  if gain.ticket.turn < ticket.turn { return none }
  if gain.ticket.turn == ticket.turn { gain.scored.score.cost } else { @best.score.cost }
}

fn Round.finish_job(edit self, take done: JobResult) {
  match take done {
    :dropped => {}
    :made(ticket, divided, touched) => {
      var trial = Trial { ticket, divided, parts: [], placement: [] }
      for each in take touched {
        trial.parts.push(each.part)
        trial.placement.push((@known.floors.id_of(take each.footprint), each.start))
      }

      @waiting.push(trial)
    }
    :measured(id, floor) => @known.floors.record(id, floor)
    :replayed(found, placement) => {
      if not placement.is_empty() { @known.costs[placement] = found.scored.score.cost }
      @offer(found)
    }
  }
}

fn Round.offer(edit self, take found: Gain) {
  if found.scored.score >= @best.score { return }
  if @gain is some(other) and other.order() < found.order() { return }
  @gain = found
}
