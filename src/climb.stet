// Goes round the bundles, and makes the best move of each, until a whole round has gained nothing.
//
// Most turns gain nothing, so the cores don't wait for one turn to end before they start the next.
// When a turn does gain, the work on later ones is dropped. The answer is that of going in order.
import parallel
import ./division { Division }
import ./grouping { Bundle }
import ./judge { Judge, Scored }
import ./moves { Move }

pub fn climb(
  judging: Judge,
  bundles: [Bundle],
  take start: Scored,
  edit trials_left: Int,
  core_count: Int,
) -> Scored {
  require core_count > 0

  var round = Round(start, first_turn: 0, trials_left)
  loop {
    round = parallel.work_through(
      round,
      at_once: core_count,
      next: (edit agenda) => agenda.next_job(bundles),
      run: (take job) => run_job(judging, bundles, job),
      finish: (edit agenda, take outcome) => agenda.finish_job(outcome),
    )

    if not round.start_again() { break }
  }

  trials_left = round.trials_left
  take round.best
}

// Which move of which turn a trial is, and the budget that's left after that turn.
data Ticket { turn: Int, move: Int, trials_left: Int }

data Job { ticket: Ticket, from: Division, move: Move, limit: i128 }

data Gain { ticket: Ticket, scored: Scored }

// The trials from one division, until one of them gains or every bundle has had a turn.
type Round {
  best: Scored,
  first_turn: Int,
  next_turn: Int,
  trials_left: Int,
  moves: List<Move> = [],  // of the turn before the next
  next_move: Int = 0,
  gain: Gain? = none,  // the best so far, in the earliest turn that has one
}

fn Round.new(take best: Scored, first_turn: Int, trials_left: Int) -> Round {
  Round { best, first_turn, next_turn: first_turn, trials_left }
}

// Makes the move that gained. Returns false if none did.
fn Round.start_again(edit self) -> Bool {
  Gain { ticket, scored } = @gain.take() else return false
  self = Round(scored, ticket.turn + 1, ticket.trials_left)
  true
}

fn Round.next_job(edit self, bundles: [Bundle]) -> Job? {
  while @next_move == @moves.size {
    if @gain is not none or @next_turn - @first_turn == bundles.size or @trials_left <= 0 {
      return none
    }

    @moves = moves.moves_for(@best.divided, bundles[@next_turn % bundles.size])
    @moves.truncate(@trials_left)
    @trials_left -= @moves.size
    @next_turn += 1
    @next_move = 0
  }

  ticket = Ticket { turn: @next_turn - 1, move: @next_move, trials_left: @trials_left }
  limit = try @limit_for(ticket)
  @next_move += 1
  Job { ticket, from: @best.divided, move: @moves[ticket.move], limit }
}

// Returns the most that a trial could cost and still be chosen, or none if it has come too late.
fn Round.limit_for(self, ticket: Ticket) -> i128? {
  gain = @gain else return @best.score.0
  if gain.ticket.turn < ticket.turn { return none }
  if gain.ticket.turn == ticket.turn { gain.scored.score.0 } else { @best.score.0 }
}

fn run_job(judging: Judge, bundles: [Bundle], take job: Job) -> Gain? {
  bundle = bundles[job.ticket.turn % bundles.size]
  divided = try judging.admit(moves.apply(take job.from, bundle, job.move))
  Gain { ticket: job.ticket, scored: try judging.score(divided, job.limit) }
}

fn Round.finish_job(edit self, take outcome: Gain?) {
  found = outcome else return
  if found.scored.score >= @best.score { return }
  if @gain is some(other) and other.order() < found.order() { return }
  @gain = found
}

fn Gain.order(self) -> (Int, judge.Score, Int) { (@ticket.turn, @scored.score, @ticket.move) }
