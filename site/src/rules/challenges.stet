// Kinds of night for students to manufacture. Each goal is what a worked solution scores, so it can
// be reached in whatever election the teacher invents.
import ./caller { Side }
import ./election { Batch, Election, Scoring }
import ./night { Night }
import ./pacing { Pace }
import ./seats { add_up }
import ./story
import ./words

pub table Stunt | title: Str {
  landslide     | "Landslide"
  comeback      | "Comeback"
  seesaw        | "Seesaw"
  early_night   | "Early night"
  cliffhanger   | "Cliffhanger"
}

pub data Challenge { key stunt: Stunt, scoring: Scoring, goal: Int, solution: List<Int> }

// Leaves out those that these ballots make pointless, such as a comeback when the loser wins no
// batch.
pub fn challenges_for(election: Election) -> List<Challenge> {
  (as_cast, scoring) = (Night(election.batches, []), election.scoring(:overall))
  all = Stunt.all.map(stunt => {
    solution = solve(stunt, as_cast, scoring).map(batch => batch.id)
    goal = stunt.score(Night(election.batches, solution), scoring)
    Challenge { stunt, scoring, goal, solution }
  })

  all.filter(challenge => match challenge.stunt {
    :early_night | :cliffhanger =>
      all[Int(Stunt.early_night)].goal < all[Int(Stunt.cliffhanger)].goal
    else => challenge.goal > 0
  })
}

pub fn Stunt.score(self, night: Night, scoring: Scoring) -> Int {
  match self {
    :landslide => story.biggest_lead(night, scoring, favorite(night, scoring))
    :comeback => story.biggest_lead(night, scoring, favorite(night, scoring).rival())
    :seesaw => story.lead_changes(night, scoring)
    :early_night | :cliffhanger => story.certain_at(night, scoring)
  }
}

pub fn Challenge.is_met(self, night: Night) -> Bool {
  score = @stunt.score(night, @scoring)
  if @stunt == :early_night { score <= @goal } else { score >= @goal }
}

pub fn Challenge.brief(self, election: Election) -> Text {
  (side, goal) = (favorite(Night(election.batches, []), @scoring), @describe(@goal))
  match @stunt {
    :landslide => "Put {election.candidate(side)} {goal}."
    :comeback => "Put {election.candidate(side.rival())} {goal}, and watch it melt."
    :seesaw => "Make the lead change hands {goal}."
    :early_night => "Make the result certain by {goal}."
    :cliffhanger => "Keep the result in doubt until {goal}."
  }
}

pub fn Challenge.describe(self, score: Int) -> Text {
  match @stunt {
    :landslide | :comeback => "{words.amount(@scoring, score)} ahead"
    :seesaw => score.with_noun("time", "times")
    :early_night | :cliffhanger => words.clock(score)
  }
}

// The winner. In a tie either side will do.
fn favorite(night: Night, scoring: Scoring) -> Side {
  night.final_standing(scoring).leader() else :amber
}

fn solve(stunt: Stunt, night: Night, scoring: Scoring) -> List<Batch> {
  (side, lots) = (favorite(night, scoring), lots_of(night, scoring))
  match (stunt, scoring) {
    (:landslide, _) => lots.sorted_by(lot => -lot.lead(side)).flat_map(lot => lot.batches)
    (:comeback, _) => lots.sorted_by(lot => lot.lead(side)).flat_map(lot => lot.batches)
    (:seesaw, _) => {
      (one, other) = (seesaw(lots, side), seesaw(lots, side.rival()))
      is_better = stunt.score(Night(other, []), scoring) > stunt.score(Night(one, []), scoring)
      if is_better { other } else { one }
    }
    (:early_night, :seats(seats)) => Pace.soonest.order(night, seats)
    (:cliffhanger, :seats(seats)) => Pace.latest.order(night, seats)
    // The winner is certain on passing half of all the ballots, and a tie at the last ballot.
    (:early_night, _) => night.cast.sorted_by(batch => (-batch.votes(side), -batch.size()))
    (:cliffhanger, _) => night.cast.sorted_by(batch => (batch.votes(side), batch.size()))
  }
}

// What moves the lead in one step. That's a batch, or a whole district if the lead is in seats.
data Lot { batches: List<Batch>, amber_lead: Int }

fn Lot.lead(self, side: Side) -> Int {
  if side == :amber { @amber_lead } else { -@amber_lead }
}

fn lots_of(night: Night, scoring: Scoring) -> List<Lot> {
  :seats(seats) = scoring
    else return night.cast.map(batch => Lot { batches: [batch], amber_lead: batch.lead(:amber) })

  districts = night.districts(seats, night.end())
  List.filled_by(districts.size, at => Lot {
    batches: night.cast.filter(batch => batch.district == at),
    amber_lead: add_up([districts[at]]).lead(:amber),
  })
}

// Keeps the race as close as it can, and overturns the lead whenever a lot allows. That's good but
// not always best, so a student may beat it.
fn seesaw(lots: [Lot], first_to_lead: Side) -> List<Batch> {
  var waiting: List<Lot> = copy lots, order = List<Lot>(), chaser = first_to_lead
  loop {
    lead = order.sum(lot => lot.lead(chaser))
    next = copy (waiting.min_by(lot => {
      after = lead + lot.lead(chaser)
      (after <= 0, after.abs())
    }) else return order.flat_map(lot => lot.batches))

    if lead + next.lead(chaser) > 0 { chaser = chaser.rival() }
    waiting.retain(lot => lot != next)
    order.push(next)
  }
}
