// Kinds of night for students to manufacture. Each goal is what a worked solution scores, so it can
// be reached in whatever election the teacher invents.
import ./caller { Side }
import ./election { Batch, Election }
import ./night { Night }
import ./story
import ./words

pub table Stunt | title: Str {
  landslide     | "Landslide"
  comeback      | "Comeback"
  seesaw        | "Seesaw"
  early_night   | "Early night"
  cliffhanger   | "Cliffhanger"
}

pub data Challenge { key stunt: Stunt, goal: Int, solution: List<Int> }

// Leaves out those that these ballots make pointless, such as a comeback when the loser wins no
// batch.
pub fn challenges_for(election: Election) -> List<Challenge> {
  as_cast = Night(election.batches, [])
  all = Stunt.all.map(stunt => {
    solution = solve(stunt, as_cast).map(batch => batch.id)
    Challenge { stunt, goal: stunt.score(Night(election.batches, solution)), solution }
  })

  all.filter(challenge => match challenge.stunt {
    :early_night | :cliffhanger =>
      all[Int(Stunt.early_night)].goal < all[Int(Stunt.cliffhanger)].goal
    else => challenge.goal > 0
  })
}

pub fn Stunt.score(self, night: Night) -> Int {
  match self {
    :landslide => story.biggest_lead(night, :ballots(:overall), favorite(night))
    :comeback => story.biggest_lead(night, :ballots(:overall), favorite(night).rival())
    :seesaw => story.lead_changes(night, :ballots(:overall))
    :early_night | :cliffhanger => story.certain_at(night, :ballots(:overall))
  }
}

pub fn Challenge.is_met(self, night: Night) -> Bool {
  score = @stunt.score(night)
  if @stunt == :early_night { score <= @goal } else { score >= @goal }
}

pub fn Challenge.brief(self, election: Election) -> Text {
  (side, goal) = (favorite(Night(election.batches, [])), @stunt.describe(@goal))
  match @stunt {
    :landslide => "Put {election.candidate(side)} {goal}."
    :comeback => "Put {election.candidate(side.rival())} {goal}, and watch it melt."
    :seesaw => "Make the lead change hands {goal}."
    :early_night => "Make the result certain by {goal}."
    :cliffhanger => "Keep the result in doubt until {goal}."
  }
}

pub fn Stunt.describe(self, score: Int) -> Text {
  match self {
    :landslide | :comeback => "{score.with_commas()} ahead"
    :seesaw => score.with_noun("time", "times")
    :early_night | :cliffhanger => words.clock(score)
  }
}

// The winner. In a tie either side will do.
fn favorite(night: Night) -> Side { night.totals(:overall).leader() else :amber }

fn solve(stunt: Stunt, night: Night) -> List<Batch> {
  side = favorite(night)
  match stunt {
    :landslide => night.cast.sorted_by(batch => -batch.lead(side))
    :comeback => night.cast.sorted_by(batch => batch.lead(side))
    :seesaw => {
      (one, other) = (seesaw(night.cast, side), seesaw(night.cast, side.rival()))
      if stunt.score(Night(one, [])) >= stunt.score(Night(other, [])) { one } else { other }
    }
    // The winner is certain on passing half of all the ballots, and a tie at the last ballot.
    :early_night => night.cast.sorted_by(batch => (-batch.votes(side), -batch.size()))
    :cliffhanger => night.cast.sorted_by(batch => (batch.votes(side), batch.size()))
  }
}

// Keeps the race as close as it can, and overturns the lead whenever a batch allows. That's good
// but not always best, so a student may beat it.
fn seesaw(batches: [Batch], first_to_lead: Side) -> List<Batch> {
  var waiting: List<Batch> = copy batches, order = List<Batch>(), chaser = first_to_lead
  loop {
    lead = order.sum(batch => batch.lead(chaser))
    next = copy (waiting.min_by(batch => {
      after = lead + batch.lead(chaser)
      (after <= 0, after.abs())
    }) else return order)

    if lead + next.lead(chaser) > 0 { chaser = chaser.rival() }
    waiting.retain(batch => batch.id != next.id)
    order.push(next)
  }
}
