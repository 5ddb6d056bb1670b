import ../picture/grains { ballots_per_grain }
import ../state/darkroom

pub view Guide() {
  live per_grain = ballots_per_grain(darkroom.election)

  <footer class="columns">
    <section>
      <h3>"The map"</h3>
      <p>
        if @per_grain == 1 {
          "Each grain is one ballot. "
        } else {
          "Each grain is up to {@per_grain.with_commas()} ballots. "
        }
        "Town ballots crowd together, country ballots settle over the hills, and mail lines the post roads. "
        "A district is toned once it's called. Click its label to watch its own count."
      </p>
    </section>
    <section>
      <h3>"The band"</h3>
      <p>
        "Its top edge gives every uncounted ballot to {darkroom.election.amber_name}, and its bottom edge "
        "gives them all to {darkroom.election.cyan_name}. "
        if darkroom.scoring.is_by_seats() {
          "For the whole election, it shows the margins in seats that those would bring, and its line "
          "follows the lead in seats won. "
        }
        "The winner is certain once the whole band is clear of the tie line."
      </p>
    </section>
    <section>
      <h3>"The caller"</h3>
      <p>
        "The caller knows how many ballots are uncounted, but never how they were cast. With no guesses "
        "to make, there are no calls to take back. "
        if darkroom.scoring.is_by_seats() {
          "A district's winner takes all its seats when it's called, and a tied district's go to nobody. "
          "The election goes to whoever has the most seats. Equal seats are a tie, whoever has more ballots."
        } else {
          "The election goes to whoever has the most ballots in all."
        }
      </p>
    </section>
  </footer>
}
