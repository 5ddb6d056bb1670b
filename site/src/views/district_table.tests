import test_tabs { role }
import ../rules/election { Batch, Election }
import ../rules/fixtures { small_election }
import ../rules/work { Work }
import ./visit { open_sample, open_small, open_with, save_elsewhere, text_of }

with test_tabs

test "the desk gives each district's count, and when it was called" {
  tab = open_small()
  expect text_of(tab, "tbody tr:nth-child(1) td")
    == "North | 20 | 60 | 40 | 220 | Too early to call"
  expect text_of(tab, "tbody tr:nth-child(2) td") == "South | 10 | 110 | 100 | 80 | Cyd, at 8:15 pm"
  tab.click("Skip to the end")
  expect text_of(tab, ".call") == "Ann, at 8:45 pm | Cyd, at 8:15 pm"
}

test "a lead that just equals what's left isn't called, and here ends in a tie" {
  batches: List<Batch> = [
    Batch { id: 1, district: 0, kind: :town, amber: 50, cyan: 0 },
    Batch { id: 2, district: 0, kind: :mail, amber: 0, cyan: 50 },
  ]
  tab = open_with(Work { election: Election { ..small_election(), districts: ["Only"], batches } })
  expect text_of(tab, ".headline, .call") == "Ann leads, for now | Too early to call"
  tab.click("Next batch")
  expect text_of(tab, ".headline, .call") == "It's a tie | Tied, at 8:30 pm"
}

test "the desk gives each district's seats, and only while the election has them" {
  set_time_limit(2m)
  tab = open_with(Work { election: Election { ..small_election(), seats: [12, 3] } })
  expect text_of(tab, "th") == "District | Seats | Ann | Cyd | Lead | Uncounted | Call"
  expect text_of(tab, "tbody tr:nth-child(1) td")
    == "North | 12 | 20 | 60 | 40 | 220 | Too early to call"
  tab.click(role(:button, "Seats"))
  expect text_of(tab, "tbody td:nth-child(-n + 2)") == "South | 3 | North | 12"

  save_elsewhere(tab, Work { election: small_election() })
  expect text_of(tab, "th") == "District | Ann | Cyd | Lead | Uncounted | Call"
  expect text_of(tab, "tbody td:nth-child(-n + 2)") == "North | 20 | South | 10"
}

test "the heading Lead sorts the districts by the size of their leads, whoever has them" {
  set_time_limit(2m)
  tab = open_sample()
  tab.click(role(:button, "Lead"))
  expect text_of(tab, "tbody td:is(:nth-child(1), :nth-child(4))")
    == [
      "Halide Bay | 227 | Fixmouth | 394 | Dodgeburn | 416 | Fogmere | 771 | Grainford | 817",
      "Loupe Valley | 995 | Shutterby | 1,342 | Latent Moor | 1,429",
    ].join(" | ")
}
