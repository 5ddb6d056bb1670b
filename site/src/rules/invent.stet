// Makes up an election, for a teacher who'd rather start from something.
import random { Rng }
import ./election { Batch, Election, Kind, Name }

const places: List<Name> = [
  "Isle of Sepia", "Obscura", "New Daguerre", "Calotype Island", "Tintype Rock",
]

const amber_names: List<Name> = ["Saffron", "Clementine", "Russet", "Ochre", "Ginger"]
const cyan_names: List<Name> = ["Cobalt", "Bluebell", "Woad", "Sapphire", "Jay"]

const district_names: List<Name> = [
  "Aperton", "Bellows", "Bromide Fen", "Cropwell", "Emulsham", "Flarefield", "Gelatine Point",
  "Irisgate", "Lensbury", "Pinhole", "Prism Head", "Silverdale", "Stopbath", "Tonerby",
  "Tripod Hill", "Vignette",
]

pub fn invent(seed: u16) -> Election {
  var rng = random.new(seed), batches = List<Batch>()
  district_count = rng.between(5, 9)
  towns_lean_amber = rng.chance(0.5)
  for district in 0..district_count {
    local_lean = rng.between(-10, 10)
    for kind in Kind.all {
      size = rng.between(500, 3500)
      percent = usual_percent(kind) + local_lean + rng.between(-6, 6)
      amber = size * (if towns_lean_amber { percent } else { 100 - percent }) / 100
      batches.push(Batch { id: batches.size + 1, district, kind, amber, cyan: size - amber })
    }
  }

  Election {
    place: pick(places, edit rng),
    amber_name: pick(amber_names, edit rng),
    cyan_name: pick(cyan_names, edit rng),
    map_seed: seed,
    districts: rng.sample(district_names, district_count),
    batches,
  }
}

// How much of a batch goes, on average, to the candidate that the towns prefer.
table usual_percent(kind: Kind) -> Int {
  :town    => 57
  :country => 29
  :mail    => 66
}

fn pick(names: [Name], edit rng: Rng) -> Name { names[rng.below(names.size)] }
