import ./election { Batch, Election, Kind, max_batches }

// This is small enough to work out by hand. Ann wins by 270 to 230. She takes North by 190 to 110,
// and loses South by 80 to 120.
pub fn small_election() -> Election {
  Election {
    place: "Twoshire",
    amber_name: "Ann",
    cyan_name: "Cyd",
    map_seed: 1,
    districts: ["North", "South"],
    batches: [
      Batch { id: 1, district: 1, kind: :country, amber: 10, cyan: 110 },
      Batch { id: 2, district: 0, kind: :country, amber: 20, cyan: 60 },
      Batch { id: 3, district: 0, kind: :town, amber: 160, cyan: 40 },
      Batch { id: 4, district: 1, kind: :mail, amber: 70, cyan: 10 },
      Batch { id: 5, district: 0, kind: :mail, amber: 10, cyan: 10 },
    ],
  }
}

// Generated batches are tiny, so that ties and leads that just equal what's left come up often.
pub type Few = Int where 0 <= it <= 4
pub data Sketch { district: Few, kind: Kind, amber: Few, cyan: Few }

pub fn batches_from(sketches: [Sketch]) -> List<Batch> {
  List.filled_by(min(sketches.size, max_batches), id => {
    Sketch { district, kind, amber, cyan } = sketches[id]
    Batch { id, district, kind, amber, cyan }
  })
}
