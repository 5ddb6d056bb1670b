import ./election { Batch, Election }
import ./recipes { Recipe }
import ./work { Print, Work }

// The country leans one way, and the towns and the mail the other. In the order listed, Indigo
// leads for most of a night that Marigold has already won.
pub const sample = Election {
  place: "Isle of Argent",
  amber_name: "Marigold",
  cyan_name: "Indigo",
  map_seed: 7,
  districts: [
    "Halide Bay", "Shutterby", "Latent Moor", "Fixmouth", "Loupe Valley", "Fogmere", "Dodgeburn",
    "Grainford",
  ],
  batches: [
    Batch { id: 1, district: 2, kind: :country, amber: 512, cyan: 1894 },
    Batch { id: 2, district: 2, kind: :town, amber: 304, cyan: 351 },
    Batch { id: 3, district: 1, kind: :country, amber: 688, cyan: 2117 },
    Batch { id: 4, district: 5, kind: :country, amber: 603, cyan: 1489 },
    Batch { id: 5, district: 5, kind: :town, amber: 711, cyan: 596 },
    Batch { id: 6, district: 4, kind: :country, amber: 907, cyan: 1902 },
    Batch { id: 7, district: 0, kind: :town, amber: 2418, cyan: 1493 },
    Batch { id: 8, district: 7, kind: :country, amber: 794, cyan: 1611 },
    Batch { id: 9, district: 1, kind: :town, amber: 893, cyan: 806 },
    Batch { id: 10, district: 3, kind: :country, amber: 702, cyan: 1096 },
    Batch { id: 11, district: 0, kind: :country, amber: 809, cyan: 1507 },
    Batch { id: 12, district: 6, kind: :country, amber: 597, cyan: 1013 },
    Batch { id: 13, district: 4, kind: :town, amber: 1496, cyan: 1104 },
    Batch { id: 14, district: 2, kind: :mail, amber: 348, cyan: 252 },
    Batch { id: 15, district: 7, kind: :town, amber: 1312, cyan: 897 },
    Batch { id: 16, district: 1, kind: :mail, amber: 606, cyan: 391 },
    Batch { id: 17, district: 6, kind: :town, amber: 2887, cyan: 1408 },
    Batch { id: 18, district: 5, kind: :mail, amber: 694, cyan: 303 },
    Batch { id: 19, district: 3, kind: :town, amber: 5206, cyan: 2291 },
    Batch { id: 20, district: 6, kind: :mail, amber: 1713, cyan: 494 },
    Batch { id: 21, district: 0, kind: :mail, amber: 1491, cyan: 608 },
    Batch { id: 22, district: 3, kind: :mail, amber: 2604, cyan: 897 },
    Batch { id: 23, district: 7, kind: :mail, amber: 1195, cyan: 402 },
    Batch { id: 24, district: 4, kind: :mail, amber: 1148, cyan: 504 },
  ],
}

// A first visit finds two prints already drying, to compare with the night in the tray.
pub fn first_work() -> Work {
  Work {
    election: sample,
    prints: [
      Print {
        id: 1,
        title: "The mail comes first",
        order: Recipe.mail_first.order(sample.batches),
      },
      Print {
        id: 2,
        title: "The country comes first",
        order: Recipe.country_first.order(sample.batches),
      },
    ],
  }
}
