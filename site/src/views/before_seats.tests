// Links and saved work, letter for letter as the page wrote them before an election could have
// seats. The key in storage is spelled out here too, so that a change to it is noticed.
import codec
import test_tabs { BrowserTab, css, open_blank_tab }
import ./visit { open_at, text_of }

with test_tabs

const old_sample = [
  `{"place":"Isle of Argent","amber_name":"Marigold","cyan_name":"Indigo","map_seed":7,`,
  `"districts":["Halide Bay","Shutterby","Latent Moor","Fixmouth","Loupe Valley",`,
  `"Fogmere","Dodgeburn","Grainford"],"batches":[`,
  `{"id":1,"district":2,"kind":"country","amber":512,"cyan":1894},`,
  `{"id":2,"district":2,"kind":"town","amber":304,"cyan":351},`,
  `{"id":3,"district":1,"kind":"country","amber":688,"cyan":2117},`,
  `{"id":4,"district":5,"kind":"country","amber":603,"cyan":1489},`,
  `{"id":5,"district":5,"kind":"town","amber":711,"cyan":596},`,
  `{"id":6,"district":4,"kind":"country","amber":907,"cyan":1902},`,
  `{"id":7,"district":0,"kind":"town","amber":2418,"cyan":1493},`,
  `{"id":8,"district":7,"kind":"country","amber":794,"cyan":1611},`,
  `{"id":9,"district":1,"kind":"town","amber":893,"cyan":806},`,
  `{"id":10,"district":3,"kind":"country","amber":702,"cyan":1096},`,
  `{"id":11,"district":0,"kind":"country","amber":809,"cyan":1507},`,
  `{"id":12,"district":6,"kind":"country","amber":597,"cyan":1013},`,
  `{"id":13,"district":4,"kind":"town","amber":1496,"cyan":1104},`,
  `{"id":14,"district":2,"kind":"mail","amber":348,"cyan":252},`,
  `{"id":15,"district":7,"kind":"town","amber":1312,"cyan":897},`,
  `{"id":16,"district":1,"kind":"mail","amber":606,"cyan":391},`,
  `{"id":17,"district":6,"kind":"town","amber":2887,"cyan":1408},`,
  `{"id":18,"district":5,"kind":"mail","amber":694,"cyan":303},`,
  `{"id":19,"district":3,"kind":"town","amber":5206,"cyan":2291},`,
  `{"id":20,"district":6,"kind":"mail","amber":1713,"cyan":494},`,
  `{"id":21,"district":0,"kind":"mail","amber":1491,"cyan":608},`,
  `{"id":22,"district":3,"kind":"mail","amber":2604,"cyan":897},`,
  `{"id":23,"district":7,"kind":"mail","amber":1195,"cyan":402},`,
  `{"id":24,"district":4,"kind":"mail","amber":1148,"cyan":504}]}`,
].join("")

const old_prints = [
  `[{"id":1,"title":"The mail comes first",`,
  `"order":[14,16,18,23,24,21,20,22,2,5,9,15,13,7,17,19,12,10,4,11,8,1,3,6]},`,
  `{"id":2,"title":"The country comes first",`,
  `"order":[12,10,4,11,8,1,3,6,2,5,9,15,13,7,17,19,14,16,18,23,24,21,20,22]}]`,
].join("")

fn old_link() -> Text {
  order = "[1,2,3,4,5,6,7,8,9,10,11,12,13,14,15,16,17,18,19,20,21,22,23,24]"
  "/#" + codec.base64_url(`{"election":` + old_sample + `,"order":` + order + `,"is_sealed":false}`)
}

fn expect_most_ballots(tab: BrowserTab) {
  tab.click("Skip to the end")
  expect text_of(tab, ".scoreboard .certain, .possible")
    == "Certain at 1:30 am | Final result: Marigold by 5,212"
  expect tab.texts(css(".brief")) == [
    "Put Marigold 12,276 ahead.",
    "Put Indigo 7,064 ahead, and watch it melt.",
    "Make the lead change hands 18 times.",
    "Make the result certain by 12:45 am.",
    "Keep the result in doubt until 2:00 am.",
  ]
}

test "an old link opens as Most ballots" {
  set_time_limit(2m)
  tab = open_at(old_link())
  expect text_of(tab, ".clock") == "8:00 pm" and tab.stored(:local, "darkroom") is not none
  expect_most_ballots(tab)
}

test "old work still opens, and an old link to it asks nothing and leaves the line alone" {
  set_time_limit(2m)
  tab = open_blank_tab()
  prints = old_prints.replace("The mail comes first", "Ours")
  tab.store(
    :local,
    "darkroom",
    `{"election":` + old_sample + `,"order":[],"prints":` + prints + "}",
  )
  tab.visit("/")
  tab.set_frame_rate(5)
  tab.visit(old_link())
  expect not tab.is_visible("Keep mine") and text_of(tab, ".clock") == "8:00 pm"
  expect tab.value("Title of Ours") == "Ours"
  expect text_of(tab, ".print .certain") == "Certain at 1:15 am | Certain at 1:45 am"
  expect_most_ballots(tab)
}
