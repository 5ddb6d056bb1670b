import codec
import json { Json }
import ./election { Election }

// What a link carries from one darkroom to another.
pub data Handout { election: Election, order: List<Int>, is_sealed: Bool }

Handout is Json

pub fn Handout.code(self) -> Text { codec.base64_url(json.encode(self)) }

pub fn read_handout(code: Str) -> Handout? {
  bytes = try codec.from_base64_exact(code, codec.base64_url_safe)
  json.try_decode<Handout>(try bytes.utf8())
}

pub proof fn a_link_opens_what_was_shared(handout: Handout) {
  claim read_handout(handout.code()) == handout
}
