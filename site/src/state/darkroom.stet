// The work in the darkroom, which this browser keeps between visits.
import storage
import ../picture/atlas { Atlas }
import ../rules/sample { sample }
import ../rules/work { Work }

live saved = storage.slot("darkroom", Work { election: sample })

pub live election = @saved.value.election
pub live night = @saved.value.night(@saved.value.order)
pub live atlas = Atlas(@election)
