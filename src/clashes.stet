// Finds examples that are spoken identically and structured differently.
import codec
import json { Json }
import sha256

// What matters about an example for a clash. An example with no parse has no `structure`, which
// differs from having any.
pub data Sample is Json { code: Text, spoken: Text, structure: Text? }

// All of the examples that are spoken one way, where they don't all have one structure.
pub data Clash { spoken: Text, samples: List<Sample> }

pub fn find(samples: [Sample]) -> List<Clash> {
  var found = List<Clash>()
  for spoken, alike in samples.group_by(sample => sample.spoken) {
    if alike.any(sample => sample.structure != alike[0].structure) {
      found.push(Clash { spoken, samples: alike })
    }
  }

  found
}

pub fn Clash.codes(self) -> List<Text> { @samples.map(sample => sample.code) }

// The id changes whenever the clash does, so it names just what a maintainer saw in a report.
pub fn Clash.id(self) -> Text {
  codec.hex(sha256.sha256(json.encode(@samples.sorted_by(sample => sample.code[..]))))
}

pub type Reason = Text where not it.is_blank() and it.size <= 2_000, "must have 1 to 2,000 bytes"

// A maintainer's decision that these examples may sound alike. `recorded_by` is their member id.
pub data Exception { clash: Clash, reason: Reason, recorded_by: Text, recorded_at: Moment }

// An exception stops covering a clash once an example joins it, or one of its examples has another
// structure or spoken form, since no maintainer has seen that.
pub fn Exception.covers(self, clash: Clash) -> Bool {
  clash.samples.all(sample => @clash.samples.has(sample))
}
