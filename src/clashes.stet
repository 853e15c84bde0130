// Finds examples that are spoken identically and structured differently.
import codec
import json { Json }
import sha256

// What matters about an example for a clash. An example with no parse has no `structure`, which
// differs from having any.
pub data Sample is Json { code: Text, spoken: Text, structure: Text? }

// All of the examples that are spoken one way, where they don't all have one structure.
pub data Clash { spoken: Text, samples: List<Sample> }

pub fn find(samples: [Sample]) -> List<Clash> {
  // Any two that sound alike and differ in structure are found together.
  claim every a in samples {
    every b in samples {
      if a.spoken == b.spoken and a.structure != b.structure {
        any clash in result { clash.samples.has(a) and clash.samples.has(b) }
      }
    }
  }

  // Nothing else is found.
  claim every clash in result { is_clash_of(samples, clash) }

  groups = samples.group_by(sample => sample.spoken)
  var found = List<Clash>()
  for spoken, alike in groups {
    invariant every key, group in groups {
      _rest.has(key) or is_uniform(group) or found.has(Clash { spoken: key, samples: group })
    }

    if not is_uniform(alike) { found.push(Clash { spoken, samples: alike }) }
  }

  found
}

spec fn is_clash_of(samples: [Sample], clash: Clash) -> Bool {
  clash.is_real() and every sample in clash.samples { samples.has(sample) }
}

pub spec fn Clash.is_real(self) -> Bool {
  (every sample in @samples { sample.spoken == @spoken }) and any a in @samples {
    any b in @samples { a.structure != b.structure }
  }
}

fn is_uniform(samples: [Sample]) -> Bool {
  samples.all(sample => sample.structure == samples[0].structure)
}

pub fn Clash.codes(self) -> List<Text> { @samples.map(sample => sample.code) }

// The id changes whenever the clash does, so it names just what a maintainer saw in a report.
pub fn Clash.id(self) -> Text {
  codec.hex(sha256.sha256(json.encode(@samples.sorted_by(sample => sample.code[..]))))
}

pub type Reason = Text where not it.is_blank() and it.size <= 2_000, "must have 1 to 2,000 bytes"

// A maintainer's decision that these examples may sound alike. `recorded_by` is their member id.
pub data Exception { clash: Clash, reason: Reason, recorded_by: Text, recorded_at: Moment }

// An exception stops allowing a clash once an example joins it, or one of its examples has another
// structure or spoken form, since no maintainer has seen that.
pub fn Exception.allows(self, clash: Clash) -> Bool {
  clash.samples.all(sample => @clash.samples.has(sample))
}
