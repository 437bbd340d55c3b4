// From the input's text to the catalog's entries, or else to all the mistakes in it.
import ./catalog
import ./entries { Entry }
import ./fit { Limits }
import ./reader { Invalid, Reading }
import ./approval_messages
import ./source { Source }

pub data Conversion { source: Source, entries: List<Entry> }

pub fn convert(text: Str, limits: Limits, may_loosen: Bool) -> Conversion fails Invalid {
  reading = reader.read(text)
  entries = entries_for(reading, limits, may_loosen)
  Conversion { source: reading.source, entries }
}

// A malformed approval doesn't stop the others from being checked, so one run reports them all.
fn entries_for(reading: Reading, limits: Limits, may_loosen: Bool) -> List<Entry> {
  // No approval is ignored, and only an approval can have the input refused here.
  claim if succeeds { reading.malformed_approvals.is_empty() }
  claim if reading.source.approvals.is_empty() and reading.malformed_approvals.is_empty() {
    succeeds
  }

  var mistakes = copy reading.malformed_approvals
  entries = catalog.build(reading.source, limits, may_loosen) catch refused {
    mistakes.append(refused.refusals.map(it => approval_messages.mistake(it, reading.source.names)))
    fail Invalid { mistakes }
  }

  if not mistakes.is_empty() { fail Invalid { mistakes } }
  entries
}
