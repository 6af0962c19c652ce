// What can be concluded about some of the log's bytes.
import ./ledger { Span }

// Why some bytes are a scrap.
pub type Reason =
  | stray        // they fit no shape and no open message
  | unfinished   // they begin a message whose end never came
  | ambiguous    // they could be read in more than one way
  | too_tangled  // they came while there were too many readings to follow
  | late         // they were added to a rotated file after the next one had been started on

pub type Verdict = message(shape: Text) | scrap(Reason)

pub data Finding { verdict: Verdict, spans: List<Span> }

pub fn Finding.start(self) -> Size { @spans[0].start }
pub fn Finding.end(self) -> Size { @spans[@spans.size - 1].end }
