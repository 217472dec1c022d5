// The logbook that's kept in the browser, and what the latest finish added to it.
import storage
import ./rules/descent { Descent }
import ./rules/logbook { Gains, Logbook, Result }
import ./rules/trails { Trail }

live saved = storage.slot("logbook", Logbook {})
pub live logbook = @saved.value
pub var gains = Gains {}

// This is called for each run as it crosses the line.
pub fn note_finish(trail: Trail, finished: Descent) {
  if finished.is_practice { @gains = Gains {} } else { enter_in_logbook(trail, finished) }
}

fn enter_in_logbook(trail: Trail, counted: Descent) {
  proved require not counted.is_practice

  outcome = Result.of(counted.run.orange)
  @gains = @saved.change(book => book.enter(trail, outcome))
}
