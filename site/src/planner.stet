// The page's state: the search so far, and the step of it that she's looking at.
import ./frame { Frame }
import ./sample { sample_day }
import ./search { Search }

pub var log = Search(sample_day)
var step: Size = 0

pub live today = @log.day
pub live shown = Frame(@log, @step)
pub live last_step = frame.last_step(@log)
pub live is_at_end = @log.is_finished() and @step == @last_step

pub fn go_to(wanted: Int) { @step = wanted.clamp(0, @last_step) }

pub fn step_back() { go_to(@step - 1) }

pub fn step_forward() {
  if @step == @log.trials.size { @log.try_next() }
  go_to(@step + 1)
}

pub fn skip_to_result() {
  @log.finish()
  go_to(@last_step)
}
