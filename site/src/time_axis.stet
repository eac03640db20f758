// The stretch of the day that the timeline shows.
import ./day { Day, Period }
import ./timetable { Timetable }

pub type TimeAxis { start: Int, end: Int }

// It runs in whole hours to a little after her day, and further if a trial overruns that.
pub fn TimeAxis.new(day: Day, timetable: Timetable) -> TimeAxis {
  end = max(day.back_by + 30, timetable.back_at).ceil_div(60) * 60
  TimeAxis { start: day.leaves_at / 60 * 60, end }
}

pub fn TimeAxis.shows_any_of(self, period: Period) -> Bool {
  period.until >= @start and period.from <= @end
}

// How far along a minute is, as a percentage. One that's off the axis is put at its edge.
pub fn TimeAxis.at(self, minute: Int) -> F64 { @percent(minute.clamp(@start, @end) - @start) }

// The same, but measured back from the axis's end.
pub fn TimeAxis.from_end(self, minute: Int) -> F64 { @percent(@end - minute.clamp(@start, @end)) }

fn TimeAxis.percent(self, minutes: Int) -> F64 {
  (F64(minutes) * 10_000.0 / F64(@end - @start)).round() / 100.0
}

// The hours to label, as minutes, which are few enough to fit on a phone.
pub fn TimeAxis.ticks(self) -> List<Int> {
  gap = (@end - @start).ceil_div(6 * 60) * 60
  List.filled_by((@end - @start).ceil_div(gap), i => @start + i * gap)
}

expect TimeAxis { start: 480, end: 1080 }.ticks() == [480, 600, 720, 840, 960]

expect [400, 630, 2000].map(minute => TimeAxis { start: 480, end: 1080 }.at(minute))
  == [0.0, 25.0, 100.0]
