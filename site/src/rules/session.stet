// One sitting with the speaker, and its clock.
import json { Json }
import ./cell { Cell }

pub type Minutes = Int where 1 <= it <= 480, "Choose from 1 to 480 minutes."

pub const extra_minutes = 5

const longest_wind_down = 5m
const max_askings = 2

pub type Phase = working | winding_down | over

pub data Session {
  started: Moment,
  winds_down: Moment,
  ends: Moment,
  asked: List<Cell> = [],
  skipped: List<Cell> = [],
}

pub Session is Json

// The last tenth of the time is for winding down.
pub fn Session.new(now: Moment, minutes: Minutes) -> Session {
  length = 1m * minutes
  ends = now + length
  Session { started: now, winds_down: ends - min(length / 10, longest_wind_down), ends }
}

pub fn Session.phase(self, now: Moment) -> Phase {
  claim (result == :over) == (now >= @ends)
  claim (result == :working) == (now < @winds_down and now < @ends)

  if now >= @ends { :over } else if now >= @winds_down { :winding_down } else { :working }
}

// The extra time counts from now if the agreed time has already passed.
pub fn Session.extend(edit self, now: Moment) {
  @ends = max(@ends, now) + 1m * extra_minutes
  @winds_down = @ends - 1m
}

// Rounded up, so that it only reads 0 once the time is over.
pub fn Session.minutes_left(self, now: Moment) -> Int {
  max(0, (@ends - now).ms().ceil_div(60_000))
}

// Whether this form has had all the attention that it should get in one sitting.
pub fn Session.is_done_with(self, cell: Cell) -> Bool {
  @skipped.has(cell) or @asked.count(it => it == cell) >= max_askings
}
