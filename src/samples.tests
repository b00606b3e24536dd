// Values that the tests of several modules share.
import ./chore { Chore, Definition, Ending, Outcome }

// The tests count time from this moment.
pub fn at(offset: Duration) -> Moment { Moment.from_seconds(1_800_000_000) + offset }

pub fn daily(command: Str) -> Definition { Definition { command, period: 24h, grace: 6h } }

pub fn ended(offset: Duration, ending: Ending) -> Outcome { Outcome { at: at(offset), ending } }
