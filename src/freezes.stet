// Change freezes: the days on which no conversion may run, anywhere in the fleet.
import time { DayNumber }

// Its first and last days are both frozen.
pub data Freeze { first: DayNumber, last: DayNumber } where first <= last
