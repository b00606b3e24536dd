// Whether the machine is quiet enough for a chore that can still afford to wait.

pub type Average = Decimal(2)

pub type Load = low | high(average: Average, limit: Average) | unreadable

// Judges the one-minute average in `loadavg`, which is the text of /proc/loadavg.
pub fn judge(loadavg: Str, limit: Average) -> Load {
  average = Average.read(loadavg.cut(' ').0) else return :unreadable
  if average <= limit { :low } else { :high(average, limit) }
}

expect judge("0.99 7.00 7.00 1/152 2402\n", 1) == :low
expect judge("1.00 7.00 7.00 1/152 2402\n", 1) == :low
expect judge("1.01 0.00 0.00 1/152 2402\n", 1) == :high(1.01, 1)
expect judge(each("", "nan 0.00"), 1) == :unreadable
