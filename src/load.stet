// Whether the machine is quiet enough for a chore that can still afford to wait.

pub type Average = Decimal(2)

pub type Load = low | high(average: Average, limit: Average) | settling | unreadable

// Judges the one-minute average in `loadavg`, which is the text of /proc/loadavg. Just after
// a boot or a sleep, a low average says nothing yet about what the owner has sat down to do.
pub fn judge(loadavg: Str, limit: Average, has_settled: Bool) -> Load {
  // It's low only at or under the limit, and never if there's no number to go by.
  spec first_word = loadavg[..loadavg.find_or_end(' ')]
  claim (result is :low)
    == (has_settled and Average.read(first_word) is some(number) and number <= limit)

  average = Average.read(loadavg.cut(' ').0) else return :unreadable
  if average > limit { :high(average, limit) } else if has_settled { :low } else { :settling }
}

expect judge("0.99 7.00 7.00 1/152 2402\n", 1, true) == :low
expect judge("1.00 7.00 7.00 1/152 2402\n", 1, true) == :low
expect judge("1.01 0.00 0.00 1/152 2402\n", 1, true) == :high(1.01, 1)
expect judge(each("", "nan 0.00"), 1, true) == :unreadable
expect judge("0.00 0.00 0.00 1/152 2402\n", 1, false) == :settling
