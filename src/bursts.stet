// Groups rapid shots into bursts.

// Returns each shot's burst, numbered from 1. A shot joins the burst of the one before it if it
// came at most `gap` later, so a burst can last longer than `gap`. A lone shot is a burst of one.
pub fn number(times: [Moment], gap: Duration) -> List<Int> {
  require times.is_sorted()
  claim result.size == times.size
  claim every i in 1..times.size {
    result[i] == result[i - 1] + if times[i] - times[i - 1] > gap { 1 } else { 0 }
  }

  // Two rapid shots are never split, whatever was taken between them.
  claim every j in 0..times.size {
    every i in 0..j {
      if times[j] - times[i] <= gap { result[i] == result[j] }
    }
  }

  var numbers = List<Int>(), burst = 1
  for at, time in times {
    if at > 0 and time - times[at - 1] > gap { burst += 1 }
    numbers.push(burst)
  }

  numbers
}
