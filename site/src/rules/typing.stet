// Reads a cut's year as it's typed, a digit at a time.
import ./plan { Year }

pub type Digit = Size where it <= 9

// `tens` is a digit that's no year by itself, and waits for another.
pub type Typing { pub readonly tens: Digit? = none }

pub fn Typing.new() -> Typing {
  claim result.tens is none

  Typing {}
}

// Gives the year that this digit completes. After a year, or any two digits, the next starts
// afresh.
pub fn Typing.add(edit self, digit: Digit) -> Year? {
  spec number = (old @tens else 0) * 10 + digit
  claim if 6 <= number <= 40 { result == number } else { result is none }
  claim if old @tens is none and result is none { @tens == digit } else { @tens is none }

  if @tens.take() is some(tens) { return Year.of(tens * 10 + digit) }
  year = Year.of(digit)
  if year is none { @tens = digit }
  year
}

// Whether no year is written with the digit that's waiting.
pub fn Typing.is_stray(self) -> Bool { @tens == 0 or @tens == 5 }
