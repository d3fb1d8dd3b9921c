// The Hundredth Copy: a game of keeping a memo through a hundred seasons of photocopying.
import ./vocabulary { Department }

fn main() -> u8 {
  for department in Department.all {
    reading = department.founding_reading()
    Console.print("{reading.sentence().pad_end(36)}{reading.effect().describe()}")
  }

  0
}
