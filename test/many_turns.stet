// Queues a turn for each of a million chapters that aren't measured, and takes them all back. That
// would take minutes if each turn searched the queue.

import pageturner { Place, Turn, Turner }

const chapters_beyond = 1_000_000

fn main() -> u8 {
  var book = Turner(List.filled(2 * chapters_beyond + 1, 30), opening: 1), taken_back = 0
  book.jump(Place { chapter: chapters_beyond, offset: 25 })
  book.supply(book.request(chapters_beyond), [])
  for (away, home) in [(Turn.forward, Turn.back), (Turn.back, Turn.forward)] {
    for _ in 0..chapters_beyond { book.turn(away) }
    for _ in 0..chapters_beyond {
      if book.turn(home) == :taken_back { taken_back += 1 }
    }
  }

  Console.print("took back {taken_back} turns")
  is_home = book.anchor == Place { chapter: chapters_beyond, offset: 0 } and not book.is_waiting()
  if is_home and taken_back == 2 * chapters_beyond { 0 } else { 1 }
}
