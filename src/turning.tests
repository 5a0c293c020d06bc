import ./answers { Answer, Picture }
import ./pagination { Pagination }

fn at(chapter: Int, offset: Int) -> Place { Place { chapter, offset } }

// Two measured chapters with ten characters on a page, and then one that isn't measured.
fn book() -> List<Chapter> {
  [
    Chapter(35).measured(Pagination(35, Answer { breaks: [10, 20, 30] })),
    Chapter(25).measured(Pagination(25, Answer {
      breaks: [10, 20],
      wide: [Picture { start: 10, end: 20 }],
    })),
    Chapter(50),
  ]
}

fn step_from(chapter: Int, offset: Int, turn: Turn, columns: Columns) -> Step {
  step(book(), at(chapter, offset), turn, columns)
}

test step_from {
  0, 5, :forward, :one  => :to(at(0, 10))
  0, 5, :forward, :two  => :to(at(0, 20))
  0, 34, :back, :one    => :to(at(0, 20))
  0, 34, :back, :two    => :to(at(0, 0))
  0, 20, :forward, :two => :to(at(1, 0))
  1, 0, :back, :one     => :to(at(0, 30))
  1, 0, :back, :two     => :to(at(0, 20))
  1, 0, :forward, :two  => :to(at(1, 10))
  1, 20, :back, :two    => :to(at(1, 10))
  0, 15, :back, :two    => :edge
  1, 20, :forward, :two => :needs(2)
  2, 0, :back, :two     => :needs(2)
}

test "there's nothing after the last page" {
  expect step(book()[..2], at(1, 20), :forward, each(Columns.all)) == :edge
}
