// Examples of page numbers, estimates and a slider's positions.

import pageturner { Layout, Turner }
import ./helpers { at, measure, two_up }

fn page_numbers(book: Turner) -> Text {
  now = book.progress()
  "{now.first_page}-{now.last_page} of {if now.is_exact { "" } else { "about " }}{now.page_count}"
}

test "the estimate starts from the guess, learns from full pages and ends exact" {
  var book = Turner([3, 95, 200], opening: 1, Layout { columns: :two, page_length_guess: 50 })
  book.jump(at(2, 120))
  expect page_numbers(book) == "6-6 of about 7"
  measure(edit book, 0, 10)  // A title page says nothing about how much a page holds.
  expect page_numbers(book) == "6-6 of about 7"
  measure(edit book, 1, 10)
  expect page_numbers(book) == "24-24 of about 31"
  measure(edit book, 2, 20)
  expect page_numbers(book) == "18-19 of 21"
  book.resize(Layout { page_length_guess: 100 })
  expect page_numbers(book) == "4-4 of about 4"
}

test "pictures at the front count as their own pages, and the text is learned from" {
  var book = Turner([6] + List.filled(20, 30_000), opening: 1)
  expect page_numbers(book) == "1-1 of about 401"
  measure(edit book, 0, 1)
  expect page_numbers(book) == "1-1 of about 406"
  book.jump(at(11, 15_000))
  expect page_numbers(book) == "217-217 of about 406"
  measure(edit book, 1, 1000)
  expect page_numbers(book) == "322-322 of about 606"
}

// Returns a book's page count when only its first chapter is measured.
fn count_after_first(lengths: [Int], breaks: [Int]) -> Int {
  var book = Turner(lengths, opening: 1)
  book.supply(book.request(0), breaks)
  book.progress().page_count
}

test "a few title pages don't set the estimate for a novel" {
  expect count_after_first([800] + List.filled(20, 30_000), [20, 120, 700]) == 404
}

test "a comic's chapters are learned from, since none is short beside the others" {
  expect count_after_first(List.filled(8, 24), List.filled_by(24, offset => offset)) == 192
}

test "a comic with an afterword shows its progress only if a picture is as long as a page of text" {
  (picture_length, numbers, position, length) =
    each((1, "43-43 of about 63", 479, 30_480), (1500, "480-480 of about 500", 718_500, 750_000))

  var book = Turner(List.filled(20, 24 * picture_length) + [30_000], opening: 1)
  measure(edit book, 0, picture_length)
  book.jump(at(19, 23 * picture_length))
  expect page_numbers(book) == numbers
  expect book.progress().position == position and book.progress().length == length
}

test "exactly a quarter of the mean isn't short, and an edit elsewhere can change that" {
  var book = Turner([100, 700], opening: 1)
  book.supply(book.request(0), [10])
  expect book.progress().page_count == 72
  book.set_length(1, 701)
  expect book.progress().page_count == 3
  book.set_length(1, 700)
  expect book.progress().page_count == 72
}

test "a book with a short chapter still ends exact" {
  var book = Turner([6, 3000], opening: 1)
  measure(edit book, 0, 1)
  expect page_numbers(book) == "1-1 of about 8"
  measure(edit book, 1, 1000)
  expect page_numbers(book) == "1-1 of 9"
}

test "an empty chapter adds one offset to the length that the mean is taken of" {
  expect count_after_first([100, 1099, 0], [10]) == 113
  expect count_after_first([100, 1100, 0], [10]) == 4
}

test "what's short is decided exactly in the longest book" {
  most = Int.max_value()
  expect count_after_first([1 << 62, (1 << 62) - 1], [1 << 61]) == 4

  // A quarter of the mean is an eighth of an offset less than this.
  least = 1 << 60
  expect count_after_first([least, most - least], [1 << 59]) == 16
  expect count_after_first([least - 1, most - least + 1], [1 << 59])
    == 2 + (most - least + 1).ceil_div(1500)
}

test "a slider's position leads back to itself, at any size" {
  var book = Turner([3, 0, 4], opening: 1)
  position = each(0..8)
  book.jump(book.place_at(position) else panic("it's in the book"))
  book.resize(two_up)
  expect book.progress().position == position
  expect book.progress().fraction() == F64(position) / 8.0
  expect book.place_at(-1) is none and book.place_at(8) == at(2, 3) and book.place_at(9) is none
}

test "a slider's far end is the book's last character" {
  book = Turner([100, 200], opening: 1)
  expect book.place_at(each(299, 300)) == at(1, 199)
  expect book.place_at(each(301, -1)) is none
  expect Turner([100, 0], opening: 1).place_at(101) == at(1, 0)
  expect Turner([Int.max_value()], opening: 1).place_at(Int.max_value())
    == at(0, Int.max_value() - 1)
}

test "a book may be as long as an Int can count, and no longer" {
  most = Int.max_value()
  expect Turner([most, 0], opening: 1) fails :too_long

  (guess, pages) = each((1, most), (most, 3))
  var book = Turner([most - 2, 2], opening: 1, Layout { page_length_guess: guess })
  book.jump(at(1, 1))
  expect book.progress().position == most - 1
  measure(edit book, 1, 1)
  expect book.progress().last_page == pages and book.progress().page_count == pages

  // Here a page for each offset is learned, and not guessed.
  expect count_after_first([1 << 60, most - (1 << 60)], [1]) == most - (1 << 60) + 2
}
