#!/bin/sh
# Adds the package to a new project, as the README says to, and proves programs that use it.
# That proves the package's claims again in a stricter way than its own `stet prove` does, and a
# program can't be released until they pass.
set -eu

package=$PWD
project=$(mktemp -d)
trap 'rm -rf "$project"' EXIT
cd "$project"
stet new . tool empty
stet add "$package" books/pageturner

# The README's example prints what its comments say.
sed -n '/^```stet$/,/^```$/p' "$package/README.md" | sed '/^```/d' > src/main.stet
sed -n 's|^  draw(book)  // ||p' src/main.stet > expected.txt
stet run > printed.txt
diff expected.txt printed.txt
stet prove

# A program only proves what it reaches, so this one makes every call, and has claims of its own.
cat > src/main.stet <<'END'
must only panic explicitly

import books/pageturner { Edit, FacingRange, Layout, Mark, Picture, Place, Turner, has_character }

fn rotate(edit book: Turner, breaks: [Int]) {
  proved require book.queue.size == 0

  claim if book.spread() is some(shown) {
    any page in shown.pages() { has_character(page, old book.anchor) }
  }

  book.resize(Layout { columns: :two })
  if book.next_request() is some(request) { book.supply(request, breaks) }
}

// A claim may name lists that are too long for a program to hold.
fn compare_answers(book: Turner, breaks: [Int], a: [Picture], b: [Picture]) {
  claim if book.is_valid_answer(0, breaks, a + b, [], []) {
    book.is_valid_answer(0, breaks, a, [], [])
  }

  claim if book.has_answer(0, breaks, a + b, [], []) { book.is_measured(0) }
}

fn main() {
  var book = Turner.new([900, 2500], opening: 1)
  compare_answers(book, [], [], [])
  rotate(edit book, [500])
  book.resize(Layout { ..book.layout, chapters_open_trailing: true })
  book.set_direction(:right_to_left)
  book.edit_chapter(1, Edit { start: 0, end: 10 })
  book.set_length(1, 2000)
  book.jump(book.place_at(1000) else Place { chapter: 0, offset: 0 })
  book.turn(:forward)
  book.supply(book.request(1), [500, 1000], wide: [Picture { start: 500, end: 1000 }])
  cover = Mark { offset: 0, placement: :centered }
  figure = FacingRange { start: 550, end: 650 }
  book.supply(book.request(0), [300, 600], marks: [cover], facing: [figure])
  Console.print("{book.chapter_count()} {book.is_waiting()} {book.progress().fraction()}")
}
END

for name in $(sed -n 's/^pub fn [A-Za-z]*\.\([a-z_]*\)(.*/\1/p' "$package"/pageturner.stet); do
  grep -q "\.$name(" src/main.stet || { echo "this program has to call $name"; exit 1; }
done

stet prove
