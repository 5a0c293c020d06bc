// Which part of a two-page spread each of a chapter's pages takes.

// The leading side is the one where reading starts. A centered page has a spread to itself, at its
// ordinary width.
pub type Placement = leading | trailing | centered

// What an answer says about one page. The placement is that of its earliest mark.
pub data Wish { is_wide: Bool, placement: Placement? }

// The halves of a spread that a page takes, in reading order. A centered page takes the middle.
pub type Half = first | second | both | middle

pub fn pair_up(wishes: [Wish]) -> List<Half> {
  claim is_paired(wishes, result)

  var halves = List<Half>()
  for wish in wishes {
    halves.push(fixed_half(wish) else (if halves.last() == :first { :second } else { :first }))
  }

  halves
}

// Returns the half that a page takes whatever its neighbors do, if there is one.
fn fixed_half(wish: Wish) -> Half? {
  if wish.is_wide { return :both }
  match try wish.placement {
    :leading => :first
    :trailing => :second
    :centered => :middle
  }
}

pub spec fn is_paired(wishes: [Wish], halves: [Half]) -> Bool {
  halves.size == wishes.size and every page, half in halves { half == half_of(wishes, page) }
}

// The README's rules, in its order. `pair_up` is proved to follow them.
pub spec fn half_of(wishes: [Wish], page: Int) -> Half? {
  wish = try wishes.get(page)
  if wish.is_wide { return :both }
  if wish.placement == :leading { return :first }
  if wish.placement == :trailing { return :second }
  if wish.placement == :centered { return :middle }
  if half_of(wishes, page - 1) == :first { :second } else { :first }
}
