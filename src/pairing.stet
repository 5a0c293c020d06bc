// Which part of a two-page spread each of a chapter's pages takes.

// The leading side is the one where reading starts. A centered page has a spread to itself, at its
// ordinary width.
pub type Placement = leading | trailing | centered

// What an answer says about one page.
pub data Wish {
  is_wide: Bool,
  // This comes from the page's earliest mark.
  placement: Placement?,
  // Whether a facing range lies on just this page and the next.
  faces_next: Bool,
}

// The halves of a spread that a page takes, in reading order. A centered page takes the middle.
pub type Half = first | second | both | middle

// With `opens_trailing`, the first page takes the second half, unless its own wishes place it.
pub fn pair_up(wishes: [Wish], opens_trailing: Bool) -> List<Half> {
  claim is_paired(wishes, opens_trailing, result)

  var halves = List<Half>()
  for page, wish in wishes {
    can_trail = if page == 0 {
      opens_trailing and not wants_to_lead(wishes, page)
    } else {
      halves.last() == :first and (wishes[page - 1].faces_next or not wants_to_lead(wishes, page))
    }

    halves.push(fixed_half(wish) else (if can_trail { :second } else { :first }))
  }

  halves
}

// Whether a page is asked to face the next one, and that one is free to take the trailing side.
fn wants_to_lead(wishes: [Wish], page: Int) -> Bool {
  require 0 <= page < wishes.size

  wishes[page].faces_next
    and wishes.get(page + 1) is some(next)
    and fixed_half(next) is none | some(:second)
}

// Returns the half that a page takes whatever its neighbors do, if there is one.
fn fixed_half(wish: Wish) -> Half? {
  if wish.is_wide { return :both }
  match try wish.placement {
    :leading => :first
    :trailing => :second
    :centered => :middle
  }
}

pub spec fn is_paired(wishes: [Wish], opens_trailing: Bool, halves: [Half]) -> Bool {
  halves.size == wishes.size
    and every page, half in halves { half == half_of(wishes, opens_trailing, page) }
}

// The README's rules, in its order. `pair_up` is proved to follow them.
pub spec fn half_of(wishes: [Wish], opens_trailing: Bool, page: Int) -> Half? {
  wish = try wishes.get(page)
  if wish.is_wide { return :both }
  if wish.placement == :leading { return :first }
  if wish.placement == :trailing { return :second }
  if wish.placement == :centered { return :middle }
  if is_kept(wishes, page) { return :first }
  if is_kept(wishes, page - 1) { return :second }
  if page == 0 and opens_trailing { return :second }
  if half_of(wishes, opens_trailing, page - 1) == :first { :second } else { :first }
}

// Whether a facing range lies on a page and the next, and doesn't give way.
pub spec fn is_kept(wishes: [Wish], page: Int) -> Bool {
  first = wishes.get(page) else return false
  second = wishes.get(page + 1) else return false
  first.faces_next
    and not (first.is_wide or second.is_wide)
    and not (first.placement == :centered or second.placement == :centered)
    and not (first.placement == :trailing or second.placement == :leading)
    and not is_kept(wishes, page - 1)
}
