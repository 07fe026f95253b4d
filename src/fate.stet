// What becomes of each block, and why ore stays in the ground.
import ./calendar { is_dug }
import ./mine { Mine }

pub table Reason  | mark: Str | label: Str {
  too_costly      | "$"       | "too costly to uncover"
  too_poor        | "-"       | "too poor to pay for its digging"
  protected       | "P"       | "under a protected area"
  needs_protected | "p"       | "needs protected ground removed"
  near_edge       | "e"       | "too near the grid's edge"
}

pub type Fate = air | dug(year: Int) | ore_left(Reason) | waste_left | protected_waste

pub fn fates(mine: Mine, years: [Int]) -> List<Fate> {
  needs_protected = mine.depending_on(cell => mine.is_protected(cell))
  needs_outside = mine.depending_on(cell => mine.blocks[mine.grid.index(cell)].kind is :outside)
  List.filled_by(mine.blocks.size, index => {
    block = mine.blocks[index]
    if block.mass == 0 { return :air }
    if is_dug(years[index]) { return :dug(years[index]) }

    is_protected = mine.is_protected(mine.grid.cell(index))
    if block.kind is not :ore {
      return if is_protected { :protected_waste } else { :waste_left }
    }

    :ore_left(reason(is_protected, needs_protected[index], needs_outside[index], block.value > 0))
  })
}

// Ore is only too costly to uncover if it may be dug, and would pay if it lay open.
table reason(
  is_protected: Bool,
  needs_protected: Bool,
  needs_outside: Bool,
  would_pay: Bool,
) -> Reason {
  true | _    | _    | _     => :protected
  _    | true | _    | _     => :needs_protected
  _    | _    | true | _     => :near_edge
  _    | _    | _    | false => :too_poor
  _    | _    | _    | true  => :too_costly
}
