// Has a cell for each position of the input, which holds the symbol that starts there and links the
// seam just before it into a list. An edit needs both, so they share a cache line.
import ./symbols { Symbol }

// No seam is at boundary 0, so that stands for the end of a list.
const no_seam = 0

type Cell { symbol: Symbol, list: u32 = 0, previous: u32 = no_seam, next: u32 = no_seam }

pub type Cells { cells: List<Cell> }

// The head of a doubly linked list of seams, which are in no particular order.
pub type SeamList { first: u32 = no_seam }

pub fn SeamList.new() -> SeamList { SeamList {} }

pub fn Cells.new(symbols: [Symbol]) -> Cells {
  Cells { cells: symbols.map(symbol => Cell { symbol }) }
}

pub fn Cells.symbol(self, start: Size) -> Symbol { @cells[start].symbol }

pub fn Cells.set_symbol(edit self, start: Size, symbol: Symbol) { @cells[start].symbol = symbol }

// Returns the id of the list that a seam was last added to.
pub fn Cells.list_id(self, seam: Size) -> u32 { @cells[seam].list }

// Adds a seam that isn't in any list.
pub fn Cells.add(edit self, edit list: SeamList, list_id: u32, seam: Size) {
  @cells[seam] = Cell { symbol: @symbol(seam), list: list_id, next: list.first }
  if list.first != no_seam { @cells[list.first].previous = u32(seam) }
  list.first = u32(seam)
}

// Removes a seam from the list that it's in.
pub fn Cells.remove(edit self, edit list: SeamList, seam: Size) {
  Cell { previous, next, .. } = @cells[seam]
  if previous == no_seam { list.first = next } else { @cells[previous].next = next }
  if next != no_seam { @cells[next].previous = previous }
}

// Returns a list's seams from left to right.
pub fn Cells.seams(self, list: SeamList) -> List<Size> {
  var seams = List<Size>(), seam = list.first
  while seam != no_seam {
    seams.push(seam)
    seam = @cells[seam].next
  }

  seams.sort_by_int(each => each)
  seams
}
