// A slow and obvious sequence, written from SPEC.md. It shares no code with the package.

// A symbol is the whole tree of its fusions.
pub type Tree = leaf(u8) | node(Tree, Tree)

pub fn Tree.items(self) -> List<u8> {
  match self {
    :leaf(item) => [item]
    :node(left, right) => left.items() + right.items()
  }
}

pub data Model { trees: List<Tree>, barriers: Set<Int> = Set() }

pub fn Model.new(input: [u8]) -> Model { Model { trees: input.map(item => Tree.leaf(item)) } }

// Returns the original position where a tree starts.
pub fn Model.start(self, index: Int) -> Int { @trees[..index].sum(tree => tree.items().size) }

// Returns the index of the tree that covers an original position.
pub fn Model.index_at(self, position: Int) -> Int? {
  var start = 0
  for index, tree in @trees {
    end = start + tree.items().size
    if start <= position < end { return index }
    start = end
  }

  none
}

fn Model.can_fuse(self, index: Int) -> Bool {
  index + 1 < @trees.size and not @barriers.has(@start(index + 1))
}

// Returns the index of each occurrence's left tree, found from left to right without overlaps.
pub fn Model.occurrences(self, left: Tree, right: Tree) -> List<Int> {
  var found = List<Int>(), index = 0
  while index + 1 < @trees.size {
    if @trees[index] == left and @trees[index + 1] == right and @can_fuse(index) {
      found.push(index)
      index += 2
    } else {
      index += 1
    }
  }

  found
}

// Each of these edits returns false if it isn't allowed.
pub fn Model.fuse_at(edit self, position: Int) -> Bool {
  index = @index_at(position) else return false
  if not @can_fuse(index) { return false }

  right = @trees.remove(index + 1)
  @trees[index] = :node(@trees[index], right)
  true
}

pub fn Model.fuse_all(edit self, left: Tree, right: Tree) -> Bool {
  found = @occurrences(left, right)
  for index in reverse found { _ = @fuse_at(@start(index)) }
  not found.is_empty()
}

pub fn Model.split_at(edit self, position: Int) -> Bool {
  index = @index_at(position) else return false
  :node(left, right) = @trees[index] else return false
  @trees = @trees[..index] + [left, right] + @trees[index + 1..]
  true
}

pub fn Model.split_all(edit self, tree: Tree) -> Bool {
  :node(left, right) = tree else return false
  had_tree = @trees.has(tree)
  @trees = @trees.flat_map(each => if each == tree { [left, right] } else { [each] })
  had_tree
}

pub fn Model.fuse_range(edit self, start: Int, end: Int) -> Bool {
  if not 0 <= start < end <= @start(@trees.size) { return false }
  if @barriers.any(barrier => start < barrier < end) { return false }

  loop {
    cut = [start, end].first_where(boundary => @is_inside_a_tree(boundary)) else break
    _ = @split_at(cut)
  }

  while @index_at(start) != @index_at(end - 1) { _ = @fuse_at(start) }

  true
}

fn Model.is_inside_a_tree(self, boundary: Int) -> Bool {
  @index_at(boundary) is some(index) and @start(index) < boundary
}

pub fn Model.add_barrier(edit self, position: Int) -> Bool {
  for index in 0..=@trees.size {
    if @start(index) == position {
      @barriers.add(position)
      return true
    }
  }

  false
}

pub fn Model.remove_barrier(edit self, position: Int) -> Bool {
  had_barrier = @barriers.has(position)
  @barriers.retain(barrier => barrier != position)
  had_barrier
}
