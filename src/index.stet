// Chooses the samples that tell the card's files apart. It reads nothing itself.
//
// It's a PATRICIA tree. Each fork is the first offset at which the files below it differ, and has a
// branch for each byte that they have there. So an archive file is narrowed to one card file by a
// few of its bytes, however many card files have its size.

// The caller's number for a file.
pub type FileNumber = Size

// The byte that a file has at some offset, or none if it ends before that.
pub type Byte = u8?

// Nodes refer to each other by position, since a tree can be too deep for recursion.
type Node = fork(Size) | leaf(Size)

// The branch that a node hangs from. The root has none.
data Place { fork: Size, byte: Byte }

data Fork { at: Size, branches: Map<Byte, Node> = Map(), place: Place? = none }

// Files with the same contents.
data Leaf { files: List<FileNumber>, place: Place? = none }

pub type Index {
  root: Node? = none,
  forks: List<Fork> = [],
  leaves: List<Leaf> = [],
  leaf_of: Map<FileNumber, Size> = Map(),
}

// The first place at which a new file differs from its neighbor, and what each has there.
pub data Difference { at: Size, new_byte: Byte, neighbor_byte: Byte }

pub fn Index.new() -> Index { Index {} }

pub fn Index.is_empty(self) -> Bool { @root is none }

// Returns the file to compare a candidate of this size with. If the candidate is the start of any
// file here, or all of it, then that's true of the result. Each offset is asked for at most once.
pub fn Index.suspect<E>(self, size: Size, byte_at: fn(Size) -> Byte fails E) -> FileNumber?
    fails E {
  var node = try @root
  while node is :fork(number) and @forks[number].at < size {
    fork = @forks[number]
    node = try fork.branches.get(byte_at(fork.at))
  }

  @any_below(node)
}

// Returns a file that shares the longest start with a new one, or none if the index is empty.
pub fn Index.neighbor<E>(self, byte_at: fn(Size) -> Byte fails E) -> FileNumber? fails E {
  var node = try @root
  while node is :fork(number) {
    fork = @forks[number]
    node = fork.branches.get(byte_at(fork.at)) else break
  }

  @any_below(node)
}

fn Index.any_below(self, top: Node) -> FileNumber {
  var node = top
  loop {
    match node {
      :fork(number) => node = @forks[number].any_branch()
      :leaf(number) => return @leaves[number].files.last() else panic("a leaf has a file")
    }
  }
}

fn Fork.any_branch(self) -> Node {
  for _, node in @branches { return node }
  panic("a fork has a branch")
}

pub fn Index.add_first(edit self, file: FileNumber) {
  require @is_empty()

  leaf = @new_leaf(file)
  @attach(leaf, none)
}

// Adds a file that has the same contents as `twin`.
pub fn Index.add_twin(edit self, file: FileNumber, twin: FileNumber) {
  leaf = @leaf_number(twin)
  @leaves[leaf].files.push(file)
  @leaf_of[file] = leaf
}

// Adds a file beside the one that `neighbor` returned for it. Returns false, and adds nothing, if
// `difference` contradicts what was read before.
pub fn Index.add_beside(
  edit self,
  file: FileNumber,
  neighbor: FileNumber,
  difference: Difference,
) -> Bool {
  if difference.new_byte == difference.neighbor_byte { return false }

  var below = Node.leaf(@leaf_number(neighbor))
  while @place_of(below) is some(place) and @forks[place.fork].at >= difference.at {
    below = :fork(place.fork)
  }

  fork = if below is :fork(number) and @forks[number].at == difference.at {
    if @forks[number].branches.has(difference.new_byte) { return false }
    number
  } else {
    @insert_fork(below, difference.at, difference.neighbor_byte)
  }

  leaf = @new_leaf(file)
  @attach(leaf, Place { fork, byte: difference.new_byte })
  true
}

// A fork that's left with one branch goes too, since its sample would tell nothing apart.
pub fn Index.remove(edit self, file: FileNumber) {
  number = @leaf_of.swap_remove(file) else panic("the file is in the index")
  edit leaf = @leaves[number]
  _ = leaf.files.remove(leaf.files.find_last_where(each => each == file) else panic("it's there"))
  if not leaf.files.is_empty() { return }

  place = leaf.place else {
    @root = none
    return
  }

  edit fork = @forks[place.fork]
  _ = fork.branches.swap_remove(place.byte)
  if fork.branches.size == 1 {
    (last_branch, above) = (fork.any_branch(), fork.place)
    @attach(last_branch, above)
  }
}

// Puts a new fork in the place of `below`, which becomes its branch for `byte`.
fn Index.insert_fork(edit self, below: Node, at: Size, byte: Byte) -> Size {
  fork = @forks.size
  @forks.push(Fork { at })
  @attach(:fork(fork), @place_of(below))
  @attach(below, Place { fork, byte })
  fork
}

fn Index.new_leaf(edit self, file: FileNumber) -> Node {
  number = @leaves.size
  @leaves.push(Leaf { files: [file] })
  @leaf_of[file] = number
  :leaf(number)
}

fn Index.leaf_number(self, file: FileNumber) -> Size {
  @leaf_of.get(file) else panic("the file is in the index")
}

fn Index.place_of(self, node: Node) -> Place? {
  match node {
    :fork(number) => @forks[number].place
    :leaf(number) => @leaves[number].place
  }
}

fn Index.attach(edit self, node: Node, place: Place?) {
  match node {
    :fork(number) => @forks[number].place = place
    :leaf(number) => @leaves[number].place = place
  }

  if place is some(branch) {
    @forks[branch.fork].branches[branch.byte] = node
  } else {
    @root = node
  }
}
