fn Index.add_from(edit self, files: [List<u8>], file: FileNumber) {
  new = files[file]
  neighbor = @neighbor(at => new.get(at)) else {
    @add_first(file)
    return
  }

  other = files[neighbor]
  for at in 0..max(new.size, other.size) {
    if new.get(at) != other.get(at) {
      difference = Difference { at, new_byte: new.get(at), neighbor_byte: other.get(at) }
      expect @add_beside(file, neighbor, difference)
      return
    }
  }

  @add_twin(file, neighbor)
}

fn index_of(files: [List<u8>]) -> Index {
  var index = Index()
  for file in 0..files.size { index.add_from(files, file) }
  index
}

// With three values for a byte, files often share a start.
type Digit = u8 where it <= 2
type Step = add(List<Digit>) | remove(u8) | look_for(u8, length: u8) | look_for_other(List<Digit>)

fn expect_found(index: Index, files: [List<u8>], present: [FileNumber], candidate: [u8]) {
  suspect = index.suspect(candidate.size, at => candidate[at])
  if suspect is some(file) { expect present.has(file) }
  expect (suspect is some(found) and files[found].starts_with(candidate))
    == present.any(file => files[file].starts_with(candidate))
}

test "finds a file whenever a plain search does" (steps: List<Step>) {
  var index = Index(), files = List<List<u8>>(), present = List<FileNumber>()
  for step in steps {
    match step {
      :add(digits) => {
        present.push(files.size)
        files.push(digits.map(digit => u8(digit)))
        index.add_from(files, files.size - 1)
      }
      :remove(pick) => if not present.is_empty() {
        index.remove(present.remove(Int(pick) % present.size))
      }
      :look_for(pick, length) => if not files.is_empty() {
        expect_found(index, files, present, files[Int(pick) % files.size].first_items(length))
      }
      :look_for_other(digits) => expect_found(index, files, present, digits.map(digit => u8(digit)))
    }

    expect index.is_empty() == present.is_empty()
    for file in present { expect_found(index, files, present, files[file]) }
  }
}

test "asks only for the bytes at which the files differ" {
  files = ["header-a-1", "header-a-2", "header-b-1"].map(text => copy text.bytes)
  var index = index_of(files), asked = List<Size>()
  expect index.suspect(10, at => {
    asked.push(at)
    files[1][at]
  }) == 1

  expect asked == [7, 9]

  index.remove(2)
  asked.clear()
  expect index.suspect(10, at => {
    asked.push(at)
    '3'
  }) is none

  expect asked == [9]
}

test "refuses a difference that contradicts earlier reads" {
  var index = index_of([copy "a".bytes, copy "b".bytes])
  expect not index.add_beside(2, 0, Difference { at: 0, new_byte: 'b', neighbor_byte: 'a' })
  expect not index.add_beside(2, 0, Difference { at: 0, new_byte: 'c', neighbor_byte: 'c' })
  expect index.suspect(1, _ => 'b') == 1
}
