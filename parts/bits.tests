test "it lists what two sets share" (mine: List<u16>, theirs: List<u16>, both: List<u16>) {
  size = each(128, 1536)
  var a = Bits {}, b = Bits {}, found: List<Size> = [7], expected = List<Size>()
  a.widen(width_for(size))
  b.widen(width_for(size))
  for member in mine + both { a.add(Int(member) % size) }
  for member in theirs + both { b.add(Int(member) % size) }
  a.list_shared(b, edit found)
  a.each(member => if b.has(member) { expected.push(member) })
  expect found == expected and both.all(member => found.has(Int(member) % size))
}
