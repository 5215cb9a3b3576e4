test "names are numbered as a list of the distinct ones would be" (wanted: List<Text>, more: u8) {
  var names = Names.new(expected: more % 5), seen = List<Text>()
  for name in wanted + List.filled_by(more, index => "c{index % 100}") + wanted {
    expect names.find(name).map(id => Int(id)) == seen.find(name)
    seen.push_unique(name)
    id = names.find_or_add(name)
    expect Int(id) == seen.find(name) and names.name(id) == name and names.count() == seen.size
  }
}

test "thousands of names are all found after the table has grown" {
  var names = Names.new()
  for id in 0..u32(5000) { expect names.find_or_add("cable {id}") == id }
  for id in 0..u32(5000) { expect names.find("cable {id}") == id }
}
