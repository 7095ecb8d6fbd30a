test "two sequences have the same node just when they're equal" (sequences: List<List<u32>>) {
  var trie = Trie(), nodes = Map<List<u32>, u32>()
  for sequence in sequences + sequences {
    var node = root
    for item in sequence { node = trie.step(node, item) }
    expect nodes.get_or_insert(sequence, node) == node
  }

  expect Set.of(nodes.values()).size == nodes.size
}
