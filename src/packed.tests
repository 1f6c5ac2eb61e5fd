test "a reply of any length unpacks to what was packed" (pattern: Text) {
  length = each(0, 1, piece_bytes - 1, piece_bytes, piece_bytes + 1, 3 * piece_bytes)
  text = "{pattern}x".repeat(length / (pattern.size + 1) + 1)
  reply = Packed(text.first_bytes(length))
  expect reply.pieces.flat_map(piece => unpack(piece)) == text.first_bytes(length).bytes
  expect reply.size == text.first_bytes(length).size
}
