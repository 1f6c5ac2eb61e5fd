// Keeps a long JSON reply in little memory for as long as its slowest reader takes. It's compressed
// in pieces, and each reader has only one of those unpacked at a time.
import gzip
import tasks
import server/http

const piece_bytes = 32_768

pub type Packed { pub readonly size: Int, pieces: List<List<u8>> }

pub fn Packed.new(text: Str) -> Packed {
  Packed {
    size: text.size,
    pieces: text.bytes.chunks(piece_bytes).map(piece => gzip.compress(piece)),
  }
}

pub fn Packed.packed_bytes(self) -> Int { @pieces.sum(piece => piece.size) }

fn unpack(piece: [u8]) -> List<u8> {
  gzip.decompress(piece, max_output: piece_bytes) catch _ { panic("Packed.new compressed it") }
}

pub fn Packed.send(self, edit out: http.Stream) {
  if not out.start_response(http.json(200, ""), @size) { return }

  for piece in @pieces {
    // A quick reader never makes this wait, so other requests have to be given their turns.
    if not out.write(unpack(piece)) or not tasks.yield_now() { return }
  }
}
