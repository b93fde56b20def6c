import random
import ./columns { each_column }

fn hashes_of(written: [Text]) -> List<u64> {
  var all = List<u64>(), hashes = [u64(0); block_rows]
  each_column(written, column => {
    hash_column(column, edit hashes)
    all.extend(hashes[..column.size])
  })

  all
}

test "a serial has one hash, however it's written" {
  serial = "0123456789abcdefghij"[..each(1..=20)]
  hashes = hashes_of([serial, " {serial}", "{serial}\t", "\"{serial}\"", "\"{serial} \""])
  expect hashes.all(hash => hash == hashes_of([serial])[0])
}

test "serials that count up get different fingerprints" {
  prefix = each("", "SN0000", "a long serial no. ")
  hashes = hashes_of(List.filled_by(3000, n => "{prefix}{n}"))
  expect Set.of(hashes.map(fingerprint)).size == 3000
}

test "an empty serial raises a doubt" {
  expect hashes_of(["a", each<Text>("", " ", "\"\"")]) fails InDoubt {}
}

fn plain_matches(pieces: [List<u64>]) -> List<(Int, u64)> {
  var counts = Map<u64, Int>(), found = List<(Int, u64)>()
  for hash in pieces.flatten() { counts.increment(hash >> 24) }
  for piece, hashes in pieces {
    for hash in hashes {
      if counts.get(hash >> 24) != 1 { found.push((piece, hash >> 24)) }
    }
  }

  found.sorted()
}

fn fast_matches(pieces: [List<u64>]) -> List<(Int, u64)> {
  all = List.filled_by(pieces.size, piece => Fingerprints.of(piece, pieces[piece]))
  found: List<(Int, u64)> = matches(all).map(one => (one.piece, one.fingerprint))
  found.sorted()
}

test "the matches are those of a plain count" (pieces: List<List<u64>>) {
  expect fast_matches(pieces) == plain_matches(pieces)
}

test "repeats are found among many, even when they share one bucket" {
  shift = each(0, 8)
  var rng = random.new(1)
  var pieces = List.filled_by(20, n => {
    List.filled_by(n * 30, _ => (u64(rng.below(1 << 40)) << 24) >> shift)
  })

  pieces[3].push(pieces[19][7])
  pieces[5].push(pieces[5][0])
  expect fast_matches(pieces) == plain_matches(pieces)
  expect fast_matches(pieces).size >= 4
}
