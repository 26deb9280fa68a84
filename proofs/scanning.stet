// Lemmas about format.stet's recovery.

import ../format { Found, Scan, padding }

// Reading in two parts is the same as reading all at once, as long as something bad in the first
// part is only taken for the end of the log if that part ends with its block.
pub proof fn reads_in_parts(scan: Scan, first: [u8], second: [u8]) {
  require scan.at >= 0
  decreases first.size

  spec middle = scan.over(first)
  spec end = scan.at + first.size
  claim if middle.at == end { scan.over(first + second) == middle.over(second) }
  claim if middle.at < end and end % 512 == 0 { scan.over(first + second) == middle }

  if scan.step(first) is some(next) {
    step_ignores_what_follows(scan, first, second)
    reads_in_parts(next, first[next.at - scan.at..], second)
  }
}

pub proof fn step_ignores_what_follows(scan: Scan, first: [u8], second: [u8]) {
  require scan.step(first) is not none
  claim scan.step(first + second) == scan.step(first)
}

// Padding holds no records, and is only accepted if it's all zeros.
pub proof fn reads_padding(scan: Scan, rest: [u8]) {
  require scan.at >= 0, rest.size <= padding(scan.at)
  decreases rest.size

  spec end = scan.over(rest)
  claim end == Scan { ..scan, at: end.at }
  claim (end.at == scan.at + rest.size) == every byte in rest { byte == 0 }

  if rest.size > 0 { reads_padding(Scan { ..scan, at: scan.at + 1 }, rest[1..]) }
}

// More bytes either add records to those that were found, or change nothing.
pub proof fn finds_no_less(scan: Scan, first: [u8], second: [u8]) {
  decreases first.size + second.size

  spec shorter = scan.over(first).found
  spec longer = scan.over(first + second).found
  claim shorter.records.is_prefix_of(longer.records)
  claim shorter == longer or shorter.records.size < longer.records.size

  if scan.step(first) is some(next) {
    step_ignores_what_follows(scan, first, second)
    finds_no_less(next, first[next.at - scan.at..], second)
  } else if scan.step(first + second) is some(next) {
    finds_no_less(next, [], (first + second)[next.at - scan.at..])
  }
}

// The bytes after the last record make no difference to what's found.
pub proof fn stops_at_last_record(scan: Scan, rest: [u8]) {
  decreases rest.size

  spec found = scan.over(rest).found
  claim found == scan.found or scan.over(rest[..found.size - scan.at]) == found.at_end()

  if found != scan.found and scan.step(rest) is some(next) {
    stops_at_last_record(next, rest[next.at - scan.at..])
  }
}

pub spec fn moved(scan: Scan, distance: Int) -> Scan {
  Scan {
    ..scan,
    found: Found { ..scan.found, size: scan.found.size + distance },
    at: scan.at + distance,
  }
}

// Bytes are read in the same way at the same place in any block.
pub proof fn reads_when_moved(scan: Scan, distance: Int, rest: [u8]) {
  require scan.at >= 0, scan.at + distance >= 0, distance % 512 == 0
  decreases rest.size

  claim moved(scan, distance).over(rest) == moved(scan.over(rest), distance)

  if scan.step(rest) is some(next) { reads_when_moved(next, distance, rest[next.at - scan.at..]) }
}
