import lanelog { Recovery }
import ../plain { RecordSizes, image_of, records_of }
import ../simulated_disk { Drive, Files, Platter, SimulatedDisk }
import ../storage { Storage }
import ./helpers/handed { Unreadable }

with Platter = SimulatedDisk.new([]), Storage = Drive { flush_time: 1ms }

fn put_on_disk(bytes: [u8]) {
  expect Storage.write(0, bytes) is :done
  expect Storage.flush() is :done
}

// The other tests go through `recover`, so these use `open`.
fn found_by_open() -> (List<List<u8>>, Recovery) {
  var records = List<List<u8>>()
  log = lanelog.open(record => records.push(record))
  (records, log.recovery)
}

// Expects that a power cut now would leave exactly these bytes.
fn expect_flushed(bytes: [u8]) {
  for seed in 0..20 { expect Platter.cut_power(seed) == bytes }
}

test "an empty disk is an empty log" {
  expect found_by_open() == ([], Recovery { records: 0, dropped_bytes: 0 })
}

test "a torn tail is cut off for good" (sizes: RecordSizes, lost: u8, junk: List<u8>) {
  records = records_of(sizes)
  image = image_of(records)
  found = concat([image.bytes[..max(0, image.bytes.size - lost)], junk])
  count = image.intact_count(found)
  end = image.size_with(count)
  put_on_disk(found)
  if each(false, true) { Storage.write_spare.answer_next(:failed("no room")) }

  (recovered, recovery) = found_by_open()
  expect recovered == records[..count]
  expect recovery == Recovery { records: count, dropped_bytes: found.size - end }
  expect_flushed(image.bytes[..end])
}

test "good records after a bad one are cut off too, across several reads" {
  records = records_of(List.filled(130, 1200))
  image = image_of(records)
  var found = copy image.bytes
  found[image.ends[70] + 600] ^= 1
  put_on_disk(found)
  expect found_by_open().0 == records[..71]
  expect_flushed(image.bytes[..image.ends[70]])
}

test "recovery doesn't pick up again after a gap, even if what follows would fit" {
  records = records_of([501, 501])
  image = image_of(records)

  // The second block is moved to the start of the second read.
  put_on_disk(concat([image.bytes[..512], List.filled(127 * 512, u8(0)), image.bytes[512..]]))
  expect found_by_open().0 == records[..1]
  expect_flushed(image.bytes[..512])
}

test "records that were never flushed are safe once they've been replayed" {
  image = image_of(records_of([3, 700]))
  expect Storage.write(0, image.bytes) is :done
  if each(false, true) { Storage.write_spare.answer_next(:failed("no room")) }
  expect found_by_open().0.size == 2
  expect_flushed(image.bytes)
}

test "a read that fails or comes up short isn't taken for the end of the log" {
  image = image_of(records_of([3, 700]))
  put_on_disk(image.bytes)

  // The first read only looks for a checkpoint.
  if each(false, true) { Storage.read.answer_next(:ok(image.bytes)) }
  Storage.read.answer_next(each(:failed("loose cable"), :ok(copy image.bytes[..20]), :malformed))
  expect found_by_open() fails :disk_failed(_)
  expect Storage.truncate never called
}

test "a replay that fails leaves the disk as it was" {
  image = image_of(records_of([3, 700]))
  put_on_disk(image.bytes)
  expect lanelog.open(_ => fail Unreadable {}) fails Unreadable {}
  expect_flushed(image.bytes)
}

test "a power cut at any point in a recovery loses nothing" (seed: Int, is_full: Bool) {
  records = records_of([3, 700, 40])
  image = image_of(records)
  put_on_disk(image.bytes[..image.bytes.size - 1])

  // It takes four calls to read the log, and nine to replace it, or seven to try that and truncate.
  if is_full { Storage.write_spare.answer_next(:failed("no room")) }
  Platter.cut_power_after(each(0..if is_full { 11 } else { 13 }))
  expect found_by_open() fails :disk_failed(_)

  surviving = Platter.cut_power(seed)
  with Platter = SimulatedDisk.new(surviving), Storage = Drive { flush_time: 1ms } {
    expect found_by_open().0 == records[..2]
  }
}

test "a log stays in its old file only if the disk won't take a copy, and no spare is left" {
  image = image_of(records_of([3, 700]))
  put_on_disk(image.bytes + [1])

  refused = each("create", "write", "flush", "nothing")
  match refused {
    "create" => Storage.create_spare.answer_next(:failed("no room"))
    "write" => Storage.write_spare.answer_next(:failed("no room"))
    "flush" => Storage.flush_spare.answer_next(:failed("no room"))
    else => {}
  }

  expect lanelog.open(_ => {}).is_in_new_file == (refused == "nothing")
  for seed in 0..20 {
    expect Platter.cut_power_to_files(seed) == Files { log: image.bytes }
  }
}
