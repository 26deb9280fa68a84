import cores
import lanelog { Wal }
import sim
import tasks
import ../plain { RecordSizes, image_of, records_of }
import ../simulated_disk { Drive, Platter, SimulatedDisk }
import ../storage { Storage }
import ./helpers/faulty_disk { FaultyDisk }
import ./helpers/handed { open }
import ./helpers/timing { after, stop_by_panic }

with Platter = SimulatedDisk.new([]), Storage = Drive { flush_time: 1s }

test "an acknowledged record is on the disk" (sizes: RecordSizes, seed: Int) {
  records = records_of(sizes)
  with Wal = open() {
    for number, record in records { expect lanelog.append(record) == number }
  }

  expect Platter.cut_power(seed) == image_of(records).bytes
}

test "a reopened log carries on where it left off" (first: RecordSizes, second: RecordSizes) {
  records = records_of(first + second)
  with Wal = open() {
    for record in records[..first.size] { _ = lanelog.append(record) }
  }

  with Wal = open() {
    for number in first.size..records.size { expect lanelog.append(records[number]) == number }
  }

  expect Platter.cut_power(0) == image_of(records).bytes
}

test "a record that's larger than several of a recovery's reads comes back whole, or not at all" {
  records: List<List<u8>> = [[1], List.filled_by(300_000, i => u8(i % 251))]
  with Wal = open() {
    for number, record in records { expect lanelog.append(record) == number }
  }

  bytes = Platter.cut_power(0)
  expect bytes == image_of(records).bytes

  lost = each(0, 1, 150_000)
  with Platter = SimulatedDisk.new(copy bytes[..bytes.size - lost]),
      Storage = Drive { flush_time: 1s } {
    var recovered = List<List<u8>>()
    _ = lanelog.open(record => recovered.push(record))
    expect recovered == if lost == 0 { records[..] } else { records[..1] }
  }
}

test "forty busy lanes share each flush" {
  with Wal = lanelog.open(_ => {}, gather_time: 500ms) {
    cores.each(40, lane => {
      for roll in 0..20 { _ = lanelog.append([u8(lane), u8(roll)]) }
    })

    // The first leader doesn't know yet that others are coming.
    expect Wal.flushes() <= 21
    expect Storage.flush.calls.size == Wal.flushes() + 1
  }
}

fn time_to_append() -> Duration {
  start = Clock.monotonic()
  _ = lanelog.append([0])
  Clock.monotonic() - start
}

test "a lone lane waits only once for lanes that have left" {
  sim.set_max_delay(0ms)
  with Wal = lanelog.open(_ => {}, gather_time: 300ms) {
    expect time_to_append() == 1s and time_to_append() == 1s
    tasks.each_index(5, _ => { _ = lanelog.append([1]) })
    expect time_to_append() == 1300ms
    expect time_to_append() == 1s
  }
}

test "a leader stops waiting as soon as the lanes have gathered" {
  sim.set_max_delay(0ms)
  with Wal = lanelog.open(_ => {}, gather_time: 300ms) {
    tasks.each_index(5, _ => { _ = lanelog.append([1]) })
    expect tasks.map_index(5, _ => time_to_append()).all(time => time == 1s)
  }
}

test "a lane that's canceled while the others gather still flushes for them" {
  sim.set_max_delay(0ms)
  with Wal = lanelog.open(_ => {}, gather_time: 10m) {
    tasks.each_index(5, _ => { _ = lanelog.append([1]) })
    start = Clock.monotonic()
    answers =
      tasks.all(() => append_within(500ms, [2]), () => after(100ms, () => append_within(1m, [3])))
    expect answers == (5, 6) and Clock.monotonic() - start == 1500ms
  }
}

test "a failed call of the disk fails everyone who's waiting, and stops the log" {
  with Wal = open() {
    expect lanelog.append([1]) == 0
    call = each("size", "write", "flush")
    match call {
      "size" => Storage.size.answer_next(:failed("worn out"))
      "write" => Storage.write.answer_next(:failed("worn out"))
      else => Storage.flush.answer_next(:failed("worn out"))
    }

    tasks.each_index(3, _ => { expect lanelog.append([2]) fails :disk_failed("worn out") })

    // The disk would work again, but there may be a hole in the log.
    expect lanelog.append([3]) fails :disk_failed("worn out")
    expect Storage.write.calls.size == if call == "size" { 1 } else { 2 }
  }
}

// Returns none if the append is still waiting after `limit`.
fn append_within(limit: Duration, record: [u8]) -> Size? {
  tasks.limit_waits(limit, () => lanelog.append(record)) catch :canceled { return none }
}

test "a leader whose time runs out still finishes its flush" {
  with Wal = open() {
    answers =
      tasks.all(() => append_within(500ms, [1]), () => after(100ms, () => append_within(1m, [2])))
    expect answers == (0, 1)
    expect lanelog.append([3]) == 2
  }

  expect Platter.cut_power(0) == image_of([[1], [2], [3]]).bytes
}

test "a leader that's canceled during a short flush still finishes it" {
  with Storage = Drive { flush_time: 100us }, Wal = open() {
    expect tasks.cancel_when(() => lanelog.append([1]), () => { _ = tasks.sleep(0s) }) == 0
    expect lanelog.append([2]) == 1
  }
}

test "a flush that's still stuck 5 s after its leader's deadline stops the log" {
  with Storage = Drive { flush_time: 1m }, Wal = open() {
    expect append_within(1s, [1]) is none
    expect lanelog.append([2]) fails :disk_failed("a flush was canceled")
  }
}

test "a lane that gives up waiting doesn't hold up the rest" {
  with Wal = open() {
    answers =
      tasks.all(() => append_within(1m, [1]), () => after(100ms, () => append_within(200ms, [2])))
    expect answers == (0, none)
    expect lanelog.append([3]) == 2
  }

  expect Platter.cut_power(0) == image_of([[1], [2], [3]]).bytes
}

test "lanes that give up at any moment never strand the others, in any order of threads" {
  with Wal = lanelog.open(_ => {}, gather_time: 700ms) {
    tasks.each_index(4, _ => { _ = lanelog.append([9]) })
    lanes = simulate(only: [], () => cores.map([0, 1, 2, 3], lane => {
      // The even lanes wait for as long as it takes.
      limit = if lane % 2 == 0 { 1h } else { 300ms * (1 + Sim.below(6)) }
      List.filled_by(2, _ => after(200ms * Sim.below(5), () => append_within(limit, [u8(lane)])))
    }))

    var records = List<List<u8>>()
    _ = lanelog.open(record => records.push(record))
    for lane, numbers in lanes {
      for number in numbers {
        expect if number is some(at) { records[at] == [u8(lane)] } else { lane % 2 == 1 }
      }
    }
  }
}

test "a lane that's already canceled adds nothing" {
  with Wal = open() {
    tasks.limit_waits(1ms, () => {
      _ = tasks.sleep(1s)
      expect lanelog.append([1]) fails :canceled
    })

    expect lanelog.append([2]) == 0
  }
}

test "a leader that panics doesn't leave the others waiting" {
  sim.allow_panics(1)
  with Storage = FaultyDisk { on_write: :bug }, Wal = open() {
    _ = tasks.all(
      () => {
        expect tasks.isolated(() => lanelog.append([1])) fails tasks.StopReport { .. }
      },
      () => {
        expect after(100ms, () => append_within(1m, [2])) fails :disk_failed(
          "a flush was abandoned"
        )
      },
    )
  }
}

test "a lane that's stopped while the others gather doesn't leave them waiting" {
  sim.allow_panics(1)
  with Wal = lanelog.open(_ => {}, gather_time: 10m) {
    tasks.each_index(5, _ => { _ = lanelog.append([1]) })
    _ = tasks.all(
      () => stop_by_panic(500ms, () => lanelog.append([2])),
      () => { expect after(100ms, () => append_within(1m, [3])) == 6 },
    )
  }
}
