// Nights that meet a full disk, a failed call, a kill, a power cut or a damaged file.
import io
import json
import system { FakeDisk }
import ./helpers {
  late_day, most_calls, run_usual_nights, saved_files, totals, try_night, usual_day,
}
import ./step { nightly, read }

with Fs, Disk, FileInfo, FileControl = FakeDisk.new()

test "the latest night is refused with a late case, whether or not the disk has room" {
  run_usual_nights(1, 10)
  before = saved_files()
  match each("room for the day alone", "full", "room") {
    "room for the day alone" => Fs.max_file_size = json.encode(late_day()).size
    "full" => Fs.fullness = :full
    else => {}
  }

  expect try_night(10, late_day()).says_final(10)
  expect saved_files() == before

  Fs.max_file_size = 1 << 30
  Fs.fullness = :not_full
  run_usual_nights(11, 100)
}

type Cut = failed_call | killed | power_lost(Int)

test "a night that's cut short at any point is finished by running it again" {
  set_time_limit(120s)
  run_usual_nights(1, 9)
  cut = each(Cut.failed_call, :killed, :power_lost(0), :power_lost(1))
  point = each(0..=most_calls)
  if cut == :failed_call { Fs.failing_calls = [point] } else { Fs.power_loss_after = point }
  window = try_night(10, usual_day()).window()
  if point == most_calls { expect window is not none }  // So no point was left out.

  Fs.failing_calls = []
  match cut {
    :failed_call => {}
    :killed => Fs.kill_process()
    :power_lost(seed) => Fs.restart(seed)
  }

  Fs.power_loss_after = -1
  if try_night(11, usual_day()).window() is some(next) { expect totals(next) == (11, 11) }
  run_usual_nights(10, 100)
}

test "a night whose day was saved can be finished from that day's file" {
  run_usual_nights(1, 9)
  Fs.max_file_size = json.encode(late_day()).size
  expect nightly(10, late_day()) fails io.Error { reason: :too_large, .. }

  Fs.max_file_size = 1 << 30
  expect nightly(11, usual_day()) fails io.Error { reason: :missing, .. }
  expect try_night(10, usual_day()).says_final(10)
  expect totals(nightly(10, read("day-10.json"))) == (11, 10)
  expect totals(nightly(11, usual_day())) == (12, 11)
}

test "a night fails while the oldest day's file is damaged, and runs once it's put back" {
  run_usual_nights(1, 30)
  whole = io.read("day-1.json")
  io.save("day-1.json", whole[..100])
  before = saved_files()
  expect nightly(31, usual_day()) fails json.Error(_)
  expect saved_files() == before

  io.save("day-1.json", whole)
  run_usual_nights(31, 31)
}
