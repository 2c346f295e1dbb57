// After a start on a full disk, the report and results have to be readable, and a result has to be
// accepted within a minute of there being room. slow/full_disk.stet has a larger history.
import io
import tasks
import web
import ./driver { Limits, Refused, ResultForm, build_name }
import ./workload { Workload, answers, check_unchanged }

// Sends a new result, and returns the status.
fn status_of_result(chair: web.Client, load: Workload) -> u16 {
  form = ResultForm { test: "t1", revision: load.rounds, build: build_name(0), outcome: "failed" }

  driver.post_results(chair, [form]) catch Refused(refused) { return refused.status }
  200
}

pub fn check_full_disk(load: Workload) {
  var server = driver.start()
  chair = driver.log_in_chair()
  if load.send(chair) != load.rounds { panic("a round was refused") }
  before = answers(chair)
  server = driver.restart(server)
  driver.fill_disk(server)
  if status_of_result(chair, load) != 507 { panic("the disk isn't full") }

  server = driver.restart(server, Limits { is_disk_full: true })
  check_unchanged(chair, before)
  if status_of_result(chair, load) is not 503 | 507 { panic("the disk isn't full") }

  driver.free_disk(server)
  began = Clock.monotonic()
  loop {
    status = status_of_result(chair, load)
    if Clock.monotonic() - began > 1m { panic("no result was accepted within a minute") }
    if status == 200 { break }
    if status is not 503 | 507 { panic("a result got {status}") }
    _ = tasks.sleep(5s)
  }

  Console.print("accepted after {Clock.monotonic() - began}")
  driver.stop(server)
  io.remove_tree("data")
}

fn main() { check_full_disk(Workload { features: 1_000, rounds: 30 }) }
