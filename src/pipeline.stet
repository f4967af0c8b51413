// Codes strips on all cores. One thread reads them and writes the results in order, and hands them
// out in jobs to a crew of others. Only a few jobs for each core are in memory at once.
import cores
import io
import queue { Queue, Request, Response }
import ./container { Header }
import ./failures { BadInput }
import ./framing { Packed }
import ./output { Output }

// A job has strips of about this many pixels in all, so that handing it out costs little.
const job_pixels = 100_000

// A tiny strip takes more memory than its pixels do, so the strips are counted too.
const max_job_strips = 256

// How far the reading may get ahead of the writing.
pub type JobsPerCore = Int where 1 <= it <= 8

pub data Plan { header: Header, jobs_per_core: JobsPerCore }

// `top` is the output's row that the job begins at. `bytes` is the buffer that an earlier job's
// results were written from.
pub data Job<Strip> { place: Int, top: Int, strips: List<Strip>, bytes: List<u8> }

pub type Outcome = done(List<Packed>) | refused(BadInput) | unreadable(io.Error)

// What the threads share. A thread can't edit what it captures, so the source starts here too.
pub port type Desk<Source: Owned, Strip: Owned> {
  source: Source?,
  jobs: Queue<Job<Strip>>,
  results: Queue<(Int, Outcome)>,
}

// The plan limits what's in the queues, so they needn't.
pub fn Desk.new<Source: Owned, Strip: Owned>(take source: Source) -> Desk<Source, Strip> {
  Desk { source, jobs: Queue.new(1 << 20), results: Queue.new(1 << 20) }
}

pub fn Desk.take_source<Source: Owned, Strip: Owned>(edit self) -> Source? { @source.take() }

pub fn Desk.job<Source: Owned, Strip: Owned>(
  edit self,
  take request: Request<Job<Strip>>,
) -> Response<Job<Strip>> {
  @jobs.handle(request)
}

pub fn Desk.result<Source: Owned, Strip: Owned>(
  edit self,
  take request: Request<(Int, Outcome)>,
) -> Response<(Int, Outcome)> {
  @results.handle(request)
}

pub trait Strips {
  type Strip: Owned

  // Returns none after the last strip.
  next(edit self) -> Self.Strip? fails BadInput | io.Error

  // The output's row that the next strip begins at.
  next_row(self) -> Int

  // False if what has been read should be written before waiting for more.
  is_ready(self) -> Bool
}

locked port Crew = cores.Crew<Bool>

// Writes to the output the bytes that `work` adds for each of the source's strips. If several
// strips fail, it fails as the first of them did. Each thread has its own copy of `scratch`.
pub inline fn write<Source: Strips + Owned, Scratch: Copy + Owned>(
  desk: port Desk<Source, Source.Strip>,
  plan: Plan,
  output: Output,
  scratch: Scratch,
  work: concurrent fn(take Source.Strip, edit Scratch, edit List<u8>) fails BadInput | io.Error,
) {
  with Crew = cores.Crew<Bool>.new() {
    cores.with_threads(
      Crew,
      () => output.write(add => lead(desk, plan, output, scratch, work, add)),
      _ => {
        var own = copy scratch
        while queue.pop<Job<Source.Strip>>(request => desk.job(request)) is :ok(job) {
          result = (job.place, run(job, output, edit own, work))
          _ = queue.put(request => desk.result(request), result)
        }
      },
    )
  }
}

inline fn lead<Source: Strips + Owned, Scratch: Copy + Owned>(
  desk: port Desk<Source, Source.Strip>,
  plan: Plan,
  output: Output,
  take scratch: Scratch,
  work: fn(take Source.Strip, edit Scratch, edit List<u8>) fails BadInput | io.Error,
  add: fn(Packed) fails io.Error,
) {
  var source = desk.take_source() else panic("there's one lead")
  var finished = Map<Int, Outcome>(), spares = List<List<u8>>()
  var started = 0, written = 0, workers = 0, has_ended = false, own = scratch
  core_count = cores.count()
  while not has_ended or written < started {
    // However tall the episode is, only this many jobs are held. The source's ending counts as one.
    invariant started - written <= max(plan.jobs_per_core * core_count, 1) + Int(has_ended)

    has_room = started - written < plan.jobs_per_core * core_count
    if not has_ended and (started == written or (has_room and source.is_ready())) {
      top = source.next_row()
      (strips, ending) = next_strips(edit source, plan.header)
      job = Job { place: started, top, strips, bytes: spares.pop() else [] }

      // A lone job isn't worth a thread, and the system may refuse one.
      if ending is none and workers < core_count and Crew.start(true) { workers += 1 }
      if workers == 0 {
        finished.put(started, run(job, output, edit own, work))
      } else {
        _ = queue.put(request => desk.job(request), job)
      }

      started += 1
      if take ending is some(outcome) {
        queue.close<Job<Source.Strip>>(request => desk.job(request))
        finished.put(started, outcome)
        (started, has_ended) = (started + 1, true)
      }
    } else if finished.swap_remove(written) is some(outcome) {
      var pieces = match take outcome {
        :done(packed) => packed
        :refused(bad) => fail bad
        :unreadable(e) => fail e
      }

      for piece in pieces { add(piece) }
      if pieces.pop() is some(last) { spares.push(take last.bytes) }
      written += 1
    } else {
      :ok((place, outcome)) = queue.pop<(Int, Outcome)>(request => desk.result(request))
        else panic("nothing cancels the lead")
      finished.put(place, outcome)
    }
  }
}

// Returns a job's strips, and how the source ended if it did.
fn next_strips<Source: Strips>(
  edit source: Source,
  header: Header,
) -> (List<Source.Strip>, Outcome?) {
  // However tall the episode is, a job is one strip and under 100,000 more pixels.
  claim result.0.size <= 256 and (result.0.size - 1) * (header.width * header.strip_rows) < 100_000

  var strips = List<Source.Strip>()
  count = min(job_pixels.ceil_div(header.width * header.strip_rows), max_job_strips)
  while strips.size < count and (strips.is_empty() or source.is_ready()) {
    next = source.next() catch failure {
      return match failure {
        BadInput(bad) => (strips, :refused(bad))
        io.Error(e) => (strips, :unreadable(e))
      }
    }

    strips.push(take next else return (strips, :done([])))
  }

  (strips, none)
}

inline fn run<Strip: Owned, Scratch: Owned>(
  take job: Job<Strip>,
  output: Output,
  edit scratch: Scratch,
  work: fn(take Strip, edit Scratch, edit List<u8>) fails BadInput | io.Error,
) -> Outcome {
  var bytes = take job.bytes
  bytes.clear()
  for strip in take job.strips {
    work(strip, edit scratch, edit bytes) catch failure {
      return match failure {
        BadInput(bad) => :refused(bad)
        io.Error(e) => :unreadable(e)
      }
    }
  }

  :done(output.pack(job.top, bytes))
}
