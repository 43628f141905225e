// A job's stages, where each one lies in the complete jobs, and when to cancel in it.
import ./baseline { Idle }
import ./phases { Activity }
import ./target { Trouble }
import ./work { Work }

// The submit command announced that a stage began in this step.
pub data Mark { name: Text, at: Size }

// A job that nobody canceled. Its steps from `finished` on are cleanup.
pub data CompleteJob { steps: List<Work>, finished: Size, marks: List<Mark> = [] }

// When the stage that began with this mark ended.
fn CompleteJob.end_of_stage(self, mark: Size) -> Size { @marks.get(mark + 1)?.at else @finished }

// Where a stage lies in one of the complete jobs. `start` and `end` count from `origin`, which is
// the last moment before them that a trial can recognize: a mark, or else the job's submission.
pub data Span { job: Size, origin: Size, start: Size, end: Size }

pub data Stage {
  name: Text,
  marks_seen: Size = 0,        // how many marks a job has announced while it's in this stage
  activity: Activity? = none,  // what a job is seen to do in it, if it's inferred
  spans: List<Span> where it.size > 0,
}

pub fn Stage.start(self) -> Int { median(@spans.map(span => Int(span.start))) }

pub fn Stage.length(self) -> Int { median(@spans.map(span => span.end - span.start)) }

pub fn Stage.origin(self) -> Int { median(@spans.map(span => Int(span.origin))) }

// What the job at `index` did in this stage. One with unusual stages has no span, but may still
// have announced this one, whose name other stages can have too.
pub fn Stage.steps_in(self, index: Size, jobs: [CompleteJob]) -> List<Work> {
  job = jobs[index]
  if @spans.first_where(span => span.job == index) is some(span) {
    return job.steps[span.origin + span.start..span.origin + span.end]
  }

  var namesakes = jobs[@spans[0].job].marks[..@marks_seen].count(mark => mark.name == @name)
  for at, mark in job.marks {
    if mark.name != @name { continue }
    namesakes -= 1
    if namesakes == 0 { return job.steps[mark.at..job.end_of_stage(at)] }
  }

  []
}

pub fn median(values: [Int]) -> Int {
  require values.size > 0

  values.sorted()[values.size / 2]
}

// Spreads the cancellations over the stage, counting from its origin. They keep away from its end,
// where a prompt stop would look just like one at the boundary.
pub fn Stage.cancel_points(self, count: Size, prompt: Size) -> List<Int> {
  usable = max(@length() - 2 * prompt, @length() / 3)
  List.filled_by(count, index => @start() + usable * (2 * index + 1) / (2 * count))
}

// Jobs may differ in their stages, so this goes by those that have the commonest sequence.
pub fn of(jobs: [CompleteJob], idle: Idle, shortest: Size) -> List<Stage> {
  require jobs.size > 0

  each_job = List.filled_by(jobs.size, index => stages_of_one(jobs[index], index, idle, shortest))
  typical = each_job.max_by(one => each_job.count(other => is_same_sequence(one, other)))
    else panic("there's a job")
  alike = each_job.filter(other => is_same_sequence(typical, other))
  List.filled_by(typical.size, at => {
    Stage { ..typical[at], spans: alike.flat_map(stages => stages[at].spans) }
  })
}

// Fails if no stage has one of the names.
pub fn check_names(names: [Text], stages: [Stage]) {
  claim succeeds == every name in names {
    any stage in stages { stage.name == name }
  }

  known = Set.of(stages.map(stage => stage.name))
  unknown = names.filter(name => not known.has(name))
  if unknown.is_empty() { return }

  fail Trouble.other(
    "no stage is named {quoted(Set.of(unknown)).join(" or ")}. "
      + "The stages are {quoted(known).join(", ")}"
  )
}

fn quoted(names: Set<Text>) -> List<Text> { names.map(name => "\"{name}\"") }

fn is_same_sequence(a: [Stage], b: [Stage]) -> Bool {
  a.map(stage => stage.name) == b.map(stage => stage.name)
}

fn stages_of_one(job: CompleteJob, index: Size, idle: Idle, shortest: Size) -> List<Stage> {
  first = job.marks.first()
    else return phases.of(job.steps[..job.finished], idle, shortest).map(phase => Stage {
      name: phase.activity.label,
      activity: phase.activity,
      spans: [Span { job: index, origin: 0, start: phase.start, end: phase.end }],
    })

  var stages = List<Stage>()
  if first.at >= shortest {
    span = Span { job: index, origin: 0, start: 0, end: first.at }
    stages.push(Stage { name: "before {first.name}", spans: [span] })
  }

  for at, mark in job.marks {
    span = Span { job: index, origin: mark.at, start: 0, end: job.end_of_stage(at) - mark.at }
    stages.push(Stage { name: mark.name, marks_seen: at + 1, spans: [span] })
  }

  stages
}

// Divides a stage in two, at a time that's counted from its origin.
pub fn Stage.split(self, at: Int) -> (Stage, Stage) {
  require @start() < at < @start() + @length()

  var first = copy self, second = copy self
  for index, span in @spans {
    cut = span.start + (span.end - span.start) * (at - @start()) / @length()
    first.spans[index].end = cut
    second.spans[index].start = cut
  }

  (first, second)
}
