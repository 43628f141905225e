import exec { FakeExec, FakeStreams, Script, Scripts }
import sim
import unix { FakeProcess }

with Exec, Scripts = FakeExec.new(), Net = FakeStreams.new(), Process = FakeProcess.new()

test "announcements are found wherever the output is split" {
  printed = "stage: parse\r\n\nid 7\nstage:lay out \nmore\nstage: unfinished".bytes
  split = each(0..printed.size)
  var output = Output {}
  expect output.add(printed[..split]) + output.add(printed[split..]) == ["parse", "lay out"]
  expect output.first_line() == "id 7"
}

table Line | text: Str             | announces: Str? {
  stage    | "stage: parse"        | "parse"
  tight    | "stage:save"          | "save"
  padded   | "  stage: lay out \r" | "lay out"
  cleanup  | "stage: cleanup"      | "cleanup"
  mention  | "next stage: save"    | none
  plural   | "stages: 3"           | none
  capital  | "Stage: save"         | none
  accented | "stage: größe"        | "größe"
  blank    | ""                    | none
  page     | ""                    | none
}

type Lines = List<Line> where it.size <= 8

test "each announcement is read once and in order, in pieces of any size" (lines: Lines, size: u8) {
  // What lies beyond the part of a long line that's kept mustn't be taken for a line of its own.
  page = "x".repeat(longest_line) + "stage: hidden"
  printed = lines.map(line => if line is :page { "{page}\n" } else { "{line.text}\n" }).join("")
  var output = Output {}, found = List<Text>()
  for piece in printed.bytes.chunks(Int(size) + 1) { found.extend(output.add(piece)) }
  expect found == lines.filter_map(line => line.announces.map(name => "{name}"))
}

test "an id needs no newline, and a long or binary line is made fit for a variable" {
  var output = Output {}
  _ = output.add("41")
  expect output.first_line() == "41"
  _ = output.add(List.filled(100_000, u8(0)))
  expect output.unfinished.size == longest_line and not output.first_line().bytes.has(0)
}

test exit_of {
  :exited(0), "a warning\n"         => :succeeded
  :exited(7), "trying\nno server\n" => :failed("exited with 7: no server")
  :killed(15), ""                   => :failed("was killed by signal 15")
}

test "each wait takes its whole time, and returns what happened in it" {
  sim.set_max_delay(0ms)
  job = Script { steps: [:stdout("stage: parse\n"), :sleep(150ms), :stderr("gone\n")], code: 22 }
  Exec.register("sh", job, ["render"])
  Exec.register("sh", Script { steps: [:stdout("stage: ignored\n")] }, ["abort"])
  with Jobs = Commands.new("render", "abort") {
    began = Clock.monotonic()
    expect Jobs.submit() is :started
    expect Jobs.wait(100ms, []) == :ok([:stage("parse")])
    expect Jobs.cancel() is :started
    expect Jobs.wait(100ms, [])
      == :ok([:cancel_exited(:succeeded), :submit_exited(:failed("exited with 22: gone"))])
    expect Clock.monotonic() - began >= 200ms
  }
}

test "an urgent event ends a wait at once, and no other does" {
  sim.set_max_delay(0ms)
  Exec.register("sh", Script { steps: [:stdout("stage: parse\n"), :sleep(5ms)] })
  with Jobs = Commands.new("render", "abort") {
    began = Clock.monotonic()
    expect Jobs.submit() is :started
    expect Jobs.wait(1s, [:submit_exited(:succeeded)])
      == :ok([:stage("parse"), :submit_exited(:succeeded)])
    expect Clock.monotonic() - began < 20ms
  }
}

test "a command that's stopped says nothing during the next job" {
  Exec.register("sh", Script { steps: [:sleep(1h)] })
  with Jobs = Commands.new("render", "abort") {
    expect Jobs.submit() is :started
    expect Jobs.stop_commands() is :stopped
    expect Jobs.submit() is :started
    expect Jobs.wait(1s, []) == :ok([])
  }
}

test "two jobs' lines and exits are kept apart, even if they come in pieces" {
  sim.set_max_delay(0ms)
  job = Script { steps: [:stdout("stage: pa"), :sleep(100ms), :stdout("rse\n"), :sleep(100ms)] }
  Exec.register("sh", job)
  with Jobs = Commands.new("render", "abort") {
    expect Jobs.submit() is :started
    expect Jobs.wait(50ms, []) == :ok([])
    expect Jobs.submit_second() is :started
    expect Jobs.wait(1s, []) == :ok([
      :stage("parse"),
      :second_stage("parse"),
      :submit_exited(:succeeded),
      :second_exited(:succeeded),
    ])
  }
}
