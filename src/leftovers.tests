// Whole experiments on services that leak helpers or files, or keep a pool of them.
import ./counts { Counts }
import ./fake_experiment { findings_of }
import ./fake_service { Design, FakeStage, Reaction }

test "a worker that one cancel kills, and the next job replaces, isn't left behind" {
  design = Design {
    stages: [FakeStage { reaction: :drop_pool }, FakeStage {}],
    pool: Counts { helpers: 1 },
  }

  findings = findings_of(design)
  expect findings.results[1].trials[0].left == Counts {} and findings.restarts == 0
}

test "a trial leaves just what its cancel leaked, whatever the ones before it did" {
  reactions = List.filled_by(3, _ => each(Reaction.stop, :drop_pool, :leak_file))
  (pool, always_leaks_file) = each(
    (Counts { helpers: 2 }, false),
    (Counts { helpers: 2 }, true),
    (Counts { helpers: 1, files: 3 }, false),
  )

  design = Design {
    stages: reactions.map(reaction => FakeStage { reaction, length: 500ms }),
    pool,
    always_leaks_file,
  }

  expect findings_of(design, trials: 1).results.map(result => result.trials[0].left)
    == reactions.map(reaction => Counts { files: if reaction is :leak_file { 1 } else { 0 } })
}

// README.md gives this limit.
test "a reopened pool's files look leaked if every job leaks a file too" {
  design = Design {
    stages: [FakeStage { reaction: :drop_pool }, FakeStage {}],
    pool: Counts { helpers: 1, files: 3 },
    always_leaks_file: true,
  }

  expect findings_of(design, trials: 1).results[1].trials[0].left == Counts { files: 3 }
}
