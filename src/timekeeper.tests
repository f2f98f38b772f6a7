import sim

shared port Checks = Diary { note, entries }

type Diary { checks: List<(Int, Int)> = [] }

fn Diary.note(edit self, second: Int, table: Int) { @checks.push_unique((second, table)) }

fn Diary.entries(self) -> List<(Int, Int)> { @checks }

test "a panic at one table doesn't keep the others from being checked on time"
    with Checks = Diary {} {
  sim.allow_panics(2)
  start = Clock.monotonic()
  ring([(start + 10s, 1), (start + 20s, 2), (start + 30s, 3)], table => {
    if table == 1 { panic("a bug") }
    Checks.note((Clock.monotonic() - start).seconds(), table)
  })

  expect Checks.entries() == [(20, 2), (30, 3)]
}
