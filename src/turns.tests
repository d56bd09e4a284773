shared port Diary = Entries { add, all }

type Entries { names: List<Text> = [] }

fn Entries.add(edit self, name: Str) { @names.push(name) }

fn Entries.all(self) -> List<Text> { @names }

with Waiting = Lanes(), Diary = Entries {}

const searches: Lane = Lane { job: :search, is_for_holders: false }

// Runs `scene` beside a crowd of 100 in the line for Ann's shop. Returns who ran, in order.
fn beside_a_crowd(scene: concurrent fn()) -> List<Text> {
  _ = tasks.cancel_when(
    () => tasks.all(
      () => tasks.each_index(100, number => {
        if wait(searches, "ann") { Diary.add("{number}") }
      }),
      scene,
    ),
    hand_out,
  )
  Diary.all()
}

fn until_the_crowd_has_begun() {
  while Diary.all().is_empty() { _ = tasks.sleep(0s) }
}

test "a line is served in order" {
  expect beside_a_crowd(() => {}) == List.filled_by(100, number => "{number}")
}

test "a task that needs no turn waits for one shopper at most" {
  order = beside_a_crowd(() => {
    until_the_crowd_has_begun()
    for _ in 0..20 {
      Diary.add("seller")
      _ = tasks.sleep(0s)
    }
  })

  expect order[..42].count(name => name == "seller") == 20
}

test "another shop's shopper doesn't wait for the crowd" {
  order = beside_a_crowd(() => {
    until_the_crowd_has_begun()
    if wait(searches, "bo") { Diary.add("bo") }
  })

  expect order[..5].has("bo")
}

test "shoppers who give up their places don't block the line" {
  order = beside_a_crowd(() => {
    for _ in 0..3 {
      tasks.cancel_when(() => {}, () => { _ = wait(searches, "ann") })
    }

    if wait(searches, "ann") { Diary.add("last") }
  })

  expect order.size == 101
}
