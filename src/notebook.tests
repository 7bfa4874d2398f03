import ./town { District }

const pip = Post(:pip, District.lane.gates()[0])
const dot = Post(:dot, District.lane.gates()[1])
const mabel = Post(:mabel, District.market.gates()[0])
const everyone = [pip, dot, mabel]

// Steps to the right, along the street in front of a keeper's gate.
fn run_from(post: Post, length: Int) -> List<Step> {
  List.filled_by(length, i => {
    from = post.gate.mouth().toward(:right, i)
    Step { from, to: from.toward(:right), direction: :right }
  })
}

fn sources(post: Post, steps: [Step], shared: Size) -> List<(Size, Source)> {
  notes_of(post, everyone, steps, shared).map(note => (note.number, note.source))
}

test "a keeper notes the steps that are wholly in view" {
  // Pip sees five cells. Dot is twelve cells away, and sees the last five of them.
  steps = run_from(pip, 9)
  expect sources(pip, steps, 0) == [(0, :seen), (1, :seen), (2, :seen), (3, :seen), (4, :seen)]
  expect sources(dot, steps, 0) == [(7, :seen), (8, :seen)]
}

test "a friend knows only what has been shared" {
  steps = run_from(pip, 9)
  expect sources(mabel, steps, 0).is_empty()
  expect sources(mabel, steps, 2) == [(0, :told(:pip)), (1, :told(:pip))]
}

test "a friend is told nothing that only a stranger saw" {
  steps = run_from(pip, 9)
  expect sources(mabel, steps, 9).map(((number, _)) => number) == [0, 1, 2, 3, 4]
  expect sources(dot, steps, 9) == sources(dot, steps, 0)
}

test "a step that two friends saw is noted once" {
  beside_mabel = Post(:pip, District.market.gates()[1])
  notes = notes_of(mabel, [mabel, beside_mabel], run_from(mabel, 8), 8)
  expect notes.map(note => note.number) == [0, 1, 2, 3, 4, 5, 6, 7]
  expect notes[5].source == :seen and notes[6].source == :told(:pip)
}
