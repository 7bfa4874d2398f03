// Why each of the ways that `evidence` gathers notes gives those that `is_counted` describes.
part of guess

proof fn counts_stretch(method: Method, notes: [Note], from: Int, to: Int) {
  require 0 <= from <= to <= notes.size
  require every at, note in notes {
    is_counted(method, notes, at) == (from <= at < to and note.direction is :left | :right)
  }

  claim picked(notes, notes.size, at => is_counted(method, notes, at))
    == notes[from..to].filter(note => note.direction is :left | :right)

  counts_stretch_before(method, notes, from, to, notes.size)
}

proof fn counts_stretch_before(method: Method, notes: [Note], from: Int, to: Int, end: Int) {
  require 0 <= from <= to <= notes.size, 0 <= end <= notes.size
  require every at, note in notes {
    is_counted(method, notes, at) == (from <= at < to and note.direction is :left | :right)
  }

  claim picked(notes, end, at => is_counted(method, notes, at))
    == notes[from..end.clamp(from, to)].filter(note => note.direction is :left | :right)

  if end > 0 { counts_stretch_before(method, notes, from, to, end - 1) }
}

proof fn counts_sequels(method: Method, notes: [Note], pattern: [Direction], end: Int) {
  require 0 <= end <= notes.size
  require every at, note in notes {
    is_counted(method, notes, at)
      == (follows(notes, at, pattern) and note.direction is :left | :right)
  }

  claim picked(notes, end, at => is_counted(method, notes, at))
    == picked(notes, end, at => follows(notes, at, pattern))
      .filter(note => note.direction is :left | :right)

  if end > 0 { counts_sequels(method, notes, pattern, end - 1) }
}

proof fn counts_attempts(notes: [Note], end: Int) {
  require 0 <= end <= notes.size

  claim picked(notes, end, at => is_counted(:at_gates, notes, at))
    == notes[..end].filter(note => note.outcome != :walked)

  if end > 0 { counts_attempts(notes, end - 1) }
}
