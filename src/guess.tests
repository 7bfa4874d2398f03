import ./notebook
import ./helpers/trips

// Reads a notebook from a letter for each step: w, a, s or d for a walk, A or D for a save, < or >
// for getting past, and _ for a step that the keeper missed.
fn notes_from(letters: Str) -> List<Note> {
  var notes = List<Note>()
  for number, letter in letters.char_list() {
    direction: Direction = match letter {
      'a' | 'A' | '<' => :left
      'd' | 'D' | '>' => :right
      'w' => :up
      's' => :down
      else => continue
    }

    outcome: notebook.Outcome = match letter {
      'A' | 'D' => :saved
      '<' | '>' => :passed
      else => :walked
    }

    notes.push(Note { number, direction, outcome, source: :seen })
  }

  notes
}

fn counts(method: Method, letters: Str) -> (Size, Size, Side) {
  made = make(method, 3, notes_from(letters))
  (made.lefts, made.rights, made.dive)
}

test counts {
  :favorite, "ddwa_dsD>"            => (1, 5, :right)
  :contrary, "ddwa_dsD>"            => (1, 5, :left)
  :contrary, "aad"                  => (2, 1, :right)
  :recent, "dddddaaawaaaw"          => (6, 0, :left)
  :recent, "d_________aw"           => (1, 1, :left)
  :after_one, "wdsawdsawaaaaw"      => (1, 2, :right)
  :after_one, "w_dw_dw"             => (0, 0, :left)
  :after_two, "awdawddwaaaw"        => (0, 2, :right)
  :after_two, "a_wdaw"              => (0, 0, :left)
  :after_three, "aawDwawdaawdddaaw" => (0, 2, :right)
  :after_three, "aw"                => (0, 0, :left)
  :after_save, "dddd>dd"            => (0, 0, :left)
  :after_save, "AaaaaaAddwdaaaaaa"  => (1, 3, :right)
  :after_save, "A__d"               => (0, 1, :right)
  :at_gates, "aaaa>aDaaA"           => (1, 2, :right)
}

test "a save that a friend told of doesn't start the count again" {
  var notes = notes_from("AaaawwDddddd")
  notes[6].source = :told(:coach)
  expect evidence(:after_save, notes) == notes[1..4]
  expect evidence(:after_save, notes[1..]).is_empty()
}

test "a keeper who knows nothing stops both sides" {
  expect make(each(Method.all), 1, []).stops(each(Side.all))
}

test "a lead has to be as large as the one that fools the keeper" {
  expect make(:favorite, 3, notes_from("ddda")).stops(:left)
  sold = make(:favorite, 3, notes_from("dddda"))
  expect sold.stops(:right) and not sold.stops(:left)
}

type Letter = a | d | w | s | missed

test "sequences are counted as a search of the text would" (
  steps: List<Letter>,
  last: [Direction; 3],
) {
  (method, length) = each((Method.after_one, 1), (Method.after_two, 2), (Method.after_three, 3))
  text = steps.map(step => if step is :missed { "_" } else { step.name }).join("")
    + last.map(direction => trips.key_for(direction)).join("")
  pattern = text.last_bytes(length)
  var lefts = 0, rights = 0
  for at in 0..text.size {
    if text[at..].starts_with("{pattern}a") { lefts += 1 }
    if text[at..].starts_with("{pattern}d") { rights += 1 }
  }

  made = make(method, 3, notes_from(text))
  expect (made.lefts, made.rights) == (lefts, rights)
}
