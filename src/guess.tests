import ./notebook

// Reads a notebook from a letter for each step: l, r, u or d for a walk, L or R for a save, < or >
// for getting past, and _ for a step that the keeper missed.
fn notes_from(letters: Str) -> List<Note> {
  var notes = List<Note>()
  for number, letter in letters.char_list() {
    direction: Direction = match letter {
      'l' | 'L' | '<' => :left
      'r' | 'R' | '>' => :right
      'u' => :up
      'd' => :down
      else => continue
    }

    outcome: notebook.Outcome = match letter {
      'L' | 'R' => :saved
      '<' | '>' => :passed
      else => :walked
    }

    notes.push(Note { number, direction, outcome, source: :seen })
  }

  notes
}

fn counts(method: Method, letters: Str) -> (Size, Size, Side) {
  made = make(method, 3, notes_from(letters))
  (made.lefts, made.rights, made.dive)
}

test counts {
  :favorite, "rrul_rdR>"            => (1, 5, :right)
  :contrary, "rrul_rdR>"            => (1, 5, :left)
  :contrary, "llr"                  => (2, 1, :right)
  :recent, "rrrrrlllulllu"          => (6, 0, :left)
  :recent, "r_________lu"           => (1, 1, :left)
  :after_one, "urdlurdlullllu"      => (1, 2, :right)
  :after_one, "u_ru_ru"             => (0, 0, :left)
  :after_two, "lurlurrulllu"        => (0, 2, :right)
  :after_two, "l_urlu"              => (0, 0, :left)
  :after_three, "lluRulurllurrrllu" => (0, 2, :right)
  :after_three, "lu"                => (0, 0, :left)
  :after_save, "rrrr>rr"            => (0, 0, :left)
  :after_save, "LlllllLrrurllllll"  => (1, 3, :right)
  :after_save, "L__r"               => (0, 1, :right)
  :at_gates, "llll>lRllL"           => (1, 2, :right)
}

test "a save that a friend told of doesn't start the count again" {
  var notes = notes_from("LllluuRrrrrr")
  notes[6].source = :told(:coach)
  expect evidence(:after_save, notes) == notes[1..4]
  expect evidence(:after_save, notes[1..]).is_empty()
}

test "a keeper who knows nothing stops both sides" {
  expect make(each(Method.all), 1, []).stops(each(Side.all))
}

test "a lead has to match the keeper's reach" {
  expect make(:favorite, 3, notes_from("rrrl")).stops(:left)
  sold = make(:favorite, 3, notes_from("rrrrl"))
  expect sold.stops(:right) and not sold.stops(:left)
}

type Letter = l | r | u | d | missed

test "sequences are counted as a search of the text would" (
  steps: List<Letter>,
  last: [Direction; 3],
) {
  (method, length) = each((Method.after_one, 1), (Method.after_two, 2), (Method.after_three, 3))
  text = steps.map(step => if step is :missed { "_" } else { step.name }).join("")
    + last.map(direction => direction.name[..1]).join("")
  pattern = text.last_bytes(length)
  var lefts = 0, rights = 0
  for at in 0..text.size {
    if text[at..].starts_with("{pattern}l") { lefts += 1 }
    if text[at..].starts_with("{pattern}r") { rights += 1 }
  }

  made = make(method, 3, notes_from(text))
  expect (made.lefts, made.rights) == (lefts, rights)
}
