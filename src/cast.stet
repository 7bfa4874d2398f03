// The keepers, and who stands at which gate on a given day.
import random
import ./town { District, Gate, Point }

// How a keeper picks the steps to count. src/guess.stet has the rules.
pub type Method =
  | favorite
  | recent
  | after_one
  | after_two
  | after_three
  | after_save
  | at_gates
  | contrary

// Keepers in the same shirt are friends. Those who have none keep to themselves.
pub type Shirt = red | blue | yellow | bare

// `usual_lead` is how far one count has to lead to fool the keeper when they're neither wary nor
// sleepy, and `sight` is how many cells they can see.
pub table Keeper | title: Str | initials: Str | district: District | shirt: Shirt | method: Method
    | usual_lead: Int | sight: Int {
  pip     | "Pip"            | "Pi" | :lane   | :red    | :favorite    | 4  | 5
  dot     | "Dot"            | "Do" | :lane   | :blue   | :recent      | 4  | 5
  plum    | "Mr Plum"        | "Pl" | :market | :blue   | :favorite    | 10 | 6
  mabel   | "Mabel"          | "Ma" | :market | :red    | :after_one   | 4  | 6
  biscuit | "Biscuit"        | "Bi" | :market | :bare   | :recent      | 7  | 7
  warden  | "Warden Grudge"  | "Wa" | :park   | :yellow | :after_save  | 3  | 7
  tamsin  | "Tamsin"         | "Ta" | :park   | :blue   | :after_two   | 4  | 6
  gran    | "Gran"           | "Gr" | :park   | :red    | :contrary    | 12 | 7
  captain | "Captain Kipper" | "Ca" | :docks  | :yellow | :favorite    | 15 | 7
  ledger  | "PC Ledger"      | "Le" | :docks  | :blue   | :at_gates    | 3  | 6
  juno    | "Juno"           | "Ju" | :docks  | :red    | :after_three | 4  | 7
  coach   | "Coach Whistle"  | "Co" | :school | :yellow | :after_two   | 6  | 7
  sis     | "Big Sis"        | "Si" | :school | :red    | :contrary    | 18 | 7
}

pub fn Keeper.is_friend_of(self, other: Keeper) -> Bool {
  claim result == (self != other and self != :biscuit and @shirt == other.shirt)

  self != other and @shirt is not :bare and @shirt == other.shirt
}

// What each earlier day on which you beat a keeper adds to the lead that fools them.
const lead_per_defeat = 2

// The largest lead that you can show a keeper who counts only a few steps.
table largest_lead(method: Method) -> Int? {
  :recent     => 7  // The last of their 8 steps is always ↑, onto the spot.
  :after_save => 4  // Where the ball rolls back to, there's no room for all 5 to go one way.
  :favorite or :after_one or :after_two or :after_three or :at_gates or :contrary => none
}

// `view` is every cell that the keeper can see from the gate, and `defeats` is how many earlier
// days have made them wary.
pub data Post { keeper: Keeper, gate: Gate, is_sleepy: Bool, view: Set<Point>, defeats: Size = 0 }

pub fn Post.new(keeper: Keeper, gate: Gate, is_sleepy: Bool = false) -> Post {
  Post { keeper, gate, is_sleepy, view: gate.view(keeper.sight) }
}

pub fn Post.is_wary(self) -> Bool { @defeats > 0 }

// The lead that fools the keeper today. It grows if they're wary, and loses a third if they're
// sleepy. It stops at the largest that you can show them, or they could never be fooled again.
pub fn Post.lead_to_fool(self) -> Int {
  claim result >= 1
  claim {
    wary = @keeper.usual_lead + 2 * @defeats
    today = if @is_sleepy { (2 * wary).ceil_div(3) } else { wary }
    result == match @keeper {
      :dot | :biscuit if @is_wary() => min(today, 7)
      :warden if @is_wary() => min(today, 4)
      else => today
    }
  }

  full = @keeper.usual_lead + lead_per_defeat * @defeats
  today = if @is_sleepy { full - full / 3 } else { full }
  if largest_lead(@keeper.method) is some(most) { min(today, most) } else { today }
}

// Having beaten a keeper never lowers the lead that fools them.
pub proof fn defeats_never_help(post: Post, more: Size) {
  require more >= post.defeats

  claim Post { ..post, defeats: more }.lead_to_fool() >= post.lead_to_fool()
}

// Each district's keepers are dealt out to its gates, and one of them is sleepy.
pub fn lineup(day: Int) -> List<Post> {
  // Each stands in the wall of their own district, and sees what their own gate overlooks.
  claim every post in result { post.gate.spot.y == post.keeper.district.top + 1 }
  claim every post in result { post.view == post.gate.view(post.keeper.sight) }

  var rng = random.new(day), posts = List<Post>()
  for district in District.all {
    var keepers = Keeper.all.filter(keeper => keeper.district == district)
    rng.shuffle(edit keepers)
    sleepy = rng.below(keepers.size)
    for i, gate in district.gates() { posts.push(Post(keepers[i], gate, is_sleepy: i == sleepy)) }
  }

  posts
}
