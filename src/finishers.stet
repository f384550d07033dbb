// The drops that have run off the glass, and their trees as rows.
import ./drop { Drop }

// `picked` is the number of the bead that you bet on, if this drop is your favorite.
pub data Finisher { place: Int, drop: Frozen<Drop>, picked: Int? }

// The rain never ends, so the oldest finishers are forgotten.
const max_kept = 500

pub spec data Water { volume: Int }

pub type Finishers {
  pub readonly kept: List<Finisher> = [],
  count: Int = 0,
  // All the water that has been given a tree, including trees that are now forgotten.
  pub readonly water: ProofOnly<Water> = proof_only(Water { volume: 0 }),
}

pub fn Finishers.new() -> Finishers { Finishers {} }

pub fn Finishers.add(edit self, take drop: Drop, picked: Int?) {
  // **The finisher's tree is kept just as it is,** and no other is forgotten until there are 500.
  claim @kept.last() is some(latest) and identical(latest.drop.value, old drop)
  claim if (old @kept).size < 500 { identical(@kept[..@kept.size - 1], old @kept[..]) }
  claim @water.volume == (old @water).volume + (old drop).volume

  @count += 1
  @water = proof_only(Water { volume: @water.volume + drop.volume })
  is_favorite = drop.has(:favorite)
  @kept.push(Finisher {
    place: @count,
    drop: Frozen.of(drop),
    picked: if is_favorite { picked } else { none },
  })

  // Your last favorite is kept, however old it is.
  if @kept.size > max_kept {
    @kept.remove(if @last_favorite() == 0 { 1 } else { 0 })
  }
}

pub fn Finishers.last_favorite(self) -> Size? {
  @kept.find_last_where(finisher => finisher.picked is not none)
}

// One drop of a tree. `lines` are the branches to draw before it.
pub data Branch { lines: Text, drop: Frozen<Drop> }

// Lists a tree from its root, with each drop's largest catch first. Without `is_whole`, it stops at
// the drops that the finisher swallowed itself.
pub fn Finisher.branches(self, is_whole: Bool = true) -> List<Branch> {
  var rows: List<Branch> = [Branch { lines: "", drop: @drop }]
  add_branches(edit rows, @drop.value, "", is_whole)
  rows
}

fn add_branches(edit rows: List<Branch>, parent: Drop, indent: Str, is_whole: Bool) {
  catches = parent.absorbed.sorted_by(drop => -drop.volume)
  for index, drop in catches {
    (fork, stem) = if index == catches.size - 1 { ("└─", "  ") } else { ("├─", "│ ") }
    rows.push(Branch { lines: "{indent}{fork}", drop })
    if is_whole {
      add_branches(edit rows, drop.value, "{indent}{stem}", is_whole)
    }
  }
}
