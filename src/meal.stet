// How the snail feeds: it eats what the raft touches, both before and after the food drifts.
import ./food { Food, drift, is_adrift, is_drift, is_spread_out }
import ./raft { Bubble, Raft, is_on_rim }
import ./sea { Sea }

// No bubble or food is on a rock or touching weed, and no food shares its cell with anything.
pub spec fn is_laid_out(sea: Sea, bubbles: [Bubble], food: [Food]) -> Bool {
  is_afloat(sea, bubbles) and is_adrift(sea, food) and is_spread_out(food) and every piece in food {
    every bubble in bubbles { bubble.cell != piece.cell }
  }
}

spec fn is_afloat(sea: Sea, bubbles: [Bubble]) -> Bool {
  every bubble in bubbles {
    sea.tiles.get(bubble.cell) == :water and not sea.is_sharp(bubble.cell)
  }
}

// No food is left touching the raft.
pub spec fn is_out_of_reach(bubbles: [Bubble], food: [Food]) -> Bool {
  every piece in food {
    every bubble in bubbles { not bubble.cell.touches(piece.cell) }
  }
}

// The snail eats, the food that it missed drifts, and it eats again. In all, that makes the bubbles
// in `blown`, and leaves the food in `left`.
pub spec fn is_feeding(
  sea: Sea,
  bubbles: [Bubble],
  food: [Food],
  blown: [Bubble],
  left: [Food],
) -> Bool {
  any caught in 0..=blown.size {
    any drifted: List<Food> {
      is_eating(bubbles, food, blown[..caught])
        and is_drift(sea, uneaten(food, blown[..caught]), drifted)
        and is_eating(bubbles + blown[..caught], drifted, blown[caught..])
        and left == uneaten(drifted, blown[caught..])
    }
  }
}

// Each new bubble was a piece of food within reach, and no such piece is left.
spec fn is_eating(bubbles: [Bubble], food: [Food], blown: [Bubble]) -> Bool {
  (every i in 0..blown.size { is_meal(bubbles + blown[..i], food, blown[i]) })
    and is_out_of_reach(bubbles + blown, uneaten(food, blown))
}

// The new bubble has the cell and the name of a piece of food that touched the raft.
spec fn is_meal(bubbles: [Bubble], food: [Food], blown: Bubble) -> Bool {
  (any piece in food { piece.cell == blown.cell and piece.bubble_name == blown.name })
    and any bubble in bubbles { bubble.cell.touches(blown.cell) }
}

spec fn uneaten(food: [Food], blown: [Bubble]) -> [Food] {
  food.filter(piece => not blown.any(bubble => bubble.cell == piece.cell))
}

// The food's part of a move. Food that's already within reach is eaten before it can drift away.
pub fn feed(edit raft: Raft, edit food: List<Food>, sea: Sea) -> List<Bubble> {
  proved require is_laid_out(sea, raft.bubbles, food)
  claim is_laid_out(sea, raft.bubbles, food) and is_out_of_reach(raft.bubbles, food)
  claim raft.bubbles == old raft.bubbles + result
  claim result.size == old food.size - food.size
  claim is_feeding(sea, old raft.bubbles, old food, result, food)

  caught = eat(edit raft, edit food, proof_only(sea))
  drift(edit food, sea)
  arrived = eat(edit raft, edit food, proof_only(sea))
  prove (caught + arrived)[..caught.size] == caught and (caught + arrived)[caught.size..] == arrived
  caught + arrived
}

// The snail eats all the food that touches the raft, and blows a bubble in each piece's place. That
// bubble may touch more food.
fn eat(edit raft: Raft, edit food: List<Food>, sea: ProofOnly<Sea>) -> List<Bubble> {
  proved require is_laid_out(sea, raft.bubbles, food)
  claim is_laid_out(sea, raft.bubbles, food) and is_out_of_reach(raft.bubbles, food)
  claim raft.bubbles == old raft.bubbles + result
  claim result.size == old food.size - food.size
  claim is_eating(old raft.bubbles, old food, result) and food == uneaten(old food, result)

  var blown = List<Bubble>()
  while food.find_where(piece => is_on_rim(raft.bubbles, piece.cell)) is some(at) {
    invariant is_laid_out(sea, raft.bubbles, food)
    invariant raft.bubbles == old raft.bubbles + blown and food == uneaten(old food, blown)
    invariant every i in 0..blown.size {
      is_meal(old raft.bubbles + blown[..i], old food, blown[i])
    }

    spec before = food
    meal = food.remove(at)
    bubble = Bubble { name: meal.bubble_name, cell: meal.cell }
    proof eaten_in_turn(old food, blown, bubble)
    proof eats_one_piece(before, at, bubble)
    raft.add(bubble)
    blown.push(bubble)
  }

  blown
}

proof fn eaten_in_turn(food: [Food], blown: [Bubble], next: Bubble) {
  claim uneaten(food, blown + [next]) == uneaten(uneaten(food, blown), [next])
}

proof fn eats_one_piece(food: [Food], at: Size, blown: Bubble) {
  require is_spread_out(food), at < food.size, food[at].cell == blown.cell
  claim uneaten(food, [blown]) == food.without(at)
}
