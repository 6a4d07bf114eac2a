// Compares the steps between two reports with all that a tester could have done in between.
import random
import ./builds { Exits }
import ./samples { datagram_of, story_of }

// A report, as the scene that it's in and the choice that it makes, if any.
data Move { scene: Int, is_entry: Bool = false, choice: Int? = none }

fn Move.line(self) -> Text {
  if @choice is some(choice) { return "choice s{@scene} c{choice}" }
  if @is_entry { "scene s{@scene}" } else { "save s{@scene}" }
}

// Each report that a build can make straight after this one, without reloading.
fn moves_after(exits: Exits, last: Move) -> List<Move> {
  if last.choice is some(choice) {
    return [Move { scene: exits[last.scene][choice].target, is_entry: true }]
  }

  var moves: List<Move> = [Move { scene: last.scene }]
  for i, exit in exits[last.scene] {
    moves.push(
      if exit.is_choice {
        Move { scene: last.scene, choice: i }
      } else {
        Move { scene: exit.target, is_entry: true }
      }
    )
  }

  moves
}

fn every_move(exits: Exits) -> List<Move> {
  var moves = List<Move>()
  for scene in 0..exits.size {
    entry = Move { scene, is_entry: true }
    moves += [entry] + moves_after(exits, entry).filter(move => not move.is_entry)
  }

  moves
}

test "a step is a jump just when no play fits in the reports that were lost" (seed: u64) {
  var rng = random.new(seed)
  exits = builds.random_story(edit rng)
  story = story_of(builds.story_text(exits))
  links = story.links()
  moves = every_move(exits)
  first = moves[rng.below(moves.size)]

  var possible = Set.of(moves_after(exits, first))
  for lost in 0..8 {
    for second in moves {
      grown = tree.grow(datagram_of("50 {first.line()}; {51 + lost} {second.line()}").reports)
      shown = of(story, links, grown).map(((_, step)) => step)
      first_at = shown.find_where(step => step is :known(_)) else panic("it's a node")
      expect shown[first_at..].has(:jump) == not possible.has(second)
    }

    possible.extend(possible.keys().flat_map(move => moves_after(exits, move)))
  }
}
