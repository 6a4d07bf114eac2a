// Compares the steps between two reports with all that a tester could have done in between.
import random
import ./builds { Exits }
import ./samples { datagram_of }
import ./stories/forest

// A report, as the scene that it's in and the choice that it makes, if any.
data Move { scene: Int, is_entry: Bool = false, choice: Int? = none }

fn Move.line(self) -> Text {
  if @choice is some(choice) { return "choice s{@scene} c{choice}" }
  if @is_entry { "scene s{@scene}" } else { "save s{@scene}" }
}

// Each report that a build can make straight after this one, without reloading.
fn moves_after(exits: Exits, last: Move) -> List<Move> {
  if last.choice is some(choice) {
    return [Move { scene: exits[last.scene][choice].target, is_entry: true }]
  }

  var moves: List<Move> = [Move { scene: last.scene }]
  for i, exit in exits[last.scene] {
    moves.push(
      if exit.is_choice {
        Move { scene: last.scene, choice: i }
      } else {
        Move { scene: exit.target, is_entry: true }
      }
    )
  }

  moves
}

fn every_move(exits: Exits) -> List<Move> {
  var moves = List<Move>()
  for scene in 0..exits.size {
    entry = Move { scene, is_entry: true }
    moves += [entry] + moves_after(exits, entry).filter(move => not move.is_entry)
  }

  moves
}

test "a step is a jump just when no play fits in the reports that were lost" (seed: u64) {
  var rng = random.new(seed)
  exits = builds.random_story(edit rng)
  story = builds.sample_of(exits).story()
  links = story.links()
  moves = every_move(exits)
  first = moves[rng.below(moves.size)]

  var possible = Set.of(moves_after(exits, first))
  for lost in 0..8 {
    for second in moves {
      grown = tree.grow(datagram_of("50 {first.line()}; {51 + lost} {second.line()}").reports, [])
      shown = of(story, links, grown).map(((_, step)) => step)
      first_at = shown.find_where(step => step is :known(_)) else panic("it's a node")
      expect shown[first_at..].has(:jump) == not possible.has(second)
    }

    possible.extend(possible.keys().flat_map(move => moves_after(exits, move)))
  }
}

fn may_hide_choice_before_last(story: Story, links: Links, lines: Str) -> Bool {
  grown = tree.grow(datagram_of(lines).reports, [])
  may_hide_choice(story, links, grown, grown.nodes.size - 1)
}

test "a gap may hide a choice, unless it's full of inferred scenes or comes before a reload" {
  (lines, expected) = each(
    ("1 scene karczma; 2 scene wieża", false),      // a jump with no gap
    ("2 choice karczma las; 4 scene most", false),  // just the forest
    ("2 choice karczma las; 5 save most", false),   // the forest and the bridge
    ("2 save karczma; 9 reload karczma 2 0", false),
    ("2 choice karczma las; 5 scene most", true),  // the forest and one more report
    ("1 scene karczma; 3 scene las", true),
    ("1 scene karczma; 3 save karczma", true),
    ("1 scene karczma; 3 scene wieża", true),         // a jump across a gap
    ("1 scene karczma; 2 reload karczma 1 0", true),  // `unknown`, as 1 isn't a save
  )
  story = forest.sample.story()
  expect may_hide_choice_before_last(story, story.links(), lines) == expected
}

test "a gap may hide a choice whenever some play with one fits in it" (seed: u64) {
  var rng = random.new(seed)
  exits = builds.random_story(edit rng)
  story = builds.sample_of(exits).story()
  links = story.links()
  moves = every_move(exits)
  first = moves[rng.below(moves.size)]

  // Each report that can follow the gap, and whether a choice was lost on the way to it.
  var possible = Set.of(moves_after(exits, first).map(move => (move, false)))
  for lost in 0..8 {
    for (second, is_choice_lost) in possible {
      lines = "50 {first.line()}; {51 + lost} {second.line()}"
      if is_choice_lost { expect may_hide_choice_before_last(story, links, lines) }
    }

    possible = Set.of(possible.keys().flat_map(((move, is_choice_lost)) => {
      moves_after(exits, move).map(next => (next, is_choice_lost or move.choice is not none))
    }))
  }
}
