fn parse_text(text: Str) -> Story { parse(text.lines().map(line => copy line)) }

fn mistake_in(text: Str) -> (Int, Problem)? {
  _ = parse_text(text) catch mistake { return (mistake.line_number, mistake.problem) }
  none
}

test "a story keeps its scenes in order, and may link to a later scene or to the same one" {
  story =
    parse_text("\u{feff}scene brama # start\n  choice wejdź wieża\n\n  next brama\nscene wieża")
  expect story.scenes.keys() == ["brama", "wieża"]
  expect story.scenes["brama"].choices.get("wejdź") == "wieża"
  expect story.scenes["brama"].next == ["brama"]
  expect story.scenes["wieża"] == Scene {}
}

test "a mistake is reported with its line" {
  expect mistake_in("scene a\nchoice go") == (2, :bad_line)
  expect mistake_in("scene a!") == (1, :bad_name)
  expect mistake_in("next a\nscene a") == (1, :outside_scene)
  expect mistake_in("scene a\nscene a") == (2, :duplicate_scene)
  expect mistake_in("scene a\nchoice go a\nchoice go a") == (3, :duplicate_choice)
  expect mistake_in("scene a\nchoice go b\nscene c") == (2, :unknown_scene)
  expect mistake_in("scene a\nnext b") == (2, :unknown_scene)
  expect mistake_in("# nothing yet") == (2, :no_scenes)
}

fn story_text(scene_count: Size, links_per_scene: Size) -> Text {
  List.filled_by(scene_count, i => "scene s{i}\n{"next s0\n".repeat(links_per_scene)}").join("")
}

test "a story may be as large as the limits, and no larger" {
  expect mistake_in(story_text(1, 64)) is none
  expect mistake_in(story_text(1, 65)) == (66, :too_many_links)
  expect mistake_in(story_text(10_000, 5)) is none
  expect mistake_in(story_text(10_000, 5) + "next s0") == (60_001, :too_many_links)
  expect mistake_in(story_text(10_001, 0)) == (10_001, :too_many_scenes)
}
