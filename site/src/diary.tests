import ./sea/tracing

test "with trails on, a hatchling's card says that its lamp is catching up, as the table does" {
  var world = World()
  while world.just_eaten.is_empty() { world.step() }

  id = world.just_eaten[0]
  story = Story.of(tracing.showing(world), id)
  expect Diary.of(world, id, story).verdict().ends_with("too dark: its lamp is catching up")
  expect story.origin() is none and story.misleads == 0
}
