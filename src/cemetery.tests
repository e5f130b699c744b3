test "every story is set, and the last one crosses four centuries" {
  set_time_limit(120s)
  cemetery = Cemetery.new(each(0, 1, 2, 4_294_967_295))
  expect cemetery.challenges.map(each_one => each_one.story) == stories.all
  expect cemetery.challenges[0].shortest.size == 3

  longest = cemetery.challenges[stories.all.size - 1]
  expect cemetery.people.value[longest.target].died - longest.story.event.year >= 398
}
