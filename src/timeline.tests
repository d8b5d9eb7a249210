fn pictures(timeline: Timeline) -> List<Int> {
  var found = List<Int>()
  for run in timeline.reel() {
    for offset in 0..run.count { found.push(run.first_picture + offset) }
  }

  found
}

fn of_original(start: Int, count: Int) -> Stretch { Stretch { edition: 0, start, count } }

test "a correction for the original isn't shifted by earlier cuts" {
  var timeline = Timeline(10, 6)
  timeline.correct(of_original(0, 2), :remove)
  timeline.insert(0, 3, 100, 3)
  timeline.correct(of_original(4, 1), :replace(200))
  expect pictures(timeline) == [12, 100, 101, 102, 13, 200, 15]
}

test "a correction for a later edition counts that edition's frames" {
  var timeline = Timeline(10, 4)
  timeline.insert(0, 1, 100, 2)
  timeline.correct(of_original(0, 1), :remove)
  timeline.correct(Stretch { edition: 1, start: 2, count: 2 }, :replace(200))
  expect pictures(timeline) == [100, 200, 201, 12, 13]
}

test "a correction leaves alone the frames that its edition didn't have" {
  var timeline = Timeline(10, 4)
  timeline.insert(0, 2, 100, 1)
  timeline.correct(of_original(1, 2), :replace(200))
  expect pictures(timeline) == [10, 200, 100, 201, 13]
  timeline.correct(of_original(1, 2), :remove)
  expect pictures(timeline) == [10, 100, 13]
}

test "a replacement doesn't bring back a removed frame, and the rest stay in step" {
  var timeline = Timeline(10, 3)
  timeline.correct(of_original(1, 1), :remove)
  timeline.correct(of_original(0, 3), :replace(200))
  expect pictures(timeline) == [200, 202]
}

test "a frame that's removed twice is counted once" {
  var timeline = Timeline(10, 5)
  timeline.correct(of_original(0, 3), :remove)
  timeline.correct(of_original(2, 2), :remove)
  expect pictures(timeline) == [14]
  expect timeline.removed == 4
}

test "insertions at one place keep their order, at either end too" {
  var timeline = Timeline(10, 1)
  for picture in [100, 200] {
    timeline.insert(0, 0, picture, 1)
    timeline.insert(0, 1, picture + 1, 1)
  }

  expect pictures(timeline) == [100, 200, 10, 101, 201]
}

test "an emptied reel can be filled again" {
  var timeline = Timeline(10, 2)
  timeline.correct(of_original(0, 2), :remove)
  expect timeline.length(1) == 0
  timeline.insert(1, 0, 100, 1)
  expect pictures(timeline) == [100]
}
