fn pictures(timeline: Timeline) -> List<Int> {
  var found = List<Int>()
  for run in timeline.reel() {
    for offset in 0..run.count { found.push(run.first_picture + offset) }
  }

  found
}

// Each of these is a step of its own.
fn Timeline.add(edit self, edition: Step, position: Int, side: Side, picture: Int, count: Int) {
  @begin_step()
  @insert(edition, position, side, picture, count)
}

fn Timeline.remove(edit self, stretch: Stretch) {
  @begin_step()
  @correct(stretch, :remove)
}

fn Timeline.restore(edit self, stretch: Stretch) {
  @begin_step()
  @correct(stretch, :restore)
}

fn Timeline.replace(edit self, stretch: Stretch, first_picture: Int) {
  @begin_step()
  @correct(stretch, :replace(@latest, first_picture))
}

fn of_original(start: Int, count: Int) -> Stretch { Stretch { edition: 0, start, count } }

test "a correction for the original isn't shifted by earlier cuts" {
  var timeline = Timeline(10, 6)
  timeline.remove(of_original(0, 2))
  timeline.add(0, 3, each(Side.all), 100, 3)
  timeline.replace(of_original(4, 1), 200)
  expect pictures(timeline) == [12, 100, 101, 102, 13, 200, 15]
}

test "a correction for a later edition counts that edition's frames" {
  var timeline = Timeline(10, 4)
  timeline.add(0, 1, each(Side.all), 100, 2)
  timeline.remove(of_original(0, 1))
  timeline.replace(Stretch { edition: 1, start: 2, count: 2 }, 200)
  expect pictures(timeline) == [100, 200, 201, 12, 13]
}

test "a correction leaves alone the frames that its edition didn't have" {
  var timeline = Timeline(10, 4)
  timeline.add(0, 2, each(Side.all), 100, 1)
  timeline.replace(of_original(1, 2), 200)
  expect pictures(timeline) == [10, 200, 100, 201, 13]
  timeline.remove(of_original(1, 2))
  expect pictures(timeline) == [10, 100, 13]
}

test "a replacement doesn't bring back a removed frame, and the rest stay in step" {
  var timeline = Timeline(10, 3)
  timeline.remove(of_original(1, 1))
  timeline.replace(of_original(0, 3), 200)
  expect pictures(timeline) == [200, 202]
}

test "a frame that's removed twice is counted once" {
  var timeline = Timeline(10, 5)
  timeline.remove(of_original(0, 3))
  timeline.remove(of_original(2, 2))
  expect pictures(timeline) == [14]
  expect timeline.length(0) - timeline.length(2) == 4
}

test "insertions at one place keep their order, at either end too" {
  var timeline = Timeline(10, 1)
  for picture in [100, 200] {
    timeline.add(0, 0, :before, picture, 1)
    timeline.add(0, 1, :after, picture + 1, 1)
  }

  expect pictures(timeline) == [100, 200, 10, 101, 201]
}

test "an insertion doesn't follow an unseen one past the next frame of its edition" {
  var timeline = Timeline(10, 2)
  timeline.add(0, 1, :after, 100, 1)
  timeline.add(0, 1, :after, 200, 1)
  timeline.add(1, 1, :before, 300, 1)
  timeline.add(1, 1, :after, 400, 1)
  expect pictures(timeline) == [10, 400, 300, 100, 200, 11]
}

test "an insertion follows an unseen one past a frame that its sender saw removed" {
  var timeline = Timeline(10, 2)
  timeline.add(0, 1, :after, 100, 1)
  timeline.remove(Stretch { edition: 1, start: 1, count: 1 })
  timeline.add(0, 1, :after, 200, 1)
  timeline.add(2, 1, :after, 300, 1)
  expect pictures(timeline) == [10, 200, 300, 11]
}

test "a frame is known by its place, whatever picture it has" {
  var timeline = Timeline(10, 3)
  timeline.add(0, 1, :after, 100, 1)
  timeline.remove(of_original(1, 1))
  timeline.add(0, 2, :after, 200, 1)
  timeline.replace(of_original(0, 1), 11)
  timeline.add(0, 1, :after, 300, 1)
  expect pictures(timeline) == [11, 100, 300, 200, 12]
}

test "an insertion stays ahead of an unseen one that was made after a removed neighbor" {
  var timeline = Timeline(10, 3)
  timeline.remove(of_original(1, 1))
  timeline.add(0, 2, :after, 100, 1)
  timeline.add(1, 1, :after, 200, 1)
  expect pictures(timeline) == [10, 200, 100, 12]
}

test "an emptied reel can be filled again" {
  var timeline = Timeline(10, 2)
  timeline.remove(of_original(0, 2))
  expect timeline.length(1) == 0
  timeline.add(1, 0, :before, 100, 1)
  expect pictures(timeline) == [100]
}

fn lengths(timeline: Timeline) -> List<Int> {
  List.filled_by(timeline.latest + 1, edition => timeline.length(edition))
}

test "a frame is back once each of its removals is undone, and no edition changes" {
  var timeline = Timeline(10, 5)
  timeline.remove(of_original(0, 3))
  timeline.remove(of_original(2, 2))
  timeline.restore(of_original(0, 3))
  expect pictures(timeline) == [10, 11, 14]
  timeline.restore(of_original(2, 2))
  expect pictures(timeline) == [10, 11, 12, 13, 14]
  timeline.remove(of_original(1, 1))
  timeline.restore(of_original(1, 1))
  expect lengths(timeline) == [5, 2, 1, 3, 5, 4, 5]
}

test "a correction passes over the frames that its edition had lost, though they're back" {
  var timeline = Timeline(10, 4)
  timeline.remove(of_original(1, 2))
  timeline.restore(of_original(1, 2))
  timeline.replace(Stretch { edition: 1, start: 0, count: 2 }, 200)
  timeline.add(1, 1, :before, 300, 1)
  timeline.add(1, 1, :after, 400, 1)
  expect pictures(timeline) == [200, 400, 11, 12, 300, 201]
}

test "an insertion is taken out for good, and what was inserted among its frames stays" {
  var timeline = Timeline(10, 2)
  timeline.add(0, 1, :after, 100, 3)
  timeline.add(1, 2, :after, 200, 1)
  timeline.remove(Stretch { edition: 1, start: 3, count: 2 })
  timeline.begin_step()
  timeline.take_out(1)
  expect pictures(timeline) == [10, 200]
  timeline.restore(Stretch { edition: 1, start: 3, count: 2 })
  expect pictures(timeline) == [10, 200, 11]
  expect lengths(timeline) == [2, 5, 6, 4, 2, 3]
}
