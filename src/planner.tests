import ./brief { Speeds }
import ./samples { film, large, medium, point, small }

fn at(picture: Picture, kbps: Kbps) -> Setting { Setting { picture, kbps } }

fn after(tested: [Point]) -> List<Setting> {
  next_round(film(), tested.map(it => it.setting), tested)
}

test "the first round has a setting for each connection, with the two ends first" {
  expect after([]) == [at(small, 475), at(large, 5_700), at(medium, 1_900)]
}

fn inheriting(tested: [Point]) -> List<Setting> {
  first_round(film(), tested.map(it => it.setting), tested)
}

test "a revision's first round leaves out just the settings that it inherited" {
  expect inheriting([]) == after([])
  expect inheriting([point(475, 60, small)]) == [at(large, 5_700), at(medium, 1_900)]
  expect inheriting([point(476, 60, small), point(1_900, 60, small)]) == after([])
}

test "a revision that inherited its whole first round goes on to a later one" {
  tested = [point(475, 60, small), point(1_900, 85, medium), point(5_700, 92, large)]
  expect inheriting(tested) == after(tested)
}

test "a wide jump is split first, and then each version's neighboring picture sizes are tried" {
  tested = [point(475, 60, small), point(1_900, 85, medium), point(5_700, 92, large)]
  expect after(tested)
    == [at(medium, 950), at(medium, 475), at(large, 1_900), at(small, 1_900), at(medium, 5_700)]
}

test "a jump whose middle couldn't be encoded is tried another way" {
  tested = [point(475, 60, small), point(1_900, 85, medium)]
  ordered = tested.map(it => it.setting) + [at(medium, 950)]
  expect next_round(film(), ordered, tested)[0] == at(small, 950)
}

test "an encoder that overshoots a connection is asked for less" {
  overshot = Point { ..point(475, 60, small), bytes: 950_000 }
  expect after([overshot])[0] == at(small, 238)
}

test "a title that meets its target at the lowest rate is tried lower, and never higher" {
  expect after([point(475, 97, small)]) == [at(medium, 475), at(small, 238)]
}

test "when the whole first round failed, other picture sizes are tried" {
  expect next_round(film(), after([]), []) == [at(medium, 475), at(small, 1_900), at(small, 5_700)]
}

test "a worse picture size at the same rate doesn't end the search for a smaller version" {
  worse = Point { ..point(475, 90, small), bytes: 470_000 }
  expect after([worse, point(475, 99, medium)]).has(at(medium, 238))
}

test "a revision for a slower connection asks for no more than it, whatever was inherited" {
  brief = Brief { ..film(), connections_kbps: [500] }
  tested = [point(475, 90, small), Point { ..point(5_700, 96, large), bytes: 400_000 }]
  expect first_round(brief, tested.map(it => it.setting), tested)
    == [at(medium, 475), at(large, 475)]
}

test "the next picture size up is tried at each connection's own rate, once nothing else is left" {
  easy = Point { ..point(475, 77, small), bytes: 250_000 }
  var tested = [easy] + [1_900, 5_700].map(kbps => Point { ..easy, setting: at(small, kbps) })
  expect after(tested) == [at(medium, 475)]

  tested.push(point(475, 63, medium))
  expect after(tested) == [at(medium, 1_900), at(medium, 5_700)]

  // It's only a guess, so the size after that isn't tried unless this one does better.
  expect after(tested + [point(1_900, 70, medium), point(5_700, 77, medium)]).is_empty()
}

// Returns the next round of a title with one picture size, which minds no jump.
fn after_losing(lost: Kbps, tested: [Point], speeds: Speeds) -> List<Setting> {
  brief = Brief { ..film(), pictures: [medium], connections_kbps: speeds, max_quality_jump: 100 }
  next_round(brief, tested.map(it => it.setting) + [at(medium, lost)], tested)
}

test "a tenth less is ordered if it's within a speed, and above the rate of that speed's version" {
  for (speed, version, is_ordered) in [
    (1_710, 475, true),
    (1_709, 475, false),
    (2_000, 1_709, true),
    (2_000, 1_711, false),
  ] {
    // It makes no difference whether the best version meets the target.
    tested = [point(version, 60), point(5_700, each(90, 96))]
    expect after_losing(1_900, tested, [speed, 6_000]).has(at(medium, 1_710)) == is_ordered
  }
}

test "an abandoned setting isn't ordered again for a connection that meets the target" {
  expect not after_losing(1_900, [point(475, 95)], [500, 2_000]).has(at(medium, 1_710))
}

test "for the best version, a tenth less is ordered even at that version's rate or under it" {
  expect after_losing(2_000, [point(1_900, 60)], [2_000]) == [at(medium, 1_800)]
}
