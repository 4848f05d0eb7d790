import ./brief { Brief, Quality }
import ./samples { film }
import ./tradeoffs { ByteCount }

fn first_round() -> Search {
  var search = Search(Brief { ..film(), trial_budget: 6 })
  search.advance()
  search
}

fn report_both_scenes(edit search: Search, candidate: Int, bytes: ByteCount, quality: Quality) {
  for scene in 0..2 { search.record(candidate, scene, Report { bytes, quality }) }
}

test "each setting's verdict follows its reports, and one that lacks a scene beats nothing" {
  var search = first_round()
  report_both_scenes(edit search, 0, 200_000, 70)
  report_both_scenes(edit search, 1, 900_000, 69)
  search.record(2, 0, Report { bytes: 1, quality: 100 })

  during = Evidence.of(search)
  expect during.settings.map(it => it.verdict) == [:unbeaten, :beaten, :waiting]
  expect during.frontier.map(it => it.setting) == [during.settings[0].setting]
  expect during.settings[1].beaten_by == during.frontier[0]
  expect during.settings[2].quality is none

  search.abandon(2)
  search.advance()
  expect Evidence.of(search).settings.map(it => it.verdict) == [:chosen, :beaten, :abandoned]
}
