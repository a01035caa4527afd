import ./evidence { Evidence }
import ./verdict { Verdict, judge }

fn verdict_on(site: Site, from: Int, to: Int) -> Verdict {
  judge(
    Evidence(sample, sample.surveys[from], sample.surveys[to]),
    sample.sector(Int(site)),
  ).verdict
}

test "the verdicts find the stories that the sample was made from" {
  expect verdict_on(:l2, 0, 9) == :seasonal and verdict_on(:l19, 0, 9) == :seasonal
  expect verdict_on(:l9, 0, 9) == :lasting
  expect verdict_on(:l12, 0, 9) == :building
  expect verdict_on(:l5, 0, 9) == :steady
  expect verdict_on(:l15, 2, 4) == :recovered
}
