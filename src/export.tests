test "a stage that's pinched or doesn't balance ends a life, and isn't listed" {
  (finding, ended_by, name) = each(
    (life.Finding.pinched(2), life.Reason.pinch(2), "pinch"),
    (life.Finding.unbalanced, life.Reason.unbalanced, "unbalanced"),
  )
  reading = life.Reading { drift: 0, brightness: 250_000 }
  stages: List<life.Stage> = [
    life.Stage { wear: 0, finding: :measured(reading), has_settled: true },
    life.Stage { wear: 2, finding, has_settled: false },
  ]
  expect json.encode(one_life(life.Life { depth: 60, stages, ended_by }))
    == `{"depth_nm":60.000,"life_percent":0.00,"ended_by":"`
      + name
      + `","has_settled":false,`
      + `"stages":[{"wear_percent":0.00,"drift":0,"brightness":0.25}]}`
}
