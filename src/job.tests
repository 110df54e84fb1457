import ./fraction { Fraction }

fn with_openings(shapes: Str) -> Text { "\{\"bridge_width\": 2, \"openings\": [{shapes}]}" }

fn refusal(source: Str) -> Text {
  _ = parse(source) catch e { return e.message }
  "accepted"
}

test "openings that overlap are joined, and one may lie in another's hole" {
  job = parse(
    with_openings(
      [
        `{"name": "O", "outline": [[0,0],[9,0],[9,9],[0,9]], "holes": [[[1,1],[8,1],[8,8],[1,8]]]}`,
        `{"outline": [[0,0],[0,3],[3,3],[3,0]]}`,
      ].join(",")
    )
  )
  expect job.open.area() == Fraction(81 - 49 + 4)
  expect job.opening_names == ["O", "openings[1]"]
  expect job.large_island_area == 400
}

test "a mistake is refused, with its place in the job" {
  expect refusal(`{"bridge_width": 0, "openings": []}`) == `"bridge_width": must be 1 to 20000000`
  expect refusal(`{"bridge_width": 1, "openings": [], "protect": []}`).contains("protect")
  expect refusal(with_openings(`{"outline": [[0,0],[1,1]]}`))
    == `"openings[0].outline": needs at least three corners`
  expect refusal(with_openings(`{"outline": [[0,0],[1,1],[2,2]]}`))
    == `"openings[0].outline": encloses no area`
  expect refusal(with_openings(`{"outline": [[0,0],[4,0],[0,4]], "holes": [[[1,1],[5,1],[1,2]]]}`))
    == `"openings[0].holes": must lie within the outline`
}

test "a coordinate is a whole number in range" {
  x = each("1.5", "10000001", "-10000001")
  expect refusal(with_openings("\{\"outline\": [[0,0],[{x},0],[0,4]]}"))
    .starts_with(`"openings[0].outline[1][0]": `)
}

test "a detail whose hole leaves nothing of it is refused" {
  triangle = "[[0,0],[4,0],[0,4]]"
  detail = "\{\"outline\": {triangle}, \"holes\": [{triangle}]}"
  expect refusal("\{\"bridge_width\": 2, \"openings\": [], \"protected\": [{detail}]}")
    == `"protected[0].holes": leave nothing of the outline`
}
