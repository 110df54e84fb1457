import ./fraction { Fraction }
import ./inputs { with_openings }

fn refusal(source: Str) -> Text {
  _ = parse(source) catch e { return e.message }
  "accepted"
}

test "openings that overlap are joined, and one may lie in another's hole" {
  job = parse(with_openings([
    `{"name": "O", "outline": [[0,0],[9,0],[9,9],[0,9]], "holes": [[[1,1],[8,1],[8,8],[1,8]]]}`,
    `{"outline": [[0,0],[0,3],[3,3],[3,0]]}`,
  ]))
  expect job.open.area() == Fraction(81 - 49 + 4)
  expect job.opening_names == ["O", "openings[1]"]
  expect job.large_island_area == 400
}

test "a mistake is refused, with its place in the job" {
  expect refusal(`{"bridge_width": 0, "openings": []}`) == `"bridge_width": must be 1 to 20000000`
  expect refusal(`{"bridge_width": 1, "openings": [], "protect": []}`).contains("protect")
  expect refusal(with_openings([`{"outline": [[0,0],[1,1]]}`]))
    == `"openings[0].outline": needs at least three corners`
  expect refusal(with_openings([`{"outline": [[0,0],[1,1],[2,2]]}`]))
    == `"openings[0].outline": encloses no area`
  expect refusal(with_openings([
    `{"outline": [[0,0],[4,0],[0,4]], "holes": [[[1,1],[5,1],[1,2]]]}`,
  ])) == `"openings[0].holes": must lie within the outline`
}

test "a coordinate is a whole number in range" {
  x = each("1.5", "10000001", "-10000001")
  expect refusal(with_openings(["\{\"outline\": [[0,0],[{x},0],[0,4]]}"]))
    .starts_with(`"openings[0].outline[1][0]": `)
}

test "a detail whose hole leaves nothing of it is refused" {
  triangle = "[[0,0],[4,0],[0,4]]"
  detail = "\{\"outline\": {triangle}, \"holes\": [{triangle}]}"
  expect refusal("\{\"bridge_width\": 2, \"openings\": [], \"protected\": [{detail}]}")
    == `"protected[0].holes": leave nothing of the outline`
}

const big_square = `{"outline": [[0,0],[20,0],[20,20],[0,20]]}`
const small_square = `{"outline": [[5,5],[15,5],[15,15],[5,15]]}`

test "details may lie inside one another, and any other mistake comes before a nested opening" {
  nested = "{big_square},{small_square}"
  flat = `{"outline": [[0,0],[1,1],[2,2]]}`
  expect refusal("\{\"bridge_width\": 2, \"openings\": [], \"protected\": [{nested}]}")
    == "accepted"
  expect refusal(with_openings([nested, flat])) == `"openings[2].outline": encloses no area`
  expect refusal("\{\"bridge_width\": 2, \"openings\": [{nested}], \"protected\": [{flat}]}")
    == `"protected[0].outline": encloses no area`
}

test "any other mistake comes before a nested hole, except for a nested opening" {
  holes = "[[1,1],[9,1],[1,9]], [[2,2],[4,2],[2,4]]"
  plate = "\{\"outline\": [[0,0],[20,0],[20,20],[0,20]], \"holes\": [{holes}]}"
  flat = `{"outline": [[0,0],[1,1],[2,2]]}`
  expect refusal("\{\"bridge_width\": 2, \"openings\": [{plate}], \"protected\": [{flat}]}")
    == `"protected[0].outline": encloses no area`
  expect refusal(with_openings([big_square, small_square, plate]))
    .starts_with(`"openings[2].holes[1]": lies inside holes[0];`)
}

// Whether an opening lies inside a 20 by 20 square with these holes.
fn is_nested(opening: Str, holes: Str) -> Bool {
  plate = "\{\"outline\": [[0,0],[20,0],[20,20],[0,20]], \"holes\": [{holes}]}"
  refusal(with_openings([plate, opening])).starts_with(`"openings[1]": lies inside openings[0]`)
}

test "an opening that goes around another's hole lies inside it, unless it covers or touches that" {
  ring = `{"outline": [[5,5],[15,5],[15,15],[5,15]], "holes": [[[7,7],[13,7],[13,13],[7,13]]]}`
  expect is_nested(ring, "[[9,9],[11,9],[10,12]]")
  expect not is_nested(ring, "[[9,9],[11,9],[10,13]]")
  expect not is_nested(small_square, "[[9,9],[11,9],[10,12]]")
}

test "a line that an outline doubles back along encloses nothing, and so is no border" {
  slit = `{"outline": [[0,0],[20,0],[20,20],[0,20],[0,10],[10,10],[0,10]]}`
  expect refusal(with_openings([slit, small_square])).starts_with(`"openings[1]": lies inside`)
  expect is_nested(`{"outline": [[5,5],[15,5],[30,5],[15,5],[15,15]]}`, "")
}
