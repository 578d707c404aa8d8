import ../geometry/coast { Coast }
import ../rules/formation { Pose }
import ../rules/paper { Layout }
import ../samples { dart, made, parallelogram, wedge }

test "a place's code leads back to it" (stop: Stop, seed: u32) {
  formation = each(built_in)
  sketch = Sketch.from_stroke(Coast.of(stop.lake().shore).points)
  for place in [Place.stop(stop), Place.wild(seed, formation), Place.drawn(sketch, formation)] {
    expect Place.from_code(place.code()) == place
  }
}

test "a link from an earlier version of the page leads to the same lake, with the same fit" {
  code = [
    "drawn.square.SAK8BhgEaQYYBhcGGAfEBhgJcQYYCx4GGAzMBhgOeQYYECYGGBHUBhgTgQYYFS4GGBbcBhgYiQYYG",
    "jYGGBvjBhgdkQYYHz4GGCDrBhgimQYYJEUGGSRUB8QkVAlxJFQLHyRUDMwkVA55JFQQJyRUEdQkVBOBJFQVLiRUFtw",
    "kVBiJJFQaNiRUG-QkVB2RJFQfPiRIIOUioCD4IPMg-B9GIPgdmCD4G-sg-Bo-IPgYkCD4FuMg-BU2IPgTiSD4Edsg-",
    "BAuIPgOgSD4DNMg-AsmIPgJeSD4B8wg-AYeIPgEcSD4Askg5gK8Hz8CvB2SArwb5QK8GjgCvBiKArwW3QK8FTACvBO",
    "CArwR1QK8ECgCvA56ArwMzQK8CyACvAlzArwHxQ",
  ].join("")

  place = Place.from_code(code) else panic("it leads nowhere")
  expect place.code() == code and place.title() == "Pale Lagoon"
  expect place.chart().entries.map(it => it.pose)
    == [Pose { x: -79, y: 0, step_x: 0, step_y: 3440 }]
}

test "a code that's damaged leads nowhere" {
  code = each("", "atlantis", "wild.square", "wild.blob.1", "wild.kite.-1", "wild.kite.4294967296")
  expect Place.from_code(code) is none
}

test "a wild lake that's offered has fits to find" {
  place = good_wild_place(each(0, 500, u32.max_value()), each(built_in + [wedge()]))
  expect 1 <= survey(place.lake()).entries.size <= 8
}

test "a code with a shape leads back to it, and nowhere once it's cut short" (
  stop: Stop,
  seed: u32,
  layout: Layout,
) {
  shape = Formation.of(layout) else return
  if shape is not :own(_) { return }
  sketch = Sketch.from_stroke(Coast.of(stop.lake().shore).points)
  for place in [Place.wild(seed, shape), Place.drawn(sketch, shape)] {
    code = place.code()
    expect Place.from_code(code) == place
    for size in 0..code.size { expect Place.from_code(code.first_bytes(size)) is none }
  }
}

// If these change, the finds that players have saved for shapes are lost.
test "codes stay as they are" {
  expect [Formation.kite, wedge(), parallelogram(), dart()].map(it => Place.wild(4, it).code())
    == ["wild.kite.4", "wild.shape.4.10404613", "wild.shape.4.10434613", "wild.shape.4.20246415"]
}

test "a link may lay its outline out in any way" {
  expect Place.from_code("wild.shape.4.33534434") == Place.wild(4, wedge())
  expect Place.from_code("wild.shape.4.33544625") == Place.wild(4, :square)
}

test "a code whose shape is off the paper, or would be refused on it, leads nowhere" {
  layout = each("33334434", "33435334", "33555335", "13535414", "33734434", "3353443/", "335344340")
  expect Place.from_code("wild.shape.4.{layout}") is none
  expect Place.from_code(each("wild.shape.4", "wild.kite.4.33534434", "tame.shape.4.33534434"))
    is none
}

test "for a shape, the twentieth wild lake is opened if none before it will do" {
  set_time_limit(120s)

  // This thin shape has too few fits, or too many, on all twenty of these shores.
  shape = Formation.from_code("20414525") else panic("it's refused")
  expect List
    .filled_by(20, i => Place.wild(u32(20 + i), shape).chart().entries.size)
    .all(total => not 1 <= total <= 8)

  expect good_wild_place(20, shape) == Place.wild(39, shape)
}
