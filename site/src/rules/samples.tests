import ./formula { Scale }
import ./outcome { work_out }

test "every sample can be made, on any scale" (scale: Scale) {
  expect work_out(each(brioche(), country_loaf(), blank()), scale) is :ready(_)
}

test "the brioche can be made in any number of pieces" {
  for count in 1..=200 {
    expect work_out(Formula { ..brioche(), batch: :pieces(count) }, :one) is :ready(_)
  }
}
