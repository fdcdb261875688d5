fn is_close(found: F64, published: F64) -> Bool { (found - published).abs() <= published * 1e-4 }

test "Student's t matches the published tables" {
  (degrees, tail, published) = each(
    (1, 0.025, 12.7062),
    (2, 0.025, 4.3027),
    (3, 0.05, 2.3534),
    (10, 0.005, 3.1693),
    (29, 0.025, 2.0452),
    (100_000, 0.025, 1.96),
  )
  expect is_close(student_point(degrees, tail), published)
}

test "Poisson limits match the published tables" {
  (count, lower, upper) = each(
    (0.0, 0.0, 3.68888),
    (1.0, 0.0253178, 5.57164),
    (2.0, 0.242209, 7.22469),
    (10.0, 4.79539, 18.3904),
    (100.0, 81.364, 121.627),
    (1000.0, 938.973, 1063.95),
  )
  expect is_close(poisson_lower(count, 0.025), lower)
  expect is_close(poisson_upper(count, 0.025), upper)
}

test "each error raises both limits, even where the method changes" {
  tail = each(0.25, 0.025, 1e-7)
  for seen in 0..250 {
    count = F64(seen)
    expect poisson_upper(count + 1, tail) > poisson_upper(count, tail) + 1
    expect poisson_lower(count, tail) < poisson_lower(count + 1, tail) < count + 1
  }
}
