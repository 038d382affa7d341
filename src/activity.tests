import ./communities { hour }

test "both ends of a span of time count" {
  expect count_between([hour(0), hour(1), hour(1), hour(2), hour(3)], hour(1), hour(2)) == 3
  expect count_between([], hour(1), hour(2)) == 0
}
