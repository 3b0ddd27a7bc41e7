test parse_length {
  "3mm"        => 3_000
  " 0.125 IN " => 3_175
  "0.0625in"   => 1_588
  "1.5cm"      => 15_000
  "0mm"        => 0
  "3"          => none
  "mm"         => none
  "-0.0001mm"  => none
  "10001mm"    => none
}

test parse_dimensions {
  "85 x 55 mm"             => Dimensions { width: 85_000, height: 55_000 }
  "3.5×2in"                => Dimensions { width: 88_900, height: 50_800 }
  "10cm X 2in"             => Dimensions { width: 100_000, height: 50_800 }
  "85 x 55"                => none
  "85 mm"                  => none
  "85 x 9 mm"              => none
  "85 x 55 x 20 mm"        => none
  "90000000000000 x 55 in" => none
  "A7"                     => none
}

test "a size reads back as it's described" (size: Dimensions) {
  expect parse_dimensions(size.describe()) == size
}
