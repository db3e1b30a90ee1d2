test "a folder lists the frames in order, even where their numbers gain a digit" {
  first_longer = 10.pow(each(1..=18))
  expect frame_name(first_longer - 1) < frame_name(first_longer)
}

test "any two frames are listed in the order of their numbers" (first: Size, second: Size) {
  expect (frame_name(first) < frame_name(second)) == (first < second)
}

test "any frame is known by its name" (number: Size) { expect is_frame_name(frame_name(number)) }

test is_frame_name {
  "frame-9999.svg"    => true
  "frame-x10000.svg"  => true
  "frame-10000.svg"   => true
  "frame-x0001.svg"   => false
  "frame-xx10000.svg" => false
  "frame-0001x.svg"   => false
  "frame-00001.svg"   => false
  "0001.svg"          => false
}
