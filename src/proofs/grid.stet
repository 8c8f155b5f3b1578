part of grid

proof fn only_grows(sizes: [Natural], axis: Int) {
  require 0 <= axis <= sizes.size, every size in sizes { size > 0 }
  decreases sizes.size
  claim 1 <= array_size(sizes[axis..]) <= array_size(sizes)

  if sizes.size > 0 { only_grows(sizes[1..], max(axis - 1, 0)) }
}

proof fn next_digit(member: Int, stride: Int, size: Int) {
  require member >= 0, stride > 0, size > 0
  claim member % (size * stride) == member / stride % size * stride + member % stride
}
