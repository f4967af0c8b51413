import random

test "a slice has a picture's ending in any case, and isn't hidden" {
  expect is_slice_name(each("1.png", "a.PNG", "1.Ppm", "é1.pgm", "1.txt.paM"))
  expect not is_slice_name(each("._1.png", ".png", "1.png.bak", "1png", "1.jpg", "1.pbm", "1"))
}

test "slices are stacked by the last run of digits" {
  expect stacked(["ep3-011.pgm", "ep3-10.PPM", "ep3-9.ppm"])
    == ["ep3-9.ppm", "ep3-10.PPM", "ep3-011.pgm"]
  expect stacked(["a1-é1é.png", "b2-0 final.png", "2.png"])
    == ["b2-0 final.png", "a1-é1é.png", "2.png"]
}

test "a number may be of any length" {
  (low, high) = ("9".repeat(240) + ".png", "1" + "0".repeat(240) + ".png")
  expect stacked([high, low]) == [low, high]
}

test "slices that can't be stacked are refused" {
  expect stacked([]) fails :no_slices
  expect stacked(["1.png", "cover.png"]) fails :no_number("cover.png")
  expect stacked(["cover.png"]) fails :no_number("cover.png")
  expect stacked(["007.png", "7.png", "8.png"]) fails :same_number("007.png", "7.png")
  expect stacked(["0.png", "00.pam"]) fails :same_number("0.png", "00.pam")
}

test "any run of numbers is stacked in order, and any gap in it is found" (first: u32, seed: u64) {
  var rng = random.new(seed)
  in_order = List.filled_by(3 + rng.below(12), at => {
    "v{rng.below(20)}-{(first + at).zero_pad(rng.below(12))}.png"
  })

  var names = copy in_order
  rng.shuffle(edit names)
  expect stacked(names) == in_order

  lost = 1 + rng.below(names.size - 2)
  names.retain(name => name != in_order[lost])
  expect (stacked(names).join(" ") catch problem { problem.message() })
    == "slice number {first + lost} is missing"
}
