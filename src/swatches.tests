test "a rectangle marks its own pixels and no others" {
  var marks = List.filled(12, false)
  Rectangle { left: 1, top: 1, width: 3, height: 2 }.mark(edit marks, 4)
  expect marks.map(mark => Int(mark)) == [0, 0, 0, 0, 0, 1, 1, 1, 0, 1, 1, 1]
}

test "a rectangle may touch the edges, but not cross them" {
  rectangle = Rectangle { left: 1, top: 1, width: 3, height: 2 }
  expect rectangle.fits(4, 3) and not rectangle.fits(3, 3) and not rectangle.fits(4, 2)
}

test "a mask leaves out black and clear pixels" {
  pixels: List<picture.Pixel> = [[0, 0, 0, 255], [255, 255, 255, 0], [0, 0, 1, 1], [255; 4]]
  expect marked_by(Picture { width: 4, height: 1, pixels }) == [false, false, true, true]
}

test "a rectangle is read as left, top, width and height" {
  expect Rectangle.read("1,20,300,4000") == Rectangle { left: 1, top: 20, width: 300, height: 4000 }
  expect Rectangle.read(each("", "1,2,3", "1,2,3,4,5", "65536,0,1,1", "0,0,16385,1", "0,0,1,0"))
    is none
}
