import ./samples { black, blue, green, red, rgba }

test "an opaque color is compared as it is" (color: Color) {
  expect Color { ..color, alpha: 255 }.point() == [color.red, color.green, color.blue, 255]
}

expect rgba(255, 101, 0, 128).point() == [128, 51, 0, 128]

expect distance(red.point(), black.point()) == 3 * 255 * 255
expect distance(green.point(), black.point()) == 4 * 255 * 255
expect distance(blue.point(), black.point()) == 2 * 255 * 255
expect distance(transparent.point(), black.point()) == 9 * 255 * 255
