import ./samples { black, blue, green, red, rgba }

expect rgba(255, 101, 0, 128).point() == [255, 101, 0, 128]

expect distance(red.point(), black.point()) == 3 * 255 * 255
expect distance(green.point(), black.point()) == 4 * 255 * 255
expect distance(blue.point(), black.point()) == 2 * 255 * 255
expect distance(transparent.point(), black.point()) == 9 * 255 * 255
