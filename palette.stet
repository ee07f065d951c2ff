// Reduces a full-color image to a small palette and an index for each pixel.
