// Makes an indexed PNG. That's done in memory, so that no file is touched until it's whole.
#pragma once

#include "common.h"
#include "palette.h"

// `indexes` has one for each of the image's pixels. The caller frees the bytes.
Buffer make_png(palette_Image image, palette_ColorList palette, const uint8_t *indexes);
