// Prints a sample picture as a PAM. It has a sky that needs dithering, flat hills that don't, a
// shaded ball, and transparent corners with soft edges.
#include <math.h>
#include <stdio.h>
#include <stdlib.h>

typedef struct { double red, green, blue; } Paint;

// Goes from `a` at 0 to `b` at 1, and no further.
static Paint mix(Paint a, Paint b, double amount) {
  amount = fmin(fmax(amount, 0), 1);
  return (Paint){a.red + (b.red - a.red) * amount, a.green + (b.green - a.green) * amount,
                 a.blue + (b.blue - a.blue) * amount};
}

// The picture is 1.5 units wide and 1 high.
static Paint paint_at(double x, double y) {
  if (hypot(x - 0.4, y - 0.72) < 0.16) {
    return mix((Paint){150, 240, 250}, (Paint){5, 40, 110}, hypot(x - 0.46, y - 0.66) / 0.24);
  }
  if (y > 0.82 + 0.05 * sin(4 * x + 2)) return (Paint){34, 84, 62};
  if (y > 0.68 + 0.06 * sin(6 * x)) return (Paint){74, 110, 84};
  Paint sky = mix((Paint){30, 40, 120}, (Paint){255, 140, 90}, y / 0.7);
  return mix((Paint){255, 245, 200}, sky, (hypot(x - 1.05, y - 0.42) - 0.07) / 0.2);
}

int main(int argc, char **argv) {
  int height = argc > 1 ? atoi(argv[1]) : 320, width = height * 3 / 2;
  printf("P7\nWIDTH %d\nHEIGHT %d\nDEPTH 4\nMAXVAL 255\nTUPLTYPE RGB_ALPHA\nENDHDR\n", width, height);
  for (int row = 0; row < height; row++) {
    for (int column = 0; column < width; column++) {
      double x = (column + 0.5) / height, y = (row + 0.5) / height;
      double outside = hypot(fmax(fabs(x - 0.75) - 0.65, 0), fmax(fabs(y - 0.5) - 0.4, 0)) - 0.1;
      Paint paint = paint_at(x, y);
      putchar(lround(paint.red));
      putchar(lround(paint.green));
      putchar(lround(paint.blue));
      putchar(lround(255 * fmin(fmax(0.5 - outside * height, 0), 1)));
    }
  }
  return fflush(stdout) != 0;
}
