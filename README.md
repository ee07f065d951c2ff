# palette

A library for C that reduces a full-color image to a small palette.
