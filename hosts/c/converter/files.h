// The small questions and steps that saving needs. None of them knows of an output.
#pragma once

#include <stdbool.h>
#include <stddef.h>
#include <sys/stat.h>

// Returns false unless all `size` bytes at `from` are read.
bool read_bytes(int file, char *bytes, size_t size, off_t from);

// Returns how many bytes were written, which is fewer than `size` after an error.
size_t write_bytes(int file, const char *bytes, size_t size);

// Waits for the bytes to reach the disk, since some errors only show then.
bool is_stored(int file);

// Returns where the next write will go, in an open file of `size` bytes.
off_t next_place(int descriptor, off_t size);

// Whether there's a descriptor to spare while `file` stays open.
bool can_open_another(int file);

// Orders two `struct stat`s, which are equal if they're one file.
int compare_files(const void *a, const void *b);

// Whether the caller passed the file in already open, and so would miss a new one that took its name.
bool is_passed_open(struct stat wanted);

// Returns the descriptor that the path names, as /dev/stdout, /dev/fd/N and links to them do, or else -1.
int descriptor_named(const char *path);

// Whether the file can be read, and begins as a PPM or a PAM does.
bool begins_as_picture(const char *path);

// Returns a new text of the first `size` bytes of `start`, and then `end`.
char *joined(const char *start, size_t size, const char *end);
