#define _XOPEN_SOURCE 700

#include "save.h"

#include <errno.h>
#include <fcntl.h>
#include <limits.h>
#include <search.h>
#include <signal.h>
#include <stdio.h>
#include <stdlib.h>
#include <string.h>
#include <unistd.h>

#include "files.h"
#include "patch.h"

// What's at an output's path.
typedef enum {
  new_file,   // Nothing that was there before this run.
  old_file,   // An ordinary file, given by a name of its own.
  open_file,  // An ordinary file that the caller has open, given as /dev/stdout or /dev/fd/N.
  fifo,       // A pipe, whether it has a name or is given as /dev/stdout.
  device,     // Anything else that may be written to.
  unusable,   // A folder, or a path that can't be followed.
} Kind;

// What has been done to an ordinary file so far, which a failure has to undo.
typedef enum {
  unchanged,
  created,   // There's a file where there was none.
  drafted,   // A new file stands beside the old one.
  replaced,  // That draft has taken the old file's name.
  patched,   // The PNG is going into the old file itself.
} Change;

// A PNG on its way to `path`.
typedef struct Output {
  const char *path;
  Buffer png;
  Kind kind;
  int error;          // Why it's unusable, as an errno.
  struct stat found;  // What was at the path, or the new file once it's created.

  Change change;
  Patch patch;

  // For an old file that a draft stands in for.
  struct {
    char *name;    // The draft's own.
    char *target;  // The old file's real name.
    char *backup;  // A second name that holds on to the old file, once it's replaced.
  } draft;

  // For an open file.
  struct {
    int descriptor;
    off_t position;  // Where it was before the PNG. That's not where the PNG begins if it appends.
  } caller;

  // For a pipe or a device.
  struct {
    bool is_sent;
    int held;             // The pipe, if an earlier output has left it open for this one, or else -1.
    struct Output *next;  // The next output that's the same pipe.
  } stream;
} Output;

// The outputs that are being saved, which a failure has to undo.
static struct { Output *all; size_t count; } saving;

// Closes the file first, or the message would go into it if it had taken the number of a closed stderr.
static _Noreturn void stop_writing(const Output *output, int file) {
  int error = errno;
  close(file);
  stop(output->path, strerror(error));
}

// Finds what's at the path, and changes nothing.
static void look_at(Output *output) {
  if (stat(output->path, &output->found)) {
    output->error = errno;
    output->kind = errno == ENOENT ? new_file : unusable;
  } else if (S_ISDIR(output->found.st_mode)) {
    output->error = EISDIR;
    output->kind = unusable;
  } else if (S_ISREG(output->found.st_mode)) {
    output->caller.descriptor = descriptor_named(output->path);
    output->kind = output->caller.descriptor < 0 ? old_file : open_file;
  } else {
    output->kind = S_ISFIFO(output->found.st_mode) ? fifo : device;
  }
}

static void write_png(const Output *output, int file) {
  if (write_bytes(file, output->png.bytes, output->png.size) < output->png.size) stop_writing(output, file);
}

static void create(Output *output) {
  int file = open(output->path, O_WRONLY | O_CREAT | O_TRUNC, 0666);
  if (file < 0) stop(output->path, strerror(errno));
  output->change = created;
  if (fstat(file, &output->found)) stop_writing(output, file);
  write_png(output, file);
  if (close(file)) stop(output->path, strerror(errno));
}

// Writes to a pipe or a device. A pipe is held open until its last PNG, or its reader would see the end too soon.
// If that would leave no descriptor for the outputs between, it gets the rest of its PNGs now.
static void send_png(Output *output) {
  int file = output->stream.held >= 0 ? output->stream.held : open(output->path, O_WRONLY);
  if (file < 0) stop(output->path, strerror(errno));
  output->stream.held = -1;
  for (;; output = output->stream.next) {
    write_png(output, file);
    output->stream.is_sent = true;
    if (!output->stream.next) break;
    if (can_open_another(file)) {
      output->stream.next->stream.held = file;
      return;
    }
  }
  if (close(file)) stop(output->path, strerror(errno));
}

// Writes a new file beside the old one. Returns false, with nothing changed, if a new file can't stand in
// for the old: for all of its names and readers, with its owner and its mode.
static bool write_draft(Output *output) {
  struct stat old = output->found;
  if (old.st_nlink != 1 || is_passed_open(old) || access(output->path, W_OK)) return false;
  char *target = output->draft.target = realpath(output->path, NULL);
  if (!target) return false;
  output->draft.name = joined(target, strrchr(target, '/') - target, "/.reduce-XXXXXX");
  int file = mkstemp(output->draft.name);
  if (file < 0) return false;

  output->change = drafted;
  bool is_alike = !fchown(file, old.st_uid, old.st_gid) && !fchmod(file, old.st_mode & 07777);
  if (is_alike) {
    write_png(output, file);
    if (!is_stored(file)) stop_writing(output, file);
  }
  if (!close(file) && is_alike) return true;
  unlink(output->draft.name);
  output->change = unchanged;
  return false;
}

// Gives the draft the old file's name. Returns false, with the draft gone, if that's refused.
// With other outputs a later step may still fail, so the old file needs a backup.
static bool replace_by_draft(Output *output) {
  if (saving.count > 1) output->draft.backup = joined(output->draft.name, strlen(output->draft.name), "-old");
  bool is_ready = !output->draft.backup || !link(output->draft.target, output->draft.backup);
  if (is_ready && !rename(output->draft.name, output->draft.target)) {
    output->change = replaced;
    return true;
  }
  if (is_ready && output->draft.backup) unlink(output->draft.backup);
  unlink(output->draft.name);
  output->change = unchanged;
  return false;
}

static const char unreadable[] = "the old file can't be read";

// Writes over the old file itself. A longer one is cut later, so its end is kept if another output's cut could
// still fail after that.
static void overwrite(Output *output) {
  bool is_last = output == &saving.all[saving.count - 1];
  output->patch = new_patch(output->found, 0, is_last ? output->png.size : (size_t)output->found.st_size);
  int file = open(output->path, output->patch.kept.size ? O_RDWR : O_WRONLY);
  if (file < 0) stop(output->path, strerror(errno));
  if (!keep_old_bytes(&output->patch, file)) {
    close(file);
    stop(output->path, unreadable);
  }

  output->change = patched;
  if (!write_patch(&output->patch, file, output->png)) stop_writing(output, file);
  close(file);
}

static void cut_off_old_end(Output *output) {
  if (output->found.st_size <= output->patch.end) return;
  int file = open(output->path, O_WRONLY);
  if (file < 0 || !cut_after_patch(&output->patch, file)) stop_writing(output, file);
  close(file);
}

static bool undo_overwrite(const Output *output) {
  int file = open(output->path, O_WRONLY);
  bool is_back = file >= 0 && undo_patch(&output->patch, file);
  close(file);
  return is_back;
}

// Writes through the caller's own descriptor, as any program's output goes. Opening the path would begin again
// at the file's start, and leave the caller's position where it was.
static void write_through(Output *output) {
  int file = output->caller.descriptor;
  struct stat now;  // Another program may have added to the file since it was looked at.
  if (fstat(file, &now)) stop(output->path, strerror(errno));
  output->caller.position = lseek(file, 0, SEEK_CUR);
  if (output->caller.position < 0) stop(output->path, strerror(errno));

  Patch *patch = &output->patch;
  *patch = new_patch(now, next_place(file, now.st_size), output->png.size);
  if (!keep_old_bytes(patch, file)) {
    int reader = open(output->path, O_RDONLY);  // The descriptor may be only for writing.
    bool is_kept = keep_old_bytes(patch, reader);
    close(reader);
    if (!is_kept) stop(output->path, unreadable);
  }

  bool is_written = write_patch(patch, file, output->png);
  if (patch->end > patch->start) output->change = patched;
  if (!is_written) stop(output->path, strerror(errno));
}

// Leaves the file alone if its size shows that another program has added to it, since that would be lost.
static bool undo_write_through(const Output *output) {
  int file = output->caller.descriptor;
  const Patch *patch = &output->patch;
  off_t expected_size = patch->end > patch->before.st_size ? patch->end : patch->before.st_size;
  struct stat now;
  if (fstat(file, &now) || now.st_size != expected_size) return false;
  return undo_patch(patch, file) && lseek(file, output->caller.position, SEEK_SET) >= 0;
}

static void undo_change(const Output *output) {
  char target[PATH_MAX];
  switch (output->change) {
    case unchanged:
      return;
    case created:
      unlink(realpath(output->path, target) ? target : output->path);  // If the path is a link, that stays.
      return;
    case drafted:
      unlink(output->draft.name);
      return;
    case replaced:
      if (!rename(output->draft.backup, output->draft.target)) return;
      fprintf(stderr, "reduce: %s: the old file couldn't be put back, and is now %s\n", output->path,
              output->draft.backup);
      return;
    case patched:
      if (output->kind == open_file ? undo_write_through(output) : undo_overwrite(output)) return;
      fprintf(stderr, "reduce: %s: the write failed, and the old file couldn't be put back\n", output->path);
  }
}

static void undo_outputs(void) {
  // A pipe may have taken the number of a closed stderr, and mustn't get a message.
  for (size_t at = 0; at < saving.count; at++) {
    if (saving.all[at].stream.held >= 0) close(saving.all[at].stream.held);
  }
  for (size_t at = 0; at < saving.count; at++) undo_change(&saving.all[at]);
}

static int compare_outputs(const void *a, const void *b) {
  return compare_files(&((const Output *)a)->found, &((const Output *)b)->found);
}

// Whether the PNG would take the place of any bytes that a file has now.
static bool replaces_bytes(const Output *output) {
  off_t size = output->found.st_size;
  return output->kind == open_file ? next_place(output->caller.descriptor, size) < size : output->kind == old_file;
}

// Stops if the output is a PPM or PAM that isn't an input, as a wildcard makes every second one.
static void protect_original(const Output *output, const struct stat *sorted_inputs, size_t count) {
  if (!replaces_bytes(output)) return;
  bool is_input = bsearch(&output->found, sorted_inputs, count, sizeof *sorted_inputs, compare_files);
  if (!is_input && begins_as_picture(output->path)) {
    stop(output->path, "it's a PPM or PAM that isn't an input, so it won't be replaced");
  }
}

// Adds the output to the tree `seen`. A pipe that's there already is linked to it, and a file is refused.
static void note_repeat(Output *output, void **seen) {
  Output **latest = tsearch(output, seen, compare_outputs);
  if (!latest) stop("memory", strerror(ENOMEM));
  if (*latest == output) return;
  const char *problem = "the same file is already the output ";
  if (output->kind != fifo) stop(output->path, joined(problem, strlen(problem), (*latest)->path));
  (*latest)->stream.next = output;
  *latest = output;
}

// The steps that are likeliest to fail come before those that are hardest to undo.
// No ordinary file stays open between steps, since there may be thousands.
void save(const NamedPng *pngs, struct stat *inputs, size_t count) {
  Output *outputs = allocate(count, sizeof *outputs), *end = outputs + count;
  void *seen = NULL;

  // The originals are checked before anything is written, so that a slip leaves no file even for a moment.
  qsort(inputs, count, sizeof *inputs, compare_files);
  for (size_t at = 0; at < count; at++) {
    outputs[at] = (Output){.path = pngs[at].path, .png = pngs[at].png, .stream.held = -1};
    look_at(&outputs[at]);
    protect_original(&outputs[at], inputs, count);
  }

  signal(SIGXFSZ, SIG_IGN);  // A limit on a file's size then fails the write, and doesn't kill us halfway.
  saving.all = outputs;
  saving.count = count;
  undo_on_stop(undo_outputs);

  // New files come first. They have nothing to lose, and only a file that exists can be told by its other names.
  for (Output *each = outputs; each < end; each++) {
    if (each->kind == new_file) look_at(each);  // An earlier output may have made it by now.
    if (each->kind == unusable) stop(each->path, strerror(each->error));
    if (each->kind == new_file) create(each);
    if (each->kind != device) note_repeat(each, &seen);
  }

  // The old files wait until every path has been checked. A full disk shows here, while a draft is easily dropped.
  for (Output *each = outputs; each < end; each++) {
    if (each->kind == old_file && !write_draft(each)) overwrite(each);
  }

  // The caller's open files are the last files, since they can't be put back once another program adds to them.
  for (Output *each = outputs; each < end; each++) {
    if (each->kind == open_file) write_through(each);
  }

  // What goes to a pipe or a device can't be taken back at all, so it waits until every file's bytes are written.
  for (Output *each = outputs; each < end; each++) {
    if ((each->kind == fifo || each->kind == device) && !each->stream.is_sent) send_png(each);
  }

  // A pipe may break or keep us waiting, and a rename seldom fails. So the old files keep their names until now.
  for (Output *each = outputs; each < end; each++) {
    if (each->change == drafted && !replace_by_draft(each)) overwrite(each);
  }

  // Cutting a longer file comes last, since the pass above may add one, and the last output's end isn't kept.
  for (Output *each = outputs; each < end; each++) {
    if (each->kind == old_file && each->change == patched) cut_off_old_end(each);
  }

  undo_on_stop(NULL);
  for (Output *each = outputs; each < end; each++) {
    if (each->change == replaced && each->draft.backup) unlink(each->draft.backup);
    tdelete(each, &seen, compare_outputs);
    free(each->draft.target);
    free(each->draft.name);
    free(each->draft.backup);
    free(each->patch.kept.bytes);
  }
  free(outputs);
}
