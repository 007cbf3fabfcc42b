// A small caller: filter TABLE [BLIND_FILE] < MESSAGE
//
// It writes the message to send on standard output, and logs its changes on standard error. The Bcc
// headers and their changes go only to BLIND_FILE, if that's given. It exits with 2 if any of that
// can't be written.
#include "readdress.h"

#include <stdio.h>
#include <stdlib.h>

enum { EXIT_REFUSED = 1, EXIT_TROUBLE = 2 };

static _Noreturn void die(const char *what) {
  perror(what);
  exit(EXIT_TROUBLE);
}

// Reads a file to its end, and closes it. The caller frees the result's data.
static readdress_Bytes read_all(FILE *file, const char *name) {
  if (!file) die(name);

  uint8_t *data = NULL;
  size_t size = 0;
  for (size_t capacity = 4096; !feof(file); capacity *= 2) {
    data = realloc(data, capacity);
    if (!data) die(name);
    size += fread(data + size, 1, capacity - size, file);
    if (ferror(file)) die(name);
  }

  fclose(file);
  return (readdress_Bytes){data, size};
}

static void finish_writing(FILE *file, const char *name) {
  if (ferror(file) || fclose(file) != 0) die(name);
}

// The library's text has no zero byte after it, so it's printed with "%.*s" and this.
#define TEXT(text) (int)(text).size, (text).size ? (text).data : ""

static void report(const char *source, readdress_Text problem) {
  fprintf(stderr, "%s: %.*s\n", source, TEXT(problem));
  readdress_drop_Text(&problem);
}

static void log_change(FILE *log, const readdress_Change *change) {
  readdress_Str field = readdress_Field_header_name(change->field);
  fprintf(log, "# %.*s: %.*s -> %.*s", TEXT(field), TEXT(change->old_address),
          TEXT(change->new_address));
  if (change->name.size) fprintf(log, " (%.*s)", TEXT(change->name));
  if (change->merged_into.is_some) {
    readdress_Str keeper = readdress_Field_header_name(change->merged_into.value);
    fprintf(log, ", merged into %.*s", TEXT(keeper));
  }
  fputc('\n', log);
}

static void write_part(const readdress_Part *part, FILE *out, FILE *log) {
  if (part->headers.size) fwrite(part->headers.data, 1, part->headers.size, out);
  for (size_t i = 0; i < part->changes.size; i++) log_change(log, &part->changes.data[i]);
}

static int filter(const readdress_Table *table, readdress_Bytes message, const char *blind_path) {
  readdress_RewrittenOrBadHeader result = readdress_rewrite(table, message);
  if (result.kind == readdress_RewrittenOrBadHeader_failed) {
    report("message", readdress_BadHeader_message(&result.failed));
    return EXIT_REFUSED;
  }

  if (blind_path) {
    FILE *blind = fopen(blind_path, "wb");
    if (!blind) die(blind_path);
    write_part(&result.ok.blind, blind, blind);
    finish_writing(blind, blind_path);
  }

  size_t size_read = (size_t)result.ok.size_read;
  write_part(&result.ok.visible, stdout, stderr);
  fwrite(message.data + size_read, 1, message.size - size_read, stdout);
  finish_writing(stdout, "standard output");

  // The log stays open, since `die` writes to it.
  if (fflush(stderr) != 0 || ferror(stderr)) die("standard error");

  readdress_drop_Rewritten(&result.ok);
  return EXIT_SUCCESS;
}

int main(int argc, char **argv) {
  if (argc != 2 && argc != 3) {
    fputs("usage: filter TABLE [BLIND_FILE] < MESSAGE\n", stderr);
    return EXIT_TROUBLE;
  }

  readdress_Bytes rules = read_all(fopen(argv[1], "rb"), argv[1]);
  readdress_TableOrBadRule table = readdress_Table_parse(rules);
  free((void *)rules.data);
  if (table.kind == readdress_TableOrBadRule_failed) {
    report(argv[1], readdress_BadRule_message(&table.failed));
    return EXIT_TROUBLE;
  }

  readdress_Bytes message = read_all(stdin, "standard input");
  int status = filter(&table.ok, message, argc == 3 ? argv[2] : NULL);

  free((void *)message.data);
  readdress_drop_Table(&table.ok);
  return status;
}
