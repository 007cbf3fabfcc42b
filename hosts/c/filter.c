// A small caller: filter [--envelope IN OUT] TABLE [BLIND_FILE] < MESSAGE
//
// It writes the message to send on standard output, and logs its changes on standard error. The Bcc
// headers and their changes go only to BLIND_FILE, if that's given. It exits with 2 if any of that
// can't be written.
//
// IN has an envelope's sender on its first line, and a recipient on each later one. The new
// envelope and its changes go only to OUT, since they name the blind recipients.
#include "readdress.h"

#include <stdio.h>
#include <stdlib.h>
#include <string.h>

enum { EXIT_REFUSED = 1, EXIT_TROUBLE = 2 };

// The paths on the command line. One that wasn't given is NULL.
typedef struct {
  const char *envelope_in, *envelope_out, *table_path, *blind_path;
} Options;

static _Noreturn void die(const char *what) {
  perror(what);
  exit(EXIT_TROUBLE);
}

// Reads a file to its end, and closes it. The caller frees the result's data.
static readdress_Bytes read_all(FILE *file, const char *name) {
  if (!file) die(name);

  uint8_t *data = NULL;
  size_t size = 0;
  for (size_t capacity = 4096; !feof(file); capacity *= 2) {
    data = realloc(data, capacity);
    if (!data) die(name);
    size += fread(data + size, 1, capacity - size, file);
    if (ferror(file)) die(name);
  }

  fclose(file);
  return (readdress_Bytes){data, size};
}

static void finish_writing(FILE *file, const char *name) {
  if (ferror(file) || fclose(file) != 0) die(name);
}

// The library's text has no zero byte after it, so it's printed with "%.*s" and this.
#define TEXT(text) (int)(text).size, (text).size ? (text).data : ""

static void report(const char *source, readdress_Text problem) {
  fprintf(stderr, "%s: %.*s\n", source, TEXT(problem));
  readdress_drop_Text(&problem);
}

static void log_change(FILE *log, const readdress_Change *change) {
  readdress_Str field = readdress_Field_header_name(change->field);
  fprintf(log, "# %.*s: %.*s -> %.*s", TEXT(field), TEXT(change->old_address),
          TEXT(change->new_address));
  if (change->name.size) fprintf(log, " (%.*s)", TEXT(change->name));
  if (change->merged_into.is_some) {
    readdress_Str keeper = readdress_Field_header_name(change->merged_into.value);
    fprintf(log, ", merged into %.*s", TEXT(keeper));
  }
  fputc('\n', log);
}

static void write_part(const readdress_Part *part, FILE *out, FILE *log) {
  if (part->headers.size) fwrite(part->headers.data, 1, part->headers.size, out);
  for (size_t i = 0; i < part->changes.size; i++) log_change(log, &part->changes.data[i]);
}

// Splits text that isn't empty at each LF or CRLF. The caller frees the result's data.
static readdress_BytesSlice split_lines(readdress_Bytes text, const char *name) {
  size_t count = 1;
  for (size_t i = 0; i + 1 < text.size; i++) count += text.data[i] == '\n';

  readdress_Bytes *lines = calloc(count, sizeof *lines);
  if (!lines) die(name);

  const uint8_t *start = text.data, *end = text.data + text.size;
  for (size_t i = 0; i < count; i++) {
    const uint8_t *newline = memchr(start, '\n', (size_t)(end - start));
    size_t size = (size_t)((newline ? newline : end) - start);
    if (newline && size && start[size - 1] == '\r') size--;
    lines[i] = (readdress_Bytes){start, size};
    if (newline) start = newline + 1;
  }

  return (readdress_BytesSlice){lines, count};
}

static void report_unreadable(size_t line, readdress_AddressFault fault) {
  readdress_Str reason = readdress_AddressFault_reason(fault);
  fprintf(stderr, "envelope: line %zu: %.*s\n", line, TEXT(reason));
}

// Logs each recipient that was refused, and returns how many there were.
static size_t report_refused(const readdress_Envelope *envelope) {
  size_t count = 0;
  for (size_t i = 0; i < envelope->outcomes.size; i++) {
    const readdress_Outcome *outcome = &envelope->outcomes.data[i];
    if (outcome->kind != readdress_Outcome_refused) continue;
    report_unreadable(i + 2, outcome->refused);
    count++;
  }

  return count;
}

static void write_address(FILE *out, const char *verb, readdress_U8List address) {
  fprintf(out, "%s ", verb);
  if (address.size) fwrite(address.data, 1, address.size, out);
  fputc('\n', out);
}

static void log_move(FILE *out, const char *verb, const readdress_Move *move, bool is_merged) {
  if (!move->has_moved && !is_merged) return;
  fprintf(out, "# %s: %.*s -> %.*s%s\n", verb, TEXT(move->old_address), TEXT(move->new_address),
          is_merged ? ", merged" : "");
}

// The envelope has no refused recipients.
static void save_envelope(const readdress_Envelope *envelope, const char *path) {
  FILE *out = fopen(path, "wb");
  if (!out) die(path);

  write_address(out, "from", envelope->sender);
  for (size_t i = 0; i < envelope->deliveries.size; i++) {
    write_address(out, "to", envelope->deliveries.data[i]);
  }

  log_move(out, "from", &envelope->sender_move, false);
  for (size_t i = 0; i < envelope->outcomes.size; i++) {
    const readdress_Service *service = &envelope->outcomes.data[i].served;
    log_move(out, "to", &service->move, service->is_merged);
  }

  finish_writing(out, path);
}

// Writes the blind file, if there's a path for it, and then the message and its log.
static void write_message(const readdress_Rewritten *rewritten, readdress_Bytes message,
                          const char *blind_path) {
  if (blind_path) {
    FILE *blind = fopen(blind_path, "wb");
    if (!blind) die(blind_path);
    write_part(&rewritten->blind, blind, blind);
    finish_writing(blind, blind_path);
  }

  size_t size_read = (size_t)rewritten->size_read;
  write_part(&rewritten->visible, stdout, stderr);
  fwrite(message.data + size_read, 1, message.size - size_read, stdout);
  finish_writing(stdout, "standard output");

  // The log stays open, since `die` writes to it.
  if (fflush(stderr) != 0 || ferror(stderr)) die("standard error");
}

// Rewrites the message and writes it out, after its envelope unless that's NULL. Nothing is written
// if the message is refused.
static int filter_message(const readdress_Table *table, readdress_Bytes message,
                          const readdress_Envelope *envelope, const Options *options) {
  readdress_RewrittenOrBadHeader result = readdress_rewrite(table, message);
  if (result.kind == readdress_RewrittenOrBadHeader_failed) {
    report("message", readdress_BadHeader_message(&result.failed));
    return EXIT_REFUSED;
  }

  // This comes first, so that no message is written without its envelope.
  if (envelope) save_envelope(envelope, options->envelope_out);
  write_message(&result.ok, message, options->blind_path);
  readdress_drop_Rewritten(&result.ok);
  return EXIT_SUCCESS;
}

// Rewrites the envelope in IN, and goes on to the message only if all its addresses are readable.
static int filter_with_envelope(const readdress_Table *table, readdress_Bytes message,
                                const Options *options) {
  const char *path = options->envelope_in;
  readdress_Bytes text = read_all(fopen(path, "rb"), path);
  if (!text.size) {
    fprintf(stderr, "%s: the envelope is empty\n", path);
    free((void *)text.data);
    return EXIT_TROUBLE;
  }

  readdress_BytesSlice lines = split_lines(text, path);
  readdress_BytesSlice recipients = {lines.data + 1, lines.size - 1};
  readdress_EnvelopeOrAddressFault result =
      readdress_rewrite_envelope(table, lines.data[0], recipients);
  free((void *)lines.data);
  free((void *)text.data);
  if (result.kind == readdress_EnvelopeOrAddressFault_failed) {
    report_unreadable(1, result.failed);
    return EXIT_REFUSED;
  }

  size_t refused = report_refused(&result.ok);
  int status = refused ? EXIT_REFUSED : filter_message(table, message, &result.ok, options);
  readdress_drop_Envelope(&result.ok);
  return status;
}

static _Noreturn void exit_with_usage(void) {
  fputs("usage: filter [--envelope IN OUT] TABLE [BLIND_FILE] < MESSAGE\n", stderr);
  exit(EXIT_TROUBLE);
}

static Options parse_options(int argc, char **argv) {
  Options options = {0};
  int at = 1;
  for (; at < argc && strcmp(argv[at], "--envelope") == 0; at += 3) {
    if (options.envelope_in || argc - at < 3) exit_with_usage();  // It's repeated, or cut short.
    options.envelope_in = argv[at + 1];
    options.envelope_out = argv[at + 2];
  }

  if (argc - at != 1 && argc - at != 2) exit_with_usage();
  options.table_path = argv[at];
  if (argc - at == 2) options.blind_path = argv[at + 1];
  return options;
}

int main(int argc, char **argv) {
  Options options = parse_options(argc, argv);

  readdress_Bytes rules = read_all(fopen(options.table_path, "rb"), options.table_path);
  readdress_TableOrBadRule table = readdress_Table_parse(rules);
  free((void *)rules.data);
  if (table.kind == readdress_TableOrBadRule_failed) {
    report(options.table_path, readdress_BadRule_message(&table.failed));
    return EXIT_TROUBLE;
  }

  readdress_Bytes message = read_all(stdin, "standard input");
  int status = options.envelope_in ? filter_with_envelope(&table.ok, message, &options)
                                   : filter_message(&table.ok, message, NULL, &options);

  free((void *)message.data);
  readdress_drop_Table(&table.ok);
  return status;
}
